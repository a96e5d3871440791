// Long serials and turbine names, in the columns and in the sentences below them.
import unicode
import extra/tui
import ./board { Blade, Turbine }
import ./desk { Desk, down, left, right }
import ./farms { example_farm, full_farm, mixed_farm, move }
import ./units

test "a long name doesn't hide that a swap would put the other rotor over its limit" {
  var farm = mixed_farm([])
  for row in 0..3 {
    farm.revise_turbine(row, farms.turbine("NORTH RIDGE WTG-0{row + 1}"))
  }

  var desk = Desk.new(farm)
  desk.press(" " + down + right)
  expect desk.reads("NORTH RIDGE WTG-01 19.0 passes")
  expect desk.reads("NORTH RIDGE WTG-02 69.8 over limit")
}

test "each sentence about blades and turbines is shown whole, with long names too" {
  prefix = "X".repeat(8 * each(0..=5))
  var farm = mixed_farm([])
  move(edit farm, "B7", :shop)
  for row in 0..3 {
    farm.revise_turbine(row, farms.turbine("{prefix}T{row + 1}"))
  }

  for index in 0..12 {
    farm.revise_blade(index, Blade { ..farm.blades[index], serial: "{prefix}B{index}" })
  }

  var desk = Desk.new(farm)
  for (keys, sentence) in [
    (" " + down + right, "Space would move #B0 to #T2 B, and #B4 to #T1 A."),
    ("", "+4 lifts, +3 visits · #T1 19.0 passes · #T2 69.8 over limit"),
    (" ", "#B0: LM37, 6000.0 kg × 10.000 m = 60000.0 kg·m, from #T1 A."),
    ("", "#T2 takes LM37 blades, within 50.0 kg·m."),
    (down + "\r", "#B8: LM37, 6004.8 kg × 10.000 m = 60048.0 kg·m."),
    ("", "That imbalance is with #B9 fitted too."),
  ] {
    desk.press(keys)
    expect desk.reads(sentence.replace("#", prefix))
  }
}

test "a long serial or turbine name shows its end, with the blade's marks" {
  var farm = example_farm()
  index = farms.index_of(farm, "L-1190")
  farm.revise_blade(index, Blade { ..farm.blades[index], serial: "LM37.3P2-2019-01190" })
  farm.revise_turbine(2, Turbine { ..farm.turbines[2], name: "NORTH RIDGE FARM WTG-03" })
  var desk = Desk.new(farm)
  expect desk.shows("│ …DGE FARM WTG-03 L-1163 L-1164 …019-01190 ")
  desk.press(down + down + left + " ")
  expect desk.shows("│ …DGE FARM WTG-03 L-1163 L-1164 […9-01190] ")
  desk.press(down + left + " ")
  expect desk.shows("│ WTG-04 L-1188 *…19-01190 L-1189 ") and desk.shows("WTG-03 L-1163 ")
}

// Each way that a name is shown in a column. The keys bring the blade at T1 A there, and its cell
// is between the texts `before` and `after`.
table NameCell | keys: Str | before: Str | open: Str | close: Str | after: Str {
  turbine      | ""        | "│ "        | ""        | ""         | " 1A"
  fitted       | ""        | "T1      "  | ""        | ""         | " 1B"
  fitted_held  | " "       | "T1      "  | "["       | "]"        | " 1B"
  to_be_fitted | "yM\r\r"  | "T1      "  | "*"       | ""         | " 1B"
  in_yard      | "yM"      | "│ "        | ""        | ""         | " LM37 6"
  held_in_yard | "y\t "    | "│ "        | "["       | "]"        | " LM37 6"
  for_yard     | "y"       | "│ "        | "*"       | ""         | " LM37 6"
  in_shop      | "rM"      | "│ "        | ""        | ""         | " LM37 6"
  held_in_shop | "r\t\t "  | "│ "        | "["       | "]"        | " LM37 6"
  for_shop     | "r"       | "│ "        | "*"       | ""         | " LM37 6"
  spare        | "y\r"     | "│ "        | ""        | ""         | " 60000.0       0.0"
}

test "every column shows a name whole, or else as much of its end as fits" {
  cell = each(NameCell.all)
  letter = each("X", "風", "E\u{301}", "कि", "👍🏽", "❤\u{fe0f}")
  name = units.Name.of("N{letter.repeat(each(0, 5, 9, 12, 13, 14, 19, 60))}-7")
    else panic("that's a name")
  var farm = full_farm(1)
  if cell is :turbine {
    farm.revise_turbine(0, farms.turbine(name))
  } else {
    farm.revise_blade(0, Blade { ..farm.blades[0], serial: name })
  }

  var desk = Desk.new(farm, (each(60, 80, 121), 30))
  desk.press(cell.keys)
  (above, some(_)) = desk.frame().text().cut_text(cell.after) else panic("the row isn't shown")
  shown = above.split_text(cell.before).last() else panic("the cell isn't shown")
  width = tui.display_width(shown)

  var end = unicode.graphemes(name).list(), expected = "{cell.open}{name}{cell.close}"
  while tui.display_width(expected) > width {
    end.remove(0)
    expected = "{cell.open}…{end.join("")}{cell.close}"
  }

  expect shown.trim_end() == expected
}

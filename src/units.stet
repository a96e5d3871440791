// The names and measurements that a planner enters.
//
// The upper limits are far beyond any real blade. They're here so that the arithmetic of balance is
// exact and can't overflow.
import unicode

// A blade's serial, a blade type or a turbine's name. Names are kept in capitals, so that "lm37"
// and "LM37" can't be taken for different types.
pub type Name = Text where is_name(it), "must be in capitals, with no space at either end"

pub type Kilograms = Decimal(1)
pub type Metres = Decimal(3)
pub type KilogramMetres = Decimal(1)

pub type Mass = Kilograms where 0.1 <= it <= 1_000_000

// The distance from the rotor's axis to a blade's center of mass.
pub type BalancePoint = Metres where 0.001 <= it <= 1_000
pub type Tolerance = KilogramMetres where 0 <= it <= 1_000_000_000

fn is_name(text: Str) -> Bool {
  not text.is_empty() and text == tidy(text) and not text.chars.any(c => c.is_unsafe_to_print())
}

fn tidy(typed: Str) -> Text { unicode.upper(unicode.trim(typed)) }

// Names that look the same have the same key.
fn appearance(name: Str) -> Text {
  visible = unicode.split_where(name, c => unicode.is_default_ignorable(c)).join("")
  unicode.name_key(unicode.words(visible).join(" "))
}

// The board compares names byte by byte, so one that looks like a known name takes its spelling.
pub fn read_name(typed: Str, known: [Name]) -> Name? {
  name = try Name.of(tidy(typed))
  if known.has(name) { return name }
  key = appearance(name)
  if key.is_empty() { return none }
  known.first_where(other => appearance(other) == key) else name
}

const digits = ascii_set("0123456789")

// Even zeros count as decimals, since whoever types a mass of 6.500 may mean 6,500 kg.
fn read_figure<D: Decimal>(typed: Str) -> D? {
  if typed.cut('.').1 is some(fraction) and fraction.skip(0, digits) > D.places { return none }
  D.read(typed.trim())
}

pub fn read_mass(typed: Str) -> Mass? { Mass.of(try read_figure<Kilograms>(typed)) }

pub fn read_balance_point(typed: Str) -> BalancePoint? {
  BalancePoint.of(try read_figure<Metres>(typed))
}

pub fn read_tolerance(typed: Str) -> Tolerance? {
  Tolerance.of(try read_figure<KilogramMetres>(typed))
}

test "a name is trimmed and put in capitals, and can't be blank or hold a control character" {
  expect read_name(" lm 37ø ", []) == "LM 37Ø"
  expect read_name(each("", "  ", "a\x1bb"), []) is none
}

test "a measurement is never rounded, or accepted outside its range" {
  expect read_mass(" 6500.5 ") == 6500.5 and read_mass("1000000") == 1_000_000
  expect read_mass(each("", "0", "-1", "6500.55", "6,500", "1000000.1", "heavy")) is none
  expect read_balance_point("11.255") == 11.255
  expect read_balance_point(each("0", "11.2555", "1000.001")) is none
  expect read_tolerance("0") == 0 and read_tolerance("-0.1") is none
}

test "a figure is read only if it has no more decimals than its unit, counting zeros" {
  decimals = each(0..6)
  typed = "6.{each("000000", "500000", "250000", "125000", "999999").first_bytes(decimals)}"
  expect (read_mass(typed) is not none) == (decimals <= 1)
  expect (read_tolerance(typed) is not none) == (decimals <= 1)
  expect (read_balance_point(typed) is not none) == (decimals <= 3)
}

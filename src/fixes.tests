import ./farms { farm_with_each_fix, random_farm }
import ./trials { Trial }

test "spares, a swap and a chain each send the right blades to the right places" {
  farm = farm_with_each_fix()
  described = find(IndexedBoard.new(farm), 0).map(fix => {
    moved = fix.applied_to(farm).blades.filter(blade => blade.now != blade.planned)
    moves = moved.map(blade => "{blade.serial} to {blade.planned.label()}")
    "{fix.kind.label}: {moves.join(", ")}"
  })

  expect described == [
    "Spares: 1C to the yard, S1 to T1 C",
    "Swap: 1C to T2 C, 2C to T1 C",
    "Chain: 1C to the yard, 3A to T1 C, S2 to T3 A",
  ]
}

test "the fixes are those that trying every move finds" (seed: u64) {
  farm = random_farm(seed)
  for row in 0..farm.turbines.size {
    found = find(IndexedBoard.new(farm), row).map(fix => {
      var imbalances: List<KilogramMetres> = [fix.here.imbalance]
      if fix.there is some(there) { imbalances.push(there.imbalance) }
      Trial { kind: fix.kind, after: fix.applied_to(farm), imbalances }
    })

    expect found == trials.all(farm, row)
  }
}

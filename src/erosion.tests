// How many usual floods it takes to bring down a fresh bank, if twenty are enough.
fn springs_to_fall(bend: Bend, soil: Soil, roots: u8 = 0) -> Int? {
  var bank = Bank { bend, soil, roots, wear: 0 }
  for spring in 1..=20 {
    if bank.gives_way(:usual) { return spring }
    bank.wear = bank.wear_after(:usual)
  }

  none
}

test "a sharper bend wears a bank faster" {
  expect springs_to_fall(4, :loam) == 2 and springs_to_fall(1, :loam) == 4
  expect springs_to_fall(0, :loam) == 8 and springs_to_fall(-1, :loam) is none
}

test "firmer soil and roots last longer" {
  expect springs_to_fall(4, :sand) == 1 and springs_to_fall(4, :clay) == 3
  expect springs_to_fall(4, :sand, roots: 6) == 3 and springs_to_fall(4, :rock) is none
}

test "slack water mends a worn bank" {
  expect Bank { bend: -2, soil: :sand, roots: 0, wear: 5 }.wear_after(:low) == 3
  expect Bank { bend: -2, soil: :sand, roots: 0, wear: 1 }.wear_after(:low) == 0
}

test "a bank that gave way is left as worn as its soil can be" {
  expect Bank { bend: 4, soil: :sand, roots: 2, wear: 6 }.wear_after(:high) == 5
}

test "soils and floods have the figures that NOTES.md and the help give" {
  expect Soil.all.map(soil => soil.strength) == [5, 8, 12, none]
  expect Flood.all.map(flood => flood.surge) == [0, 1, 3]
}

import ./fixtures { looped_valley }

const in_the_loop = Cell { x: 10, y: 10 }
const outer_bank = Cell { x: 8, y: 13 }

test "a flood that brings down no bank leaves the river where it was" {
  valley = looped_valley(:clay)
  spring = valley.spring(each(Flood.all))
  expect spring.after.river.course == valley.river.course
  expect spring.fate(in_the_loop) == :quibble and spring.fate(outer_bank) == :cavil
}

test "wear builds up from spring to spring, until the bank gives way" {
  worn = looped_valley(:loam).spring(:usual).after
  expect worn.plot(outer_bank).wear == 4
  expect worn.spring(:low).fate(outer_bank) == :cavil
  expect worn.spring(:usual).fate(outer_bank) is none
}

test "a neck that's worn through puts the loop in the other kingdom, and leaves sand around it" {
  var valley = looped_valley(:clay)
  for x in 10..=11 { valley.plots[Cell { x, y: 6 }.index()].wear = 12 }

  spring = valley.spring(:high)
  expect spring.after.river.course == River.straight(6).course
  expect spring.fate(in_the_loop) == :cavil
  expect spring.after.plot(Cell { x: 10, y: 12 }) == Plot { soil: :sand }
}

test "ground that's no longer a bank loses its wear" {
  var valley = looped_valley(:clay)
  valley.plots[0].wear = 9
  expect valley.spring(:low).after.plots[0].wear == 0
}

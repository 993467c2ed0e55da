import ./fixtures { looped_valley }

const in_the_loop = Cell { x: 10, y: 10 }
const outer_bank = Cell { x: 8, y: 13 }

test "a flood that brings down no bank leaves the river where it was" {
  valley = looped_valley(:clay)
  spring = valley.spring(each(Flood.all))
  expect spring.after.river.course == valley.river.course
  expect spring.fate(in_the_loop) == :quibble and spring.fate(outer_bank) == :cavil
}

test "wear builds up from spring to spring, until the bank gives way" {
  worn = looped_valley(:loam).spring(:usual).after
  expect worn.plot(outer_bank).wear == 4
  expect worn.spring(:low).fate(outer_bank) == :cavil
  expect worn.spring(:usual).fate(outer_bank) is none
}

test "a neck that's worn through puts the loop in the other kingdom, and leaves sand around it" {
  var valley = looped_valley(:clay)
  for x in 10..=11 { valley.plots[Cell { x, y: 6 }.index()].wear = 12 }

  spring = valley.spring(:high)
  expect spring.after.river.course == River.straight(6).course
  expect spring.fate(in_the_loop) == :cavil
  expect spring.after.plot(Cell { x: 10, y: 12 }) == Plot { soil: :sand }
}

test "ground that's no longer a bank loses its wear" {
  var valley = looped_valley(:clay)
  valley.plots[in_the_loop.index()].wear = 9
  expect valley.spring(:low).after.plot(in_the_loop).wear == 0
}

test "willows grow, and their roots reach the four cells beside them" {
  var valley = looped_valley(:clay)
  valley.plots[in_the_loop.index()].cover = :willow(:sapling)
  for roots in [4, 6, 8, 8] {
    expect valley.roots_at(in_the_loop) == roots
    expect valley.roots_at(Cell { x: 9, y: 10 }) == roots / 2
    expect valley.roots_at(Cell { x: 9, y: 9 }) == 0
    valley = valley.spring(:low).after
  }
}

test "a willow holds a bank that would have gone, and is lost if the bank goes anyway" {
  var valley = looped_valley(:loam)
  valley.plots[outer_bank.index()].wear = 7
  expect valley.spring(:usual).washes(outer_bank)

  valley.plots[outer_bank.index()].cover = :willow(:sapling)
  expect not valley.spring(:usual).washes(outer_bank)
  expect valley.spring(:high).after.plot(outer_bank).cover == :grass
}

test "a ditch that the river doesn't take fills, and is still there next summer" {
  var valley = looped_valley(:clay)
  valley.plots[in_the_loop.index()].cover = :ditch
  spring = valley.spring(:low)
  expect spring.washes(in_the_loop) and spring.after.plot(in_the_loop).cover == :ditch
}

test "where no bank falls, a ditch moves the river only if that makes it shorter" {
  var valley = looped_valley(:clay)
  valley.plots[Cell { x: each(6..=14), y: each(5..=13) }.index()].cover = :ditch
  course = valley.spring(:low).after.river.course
  expect course == valley.river.course or course.size < valley.river.course.size
}

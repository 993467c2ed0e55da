fn valley_for(seed: Int) -> Valley {
  var rng = random.new(seed)
  new_valley(edit rng)
}

test "a seed always makes the same valley, and another seed makes another" {
  expect valley_for(1).river.course == valley_for(1).river.course
  expect valley_for(1).river.course != valley_for(2).river.course
}

test "over thirty springs the river keeps wandering, and stays off the rock" {
  var rng = random.new(each(0..8))
  var valley = new_valley(edit rng), moves = 0
  for _ in 0..30 {
    next = valley.spring(draw_flood(edit rng)).after
    if next.river.course != valley.river.course { moves += 1 }
    valley = next
    expect valley.river.course.all(cell => 0 < cell.y < height - 1)
  }

  expect moves >= 20
}

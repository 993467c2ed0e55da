// Rivers, valleys and a walk across them, for the tests to share.
import ./erosion { Soil }
import ./game { Game }
import ./grid { Cell, cell_count, height, width }
import ./river { River }
import ./valley { Plot, Valley }

// The cells from (0, y) onward, with a letter for each step: n, e, s or w.
pub fn course_of(y: Int, steps: Str) -> List<Cell> {
  var course: List<Cell> = [Cell { x: 0, y }]
  for step in steps.chars {
    last = course[course.size - 1]
    course.push(match step {
      'n' => Cell { ..last, y: last.y - 1 }
      'e' => Cell { ..last, x: last.x + 1 }
      's' => Cell { ..last, y: last.y + 1 }
      else => Cell { ..last, x: last.x - 1 }
    })
  }

  course
}

// A river along row 6, with one loop to the south that holds a piece of Quibble:
//
//         7  10 13
//      6 ####  #####
//      7    #  #
//      8  ###  ##
//      9  #     #
//     10  #     #
//     11  #     #
//     12  #######
pub fn looped_river() -> River {
  steps = "e".repeat(9) + "sswwsssseeeeeennnnwnn" + "e".repeat(13)
  River.of(course_of(6, steps)) else panic("that isn't a channel")
}

pub fn looped_valley(soil: Soil) -> Valley {
  var plots = [Plot { soil }; cell_count]
  for x in 0..width {
    for y in [0, height - 1] { plots[Cell { x, y }.index()].soil = :rock }
  }

  Valley { river: looped_river(), plots }
}

// A clay valley whose loop is cut off by a usual or a high flood, but not by a low one.
pub fn valley_with_a_worn_neck() -> Valley {
  var worn = looped_valley(:clay)
  worn.plots[Cell { x: 10, y: 6 }.index()].wear = 9  // Its bend is 2.
  worn.plots[Cell { x: 11, y: 6 }.index()].wear = 8  // Its bend is 3.
  worn
}

// She walks from Quibble's town along the north edge, and then due south to the goal.
pub fn walk_to(edit current: Game, goal: Cell) {
  while current.at.x != goal.x {
    current.walk(if current.at.x < goal.x { :east } else { :west })
  }

  while current.at != goal { current.walk(:south) }
}

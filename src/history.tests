import ./app { App }
import ./screens { press }

test "this summer's moves are noted, apart from those that were refused or undone" {
  var app = App.new(7)
  _ = press(edit app, "\rtt\rkjpdjdu")
  expect app.history.moves
    == [:move_crates(:wool, :into_pack, 10), :walk(:south), :plant, :walk(:south)]

  _ = press(edit app, "wy\r")
  expect app.history.moves.is_empty()
}

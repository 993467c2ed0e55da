// A summer's moves on the screen: walking, wading, digging, planting and undo.
import random
import ./app { App }
import ./game
import ./screens { camp_until, looped_app, message_on, press, screen_after, worn_app }

test "arrows and letters both walk" {
  expect screen_after(looped_app(), "jjlkh")
    == screen_after(looped_app(), "\x1b[B\x1b[B\x1b[C\x1b[A\x1b[D")
  expect screen_after(looped_app(), "jjlkh").contains("95 days left")
  expect screen_after(looped_app(), "jjlkh").lines()[2].find('@') == 20
}

test "a refusal is explained until the next step" {
  expect screen_after(looped_app(), "k").contains("no farther")
    and not screen_after(looped_app(), "kj").contains("no farther")
}

test "she's told the duty in midstream, before she pays it" {
  expect screen_after(looped_app(), "\rll\r" + "j".repeat(12)).contains("Cavil will want 12 coins")
  expect screen_after(looped_app(), "\rll\r" + "j".repeat(13)).contains("charge you 12 coins")
  expect screen_after(looped_app(), "j".repeat(13)).contains("nothing to charge")
}

test "ditches and willows show on the map, and in the panel" {
  expect screen_after(looped_app(), "jd").contains("loam ditch")
    and screen_after(looped_app(), "jdj").contains("══")
  expect screen_after(looped_app(), "jp").contains("4, sapling willow")
    and screen_after(looped_app(), "jpj").contains("ψ")
  expect screen_after(looped_app(), "jpj").contains("Roots  2")
}

test "a ditch through a neck isn't promised to work if a flood would pass it by" {
  var app = App.new(4)
  told = message_on(press(edit app, "\rt\rlljjjjjjdldld"))
  expect press(edit app, "jjhwy\r").contains("Summer 2/10 in Quibble")
  expect told.ends_with("the river would settle here only after a low flood.")
}

test "a ditch in the last summer isn't promised a spring" {
  expect message_on(screen_after(looped_app(), camp_until(10) + "jd"))
    == "You dig a ditch, though you'll retire before another flood."
}

test "u takes back one move at a time, and skips what was refused" {
  expect screen_after(looped_app(), "jdu") == screen_after(looped_app(), "j")
  expect screen_after(looped_app(), "\rtt\rkjpdjduuuuu") == screen_after(looped_app(), "")
  expect screen_after(looped_app(), "u").contains("nothing to undo")
}

test "whatever she types in a summer, a refusal costs nothing and undo takes it all back" {
  set_time_limit(120s)
  var rng = random.new(each(0..24)), app = worn_app()

  // Trips keep her near town, so half of the runs have none.
  keys = "jjjjjhlk\r\rttsdpxfu" + each("", "g")
  for _ in 0..40 {
    before = copy app.game()
    said = copy app.message
    key = rng.choice(keys.char_list()) else panic("there are keys")
    _ = press(edit app, "{key}")
    is_refused = app.message != said and game.Refusal.all.any(each => each.message == app.message)
    if is_refused or app.mode is :surveying(_) { expect app.game() == before }
  }

  for _ in 0..40 { app.undo() }
  expect app.game() == worn_app().game()
}

test "a spring can't be undone" {
  expect screen_after(looped_app(), "jwy\ru").contains("nothing to undo")
    and screen_after(looped_app(), "jwy\ru").contains("Summer 2")
}

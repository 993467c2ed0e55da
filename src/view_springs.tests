// The coming spring on the screen: forecasts, sketches, the camp box and the news. forecasts.tests
// checks in real valleys that they come true.
import ./app { App }
import ./game
import ./goods
import ./screens { first_sale, glyph_at, looped_app, press, screen_after, worn_app }
import ./story

test "the panel says what each flood would do to her cell" {
  var app = worn_app()
  neck = press(edit app, "jjjjjj")
  expect neck.contains("low    stays in Quibble") and neck.contains("usual  in the channel")
  expect press(edit app, "jjjj").contains("high   passes to Cavil")
}

test "f draws each flood's forecast in turn, and then puts it away" {
  var app = worn_app()
  plain = press(edit app, "\rt\rjjjjjj\rh\rjjjj\rh\rj")
  low = press(edit app, "f")
  expect low.contains("LOW FLOOD") and glyph_at(low, 9, 10) == "- " and glyph_at(low, 10, 6) == "[]"

  usual = press(edit app, "f")
  expect glyph_at(usual, 9, 10) == "$$" and glyph_at(usual, 10, 10) == "[]"
  expect glyph_at(usual, 10, 6) == "!!"
    and glyph_at(usual, 11, 6) == "~~"
    and glyph_at(usual, 10, 12) == "::"
  expect press(edit app, "f").contains("HIGH FLOOD")
  expect press(edit app, "f") == plain
}

test "a forecast stays through steps and undo, but not through a winter" {
  var app = App.new(7)
  undone = press(edit app, "fjju")
  expect undone.contains("99 days") and undone.contains("LOW FLOOD")

  wintered = press(edit app, "wy\r")
  expect wintered.contains("Summer 2/10") and not wintered.contains("FLOOD")
}

test "she can look at any cell without spending a day" {
  far = screen_after(looped_app(), "x" + "j".repeat(13) + "hh")
  expect far.contains("Bank of Cavil")
    and far.contains("100 days left")
    and glyph_at(far, 8, 13) == "><"
  expect glyph_at(screen_after(looped_app(), "xkkk"), 10, 0) == "><"
}

test "a sketched ditch changes the forecast, and is gone when she walks on" {
  sketched = "x" + "jjjjjjdld" + "jjjj"
  expect screen_after(looped_app(), sketched).contains("low    passes to Cavil")
  expect screen_after(looped_app(), sketched + "kkkkdjjjj").contains("low    stays in Quibble")
  expect screen_after(looped_app(), sketched + "x") == screen_after(looped_app(), "")
}

test "a sketch can't go on rock, or replace what's really there" {
  expect glyph_at(screen_after(looped_app(), "xhdj"), 9, 0) == "^^"
  expect screen_after(looped_app(), "jpxd").contains("sapling willow")
  expect screen_after(looped_app(), "jxp").contains("sapling willow")
}

test "while she looks, ? and q do nothing, and a sketch can be changed or rubbed out" {
  var app = App.new(7)
  looking = press(edit app, "x")
  expect press(edit app, "?") == looking and press(edit app, "q") == looking
  expect glyph_at(press(edit app, "jdj"), 10, 1) == "══"

  planted = press(edit app, "kpj")
  expect glyph_at(planted, 10, 1) == "ψ " and planted.contains("Roots  2")

  bare = press(edit app, "kpj")
  expect glyph_at(bare, 10, 1) == glyph_at(looking, 10, 1) and bare.contains("Roots  0")
  expect bare.contains("100 days")
}

test "before she camps she sees what's at stake, and afterward what happened" {
  var app = worn_app()
  asked = press(edit app, "\rt\rjjjjjj\rh\rjjjjw")
  expect asked.contains("low    10 on the same side")
    and asked.contains("high   9 over the border, 1 lost")
  expect press(edit app, "n").contains("Summer 1")

  expect app.game().coming_flood() != :low
  told = press(edit app, "wy\r")
  expect told.contains("Summer 2") and told.contains("9 wool changed country")
  expect told.contains("took 1")
}

test "the camp box warns of a swim, even with ten crates of each fate" {
  salt_by_the_town = "\rt\rk\rs\rj"
  salt_to_the_neck = "\rt\r" + "h".repeat(7) + "k".repeat(12)
  store_and_dig = "k\rs\rjdldld" + "j".repeat(12) + "l".repeat(5)
  third_summer = salt_by_the_town + salt_to_the_neck + store_and_dig + salt_to_the_neck
  expect screen_after(App.new(7), first_sale + "wy\r" + third_summer + "w")
    .contains("usual  10 over the border, 10 on the same side, 10 lost, you swim")
}

test "the spring's news fits on the screen, even with all the crates that a game makes" {
  half = goods.Load { crates: [200, 60, 200, 60] }
  var app = looped_app()
  app.message = story.spring_news(:usual, game.Outcome { moved: half, lost: half, must_swim: true })
  expect press(edit app, "").contains("You swam for town.")
}

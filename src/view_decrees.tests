// Decrees on the screen: what's proclaimed, and the prices that follow.
import ./app { App }
import ./fixtures { looped_valley }
import ./game { Game }
import ./goods { Good }
import ./grid
import ./market { Decree, Fuss, Prices }
import ./screens {
  app_with, camp_until, cheap, dear, figure, looped_app, press, prices_on, screen_after,
}
import ./story

// The line below the status line, the map and the legend.
fn decree_line_on(screen: Str) -> Text { screen.lines()[grid.height + 2].trim() }

// The proclamation in this valley and summer, if she has spent every winter in town.
fn proclaimed_in(seed: u32, summer: Int) -> Text {
  decree_line_on(screen_after(App.new(seed), camp_until(summer)))
}

// The prices that she finds there.
fn prices_in(seed: u32, summer: Int) -> List<Prices> {
  prices_on(screen_after(App.new(seed), camp_until(summer)))
}

// The prices that a player expects next summer. For the good that's named, she goes by this
// sentence's figures alone.
fn prices_promised_by(sentence: Str) -> List<Prices> {
  good = Good.all.first_where(each => sentence.contains(each.name)) else panic("it names no good")
  expect sentence.contains(if good is :wool | :amber { "Cavil" } else { "Quibble" })

  var promised: List<Prices> = [cheap, dear, cheap, dear]
  edit prices = promised[Int(good)]
  prices.abroad = figure_after(sentence, "its price is ")
  prices.duty = figure_after(sentence, "its duty ")
  promised
}

fn figure_after(sentence: Str, lead: Str) -> u8 {
  rest = sentence.cut_text(lead).1 else panic("a figure is missing from {sentence}")
  figure(rest.cut(' ').0.trim_chars(ascii_set(",.")))
}

test "the whole of next summer's decree is on the screen" {
  expect screen_after(looped_app(), "")
    .contains(story.proclamation(looped_app().game().coming_decree()))
  expect story.proclamation(Decree { fuss: each(Fuss.all), good: each(Good.all) }).size <= 80
}

test proclaimed_in {
  // A craze has both of its figures, even if it's for the last summer.
  7, 2 => "Next summer, Cavil craves amber: its price is 54, its duty 32."
  7, 9 => "Next summer, Quibble craves salt: its price is 15, its duty 9."

  // A crackdown and a glut have the figure that they leave alone too.
  7, 1 => "Next summer, Quibble finds salt impertinent: its price is 10, its duty 12."
  7, 6 => "Next summer, Quibble finds silk rather last year: its price is 24, its duty 20."

  // A glut that follows a craze or a glut has the figures that she'll find.
  3, 8 => "Next summer, Cavil finds amber rather last year: its price is 24, its duty 20."
  3, 9 => "Next summer, Cavil finds amber rather last year: its price is 24, its duty 20."

  // So has each kind of decree, whatever came before it.
  2, 3 => "Next summer, Cavil craves wool: its price is 15, its duty 9."
  2, 5 => "Next summer, Cavil craves amber: its price is 54, its duty 32."
  2, 6 => "Next summer, Cavil finds amber impertinent: its price is 36, its duty 40."
  2, 7 => "Next summer, Cavil finds amber impertinent: its price is 36, its duty 40."
  2, 9 => "Next summer, Quibble finds silk rather last year: its price is 24, its duty 20."
}

test prices_in {
  7, 3  => [cheap, Prices { home: 14, abroad: 54, duty: 32 }, cheap, dear]
  7, 10 => [cheap, dear, Prices { home: 3, abroad: 15, duty: 9 }, dear]
  3, 8  => [cheap, Prices { home: 14, abroad: 54, duty: 32 }, cheap, dear]
  3, 9  => [cheap, Prices { home: 14, abroad: 24, duty: 20 }, cheap, dear]
}

test "every summer's prices and duties are just what she was told the summer before" {
  var sentences = Set<Text>()
  for seed in 0..12 {
    var app = app_with(Game.in_valley(looped_valley(:clay), u32(seed)))
    var screen = press(edit app, "")
    expect prices_on(screen) == [cheap, dear, cheap, dear]
    while not app.game().is_last_summer() {
      sentence = decree_line_on(screen)
      screen = press(edit app, "wy\r")
      expect (sentence, prices_on(screen)) == (sentence, prices_promised_by(sentence))
      sentences.add(sentence)
    }
  }

  // These games have to meet every decree, including any kind that's added later.
  expect sentences.size == Fuss.all.size * Good.all.size
}

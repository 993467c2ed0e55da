// Joins the view, which uses no files, to the keeper.
import extra/term_ui as ui
import ./app { App }
import ./folder { Obstacle }
import ./game
import ./keeper { Keeper }
import ./story
import ./view

// Opens a valley, and takes up its game if it has one.
fn open(seed: u32) -> App {
  App.resume(keeper.open(seed)) catch game.Refusal(_) {
    panic("a record is only read if its moves can be made")
  }
}

// Like `open`, but a new game starts with the help.
pub fn enter(seed: u32) -> App {
  var app = open(seed)
  if not app.has_begun { app.switch_to(:reading_help) }
  app
}

// Every pass of the view starts by acting on what the one before it did. A key's last pass only
// draws, so this all happens before the screen changes.
pub fn show(edit app: App) {
  Keeper.post(app.record())
  if app.next_valley.take() is some(seed) {
    { app = open(seed) } catch Obstacle(obstacle) { app.message = story.obstacle(obstacle) }
  }

  // While saves are failing she's being told so, and trying again is left to the keeper.
  app.is_unsaved = Keeper.is_failing() or (app.must_be_kept_first() and not keeper.save())

  // Nothing is saved while Ctrl-Z has the program stopped.
  ui.intercept_keys(event => {
    if event is :key(:char('z'), :ctrl) { _ = keeper.save() }
    false
  })

  view.show(edit app)
}

pub fn finish(app: App) {
  Keeper.post(app.record())
  _ = keeper.save()
}

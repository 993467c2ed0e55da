// Joins the view, which uses no files, to the keeper.
import ./app { App, Mode }
import ./folder { Obstacle }
import ./game
import ./keeper { Keeper }
import ./lobby { Lobby }
import ./story
import ./view

pub type Page = choosing(Lobby) | playing(App)

// The page that the program starts on. Fails with an Obstacle if that's a valley that can't be
// opened.
pub fn start(seed: u32?) -> Page {
  if seed is some(number) { return :playing(enter(number)) }

  valleys = Lobby.new(folder.list())
  if valleys.listings.is_empty() {
    :playing(enter(valleys.seed_for(:unlisted)))
  } else {
    :choosing(valleys)
  }
}

// Opens a valley, and takes up its game if it has one.
fn open(seed: u32) -> App {
  App.resume(keeper.open(seed)) catch game.Refusal(_) {
    panic("a record is only read if its moves can be made")
  }
}

// Like `open`, but a new game starts with the help.
fn enter(seed: u32) -> App {
  var app = open(seed)
  if not app.history.has_begun { app.switch_to(:reading_help) }
  app
}

// Every pass of the view starts by acting on what the one before it did. A key's last pass only
// draws, so this all happens before the screen changes.
pub fn show(edit page: Page) {
  if edit page is :choosing(valleys) and valleys.choice.take() is some(choice) {
    entered = enter(valleys.seed_for(choice)) catch obstacle {
      valleys.message = story.obstacle(obstacle)
      return view.show_lobby(edit valleys)
    }

    page = :playing(entered)
  }

  match edit page {
    :choosing(valleys) => view.show_lobby(edit valleys)
    :playing(app) => show_game(edit app)
  }
}

fn show_game(edit app: App) {
  // A flood or an ending is drawn only after a save, or else with the warning.
  claim before view.show(shown) {
    if shown.mode is :flooding(_) | :retired(_) {
      shown.is_unsaved or last keeper.save_if_due returned true
    }
  }

  // The quit box says that the game is kept only after a look at the file, in this very pass.
  claim before view.show(shown) {
    if shown.mode is :quitting { shown.is_unsaved or last folder.Slot.save returned true }
  }

  Keeper.post(app.record())
  if app.next_valley.take() is some(seed) {
    { app = open(seed) } catch Obstacle(obstacle) { app.message = story.obstacle(obstacle) }
  }

  if Keeper.is_failing() {
    // Trying again is left to the keeper, so that no key waits for a disk that's failing.
    app.is_unsaved = true
  } else {
    is_saved = wait_for_disk_before(app.mode)
    app.is_unsaved = not is_saved
  }

  view.show(edit app)
}

// Waits for the disk if the screen is about to say that the game is kept, or to show what mustn't
// be lost. Returns false if that save fails.
fn wait_for_disk_before(mode: Mode) -> Bool {
  match mode {
    :quitting => keeper.check_file_and_save()
    :flooding(_) | :retired(_) => keeper.save_if_due()
    else => true
  }
}

// Saves before Ctrl-Z suspends the game. There's nothing to post, since the view suspends between
// keys, when the last pass of the key before has posted all that she did.
pub fn suspend() { _ = keeper.check_file_and_save() }

// Saves whatever is left to save as the program ends. The view has stopped, so this doesn't count
// on another pass to post what the last one did.
pub fn finish(page: Page) {
  :playing(app) = page else return
  Keeper.post(app.record())
  _ = keeper.check_file_and_save()
}

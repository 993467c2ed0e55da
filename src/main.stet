// river [VALLEY]
//
// Plays Let the River Carry It on the terminal.
import cli
import io
import screen_io { ScreenIo }
import system
import tasks
import terminal
import extra/term_ui as ui
import ./folder { Obstacle }
import ./keeper { Desk, Keeper }
import ./session { Page }
import ./story

// Files are written only by a save, and by making the folder and a lock.
claim never uses files except [files.read, folder.Slot.save, folder.Slot.take_lock]

// A game of trade across a border that follows a wandering river.
data Options {
  seed: u32?,  // the number of the valley to play, in place of the list of yours or a random one
}

Options is cli.Cli { seed as "VALLEY" }

// How long the disk has to finish saving, after a closed terminal or a signal such as SIGTERM.
const time_to_stop = 30s

// Wraps the terminal so that Ctrl-Z saves first, since the program may never be resumed.
type SavesBeforeSuspending {}

SavesBeforeSuspending is ScreenIo {
  forward size, palette, is_full_screen, hold, release, draw, write, read, wait_for_resize

  fn suspend(self) -> ScreenIo.suspend {
    session.suspend()
    ScreenIo.suspend()
  }
}

fn run_view(edit page: Page) -> ui.Ending {
  // No key of the game's uses Alt, so Esc and a quick second key are always two keys.
  options = ui.Options { uses_alt: false, redraw_on: keeper.failing_changed }
  with ScreenIo = SavesBeforeSuspending {} {
    ui.run(edit page, options, (edit draft, edit provider) => with ui.View = edit provider {
      session.show(edit draft)
    })
  }
}

// Takes over the terminal, runs the view until it ends, and then puts the terminal back.
fn run_on_screen(edit page: Page) -> ui.Ending {
  (ending, received) = terminal.full_screen(time_to_stop, screen => with ScreenIo = screen.io() {
    ending = tasks.cancel_when(() => run_view(edit page), keeper.keep_saving)

    // This is done while signals are still caught, since a closed terminal may send more than one.
    session.finish(page)
    ending
  })

  // If a signal stopped the program, it exits by that signal once main has returned.
  if received is some(signal) { Signals.exit_with_signal(signal) }
  ending
}

fn refuse(obstacle: Obstacle) -> u8 {
  match obstacle {
    :unreadable(seed, path) => io.report(1, "river: Valley {seed} can't be read from {path}")
    :in_play(_) => io.report(1, "river: {system.unquoted_line(story.obstacle(obstacle))}")
  }
}

fn play(seed: u32?) -> u8 {
  var page = session.start(seed) catch obstacle { return refuse(obstacle) }

  ending = run_on_screen(edit page) catch e {
    return io.report(1, "river: can't use the terminal: {e}")
  }

  match ending {
    :quit => 0
    :interrupted => 130  // as a shell reports Ctrl-C
  }
}

fn main() -> u8 {
  options = cli.read<Options>("river") catch e { return cli.report(e) }
  with Keeper = Desk.new() { play(options.seed) }
}

// Running copies of the real main on a simulated machine, for the tests to share.
import extra/tui
import server/scenarios { HostProcess, becomes_true, read_file_bytes, start_command }

fn frame_of(program: HostProcess) -> tui.Frame {
  var pane = tui.Pane.new(80, 24, 0)
  _ = pane.push(program.terminal_output().bytes)
  pane.frame(0)
}

pub fn screen_of(program: HostProcess) -> Text { frame_of(program).text() }

// Types the keys, and returns the screen once it shows this text.
pub fn type_until(program: HostProcess, keys: Str, text: Str) -> Text {
  program.type_text(keys)
  _ = becomes_true(1s, () => screen_of(program).contains(text))
  screen = screen_of(program)
  expect screen.contains(text)
  screen
}

// Starts a copy, types the keys and waits for the screen to show this text.
pub fn launch(arguments: Str, keys: Str, text: Str) -> HostProcess {
  program = start_command(arguments, has_terminal: true)
  _ = type_until(program, keys, text)
  program
}

pub fn quit(program: HostProcess) {
  program.type_text("qy")
  expect program.wait_for_exit(1s) == 0
}

pub type Departure = quit | ctrl_c | hangup | sigterm | sigint | sigquit | end_of_input

// Asks a copy to end, and doesn't wait for it.
pub fn depart(program: HostProcess, departure: Departure) {
  match departure {
    :quit => program.type_text("qy")
    :ctrl_c => program.type_text("\x03")
    :hangup => program.signal(:hup)
    :sigterm => program.signal(:term)
    :sigint => program.signal(:int)
    :sigquit => program.signal(:quit)
    :end_of_input => program.close_input()
  }
}

pub fn leave(program: HostProcess, departure: Departure) {
  depart(program, departure)
  expect program.wait_for_exit(1s) is not none
}

pub fn kill(program: HostProcess) {
  program.signal(:kill)
  expect program.wait_for_exit(1s) is not none
}

pub fn kept_bytes(seed: u32) -> List<u8>? { read_file_bytes("games/valley-{seed}.kept") }

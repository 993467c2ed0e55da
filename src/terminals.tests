// Running copies of the real main on a simulated machine, for the tests to share.
import extra/tui
import server/scenarios { HostProcess, becomes_true, read_file_bytes, start_command, write_file }
import ./main
import ./screens { idle_game }

pub const resumed = "You take up where you left off."
pub const unsaved = "This game isn't being saved"

// The last release without `g` wrote this, after the first trade's walk, a store and a willow.
pub const kept_before_trips: [u8] = embed "testdata/before-trips.kept"

pub fn in_empty_folder(scene: fn()) {
  scenarios.run(main.main, autostart: false, settings: ["RIVER_HOME=games"], scene)
}

fn frame_of(program: HostProcess) -> tui.Frame {
  var pane = tui.Pane.new(80, 24, 0)
  _ = pane.push(program.terminal_output().bytes)
  pane.frame(0)
}

pub fn screen_of(program: HostProcess) -> Text { frame_of(program).text() }

// Types the keys, and returns the screen once it shows this text.
pub fn type_until(program: HostProcess, keys: Str, text: Str) -> Text {
  program.type_text(keys)
  _ = becomes_true(1s, () => screen_of(program).contains(text))
  screen = screen_of(program)
  expect screen.contains(text)
  screen
}

// Types the keys, and gives a copy that may have crashed time to act on them.
pub fn type_blindly(program: HostProcess, keys: Str) {
  if program.exit_code() is none { program.type_text(keys) }
  _ = program.wait_for_exit(1s)
}

// Starts a copy, types the keys and waits for the screen to show this text.
pub fn launch(arguments: Str, keys: Str, text: Str) -> HostProcess {
  program = start_command(arguments, has_terminal: true)
  _ = type_until(program, keys, text)
  program
}

// How far she gets in valley 7, from after the help, and what the screen then shows.
pub table Stage | keys: Str | shown: Str {
  walking       | "jjl"     | "97 days"
  undone        | "juu"     | "nothing to undo"
  flooding      | "jwy"     | "USUAL FLOOD"
  wintered      | "wy\r"    | "Summer 2/10"
  retired       | idle_game | "That's your best"
}

pub fn launch_to(stage: Stage) -> HostProcess { launch("7", "\r{stage.keys}", stage.shown) }

pub fn quit(program: HostProcess) {
  program.type_text("qy")
  expect program.wait_for_exit(1s) == 0
}

pub type Departure = quit | ctrl_c | hangup | sigterm | sigint | sigquit | end_of_input

// Asks a copy to end, and doesn't wait for it.
pub fn depart(program: HostProcess, departure: Departure) {
  match departure {
    :quit => program.type_text("qy")
    :ctrl_c => program.type_text("\x03")
    :hangup => program.signal(:hup)
    :sigterm => program.signal(:term)
    :sigint => program.signal(:int)
    :sigquit => program.signal(:quit)
    :end_of_input => program.close_input()
  }
}

pub fn leave(program: HostProcess, departure: Departure) {
  depart(program, departure)
  expect program.wait_for_exit(1s) is not none
}

pub fn kill(program: HostProcess) {
  program.signal(:kill)
  expect program.wait_for_exit(1s) is not none
}

pub fn kept_bytes(seed: u32) -> List<u8>? { read_file_bytes("games/valley-{seed}.kept") }

// Cuts the valley's file to half its length, or changes one of its bytes.
pub fn damage(seed: u32) -> List<u8> {
  var contents = kept_bytes(seed) else panic("nothing is kept")
  middle = contents.size / 2
  if each(true, false) { contents.truncate(middle) } else { contents[middle] ^= 1 }
  write_file("games/valley-{seed}.kept", contents)
  contents
}

// The words of each valley's line in the list.
pub fn listed(screen: Str) -> List<Text> {
  screen.lines()
    .filter(line => line.contains(" Valley "))
    .map(line => line.words().list().join(" "))
}

// The list's lines, as a new copy shows them.
pub fn the_list() -> List<Text> {
  chooser = launch("", "", "Your valleys")
  lines = listed(screen_of(chooser))
  kill(chooser)
  lines
}

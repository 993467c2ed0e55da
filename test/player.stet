// A copy of the built program, PROGRAM, that's playing valley 7 on a terminal of its own.
import exec
import net
import settings
import tasks
import extra/tui

// `screen` is a terminal emulator, which is fed the program's output.
pub type Player { child: exec.Child, screen: tui.Pane }

pub fn Player.start() -> Player {
  program = settings.program("PROGRAM") else panic("PROGRAM isn't set")
  Player.running("{program} 7")
}

// A shell with job control, which is still at its prompt.
pub fn Player.shell() -> Player { Player.running("sh -i") }

fn Player.running(command: exec.Command) -> Player {
  options = exec.Start {
    input: :terminal,
    output: :terminal,
    error: :terminal,
    rows: 24,
    columns: 80,
    input_permit: exec.any_input(),
    settings: [exec.EnvVar { name: "RIVER_HOME", value: "games" }],
  }

  :started(child) = exec.start(command, options) else panic("it didn't start")
  Player { child, screen: tui.Pane.new(80, 24, 0) }
}

fn Player.terminal(self) -> net.ConnId {
  Exec.stream(@child, :input) else panic("it has no terminal")
}

pub fn Player.wait_for(edit self, text: Str) {
  while not @screen.frame(0).text().contains(text) {
    output = tasks.limit_waits(10s, () => @terminal().next()) catch _ { none }
    _ = @screen.push(output else panic("it didn't show {text}, but {@screen.frame(0).text()}"))
  }
}

pub fn Player.type_until(edit self, keys: Str, text: Str) {
  @terminal().add(keys.bytes)
  @wait_for(text)
}

// Types the keys, and expects the program to exit with this code.
pub fn Player.exit_by(take self, keys: Str, code: Int) {
  if not keys.is_empty() { @terminal().add(keys.bytes) }

  // Read to the end, since it can't end while the terminal's buffer is full.
  while tasks.limit_waits(10s, () => @terminal().next()) is not none {}
  if not (exec.wait_for_end(@child) is :exited(given) and given == code) {
    panic("it didn't exit with {code}")
  }
}

pub fn Player.kill(take self) { _ = exec.stop(@child, :kill, 0s) }

pub fn Player.close_terminal(take self) {
  Net.close(@terminal())
  _ = exec.wait_for_end(@child)
}

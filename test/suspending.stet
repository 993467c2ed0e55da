// Suspends the built program, PROGRAM, from a real shell, since a simulated one never really stops.
import io
import tasks
import ./player { Player }

// This ends a command line, and counts the times that the shell has had the terminal back.
const then_count = "; echo back $((count += 1))\n"

fn main() {
  var shell = Player.shell()
  shell.type_until(`"$PROGRAM" 7` + then_count, "The trick.")

  // The last four steps are made during the first one's save, or the pause after it.
  shell.type_until("\rh", "99 days")
  shell.type_until("hhhh\x1a", "back 1")
  shell.type_until("kill -9 %1; fg" + then_count, "back 2")  // `fg` waits for it to die.
  shell.type_until(`"$PROGRAM" 7` + then_count, "95 days")

  shell.type_until("h\x1a", "back 3")
  shell.type_until("fg" + then_count, "94 days")
  shell.type_until("h", "93 days")
  shell.type_until("qy", "back 4")

  // In a new game, Ctrl-Z puts back a file that was removed after her last move.
  io.remove("games/valley-7.kept")
  shell.type_until(`"$PROGRAM" 7` + then_count, "The trick.")
  shell.type_until("\rhhhhh", "95 days")
  _ = tasks.sleep(1s)
  io.remove("games/valley-7.kept")
  shell.type_until("\x1a", "back 5")
  shell.type_until("kill -9 %1; fg" + then_count, "back 6")
  shell.type_until(`"$PROGRAM" 7` + then_count, "95 days")
  shell.type_until("qy", "back 7")
  shell.exit_by("exit\n", 0)
}

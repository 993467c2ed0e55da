// Checks with the built program, PROGRAM, what a simulated machine can't: that a real lock dies
// with its copy, that a closed terminal loses no move, and that a very long summer comes back.
import ./player { Player }

fn main() {
  // A copy that's killed outright blocks nothing.
  var first = Player.start()
  first.wait_for("The trick.")
  first.type_until("\rj", "99 days")
  var second = Player.start()
  second.wait_for("Valley 7 is already being played.")
  second.exit_by("", 1)
  first.type_until("wy", "USUAL FLOOD")
  first.kill()

  // The second of these steps is made during the pause after the first one's save.
  var third = Player.start()
  third.wait_for("A usual flood.")
  third.type_until("l", "99 days")
  third.type_until("l", "98 days")
  third.close_terminal()

  var fourth = Player.start()
  fourth.wait_for("Summer 2/10 in Quibble  98 days")
  fourth.type_until("hhk\r", "for sale")
  for crates in 1..=10 { fourth.type_until("lh".repeat(25) + "l", "pack {crates}/10") }
  fourth.type_until("\rj", "94 days")
  fourth.exit_by("\x03", 130)

  var fifth = Player.start()
  fifth.wait_for("94 days")
  fifth.type_until("u", "95 days")
  for crates in reverse 0..10 { fifth.type_until("u".repeat(51), "pack {crates}/10") }
  fifth.type_until("uuuuuu", "nothing to undo")
  fifth.wait_for("100 days left  30 coins")

  // No summer has room for more trips than these.
  fifth.type_until("jg".repeat(49) + "j", "  0 days left")
  fifth.exit_by("\x03", 130)

  var sixth = Player.start()
  sixth.wait_for("  0 days left")
  sixth.wait_for("u undo  w camp")
  sixth.type_until("u".repeat(99), "100 days left")
}

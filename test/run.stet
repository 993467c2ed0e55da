// Types into the built program, PROGRAM, on a terminal of its own, and checks what it draws.
// It plays the first trade in README.md, and then waits out the rest of the game.
import ./player { Player }

fn main() {
  var player = Player.start()
  player.wait_for("Let the River Carry It")
  player.type_until("\r\rt\rhhhhhjjjjjjjjdldldjjhw", "10 over the border")
  player.type_until("y", "10 wool changed country")
  player.type_until("jjjjjjjlllllllll\rs\r", "100 coins")
  player.type_until("{"wy\r".repeat(8)}wy", "You retire to a rented room")
  player.exit_by("q", 0)
}

// Valleys that the real main won't open: one that another copy has, or whose file is damaged.
import server/scenarios { CommandResult, run_command, wait, write_file }
import ./screens { idle_game }
import ./terminals {
  damage, in_empty_folder, kept_bytes, kill, launch, listed, quit, resumed, screen_of, type_blindly,
  type_until,
}

test "a valley is refused while another copy has it, until that one is killed" with scenarios {
  in_empty_folder(() => {
    refusal = CommandResult { exit_code: 1, stderr: "river: Valley 7 is already being played.\n" }
    first = launch("7", "", "The trick.")
    expect run_command("7") == refusal
    _ = type_until(first, "\rj", "99 days")
    wait(2s)
    expect run_command("7") == refusal
    _ = launch("8", "\rll", "98 days")
    kill(first)
    _ = launch("7", "", "99 days")
  })
}

test "of two copies that start at once, just one gets the valley" with scenarios {
  in_empty_folder(() => {
    copies = simulate(only: [], () => {
      started = [0, 1].map(_ => scenarios.start_command("7", has_terminal: true))
      wait(60s)
      started
    })

    expect copies.count(program => program.exit_code() == 1) == 1
    expect copies.count(program => screen_of(program).contains("The trick.")) == 1
  })
}

test "a damaged file is named and left as it is, and other valleys still work" with scenarios {
  in_empty_folder(() => {
    quit(launch("4", "\rll", "98 days"))
    quit(launch("7", "\rj", "99 days"))
    damaged = damage(7)
    refused = run_command("7")
    expect refused.exit_code == 1 and refused.stderr.contains("games/valley-7.kept")
    expect kept_bytes(7) == damaged
    _ = launch("4", "", "98 days")
  })
}

test "if v is refused, she's told why and stays at the ending" with scenarios {
  in_empty_folder(() => {
    other = launch("8", "\rll", "98 days")
    first = launch("7", "\r{idle_game}v", "Valley 8 is already being played.")
    quit(other)
    damaged = damage(8)
    expect type_until(first, "v", "Valley 8 can't be read").contains("You made 30 coins.")
    expect kept_bytes(8) == damaged and run_command("7").stderr.contains("already being played")
  })
}

test "the list marks a damaged valley, and a refusal leaves her in the list" with scenarios {
  in_empty_folder(() => {
    four = launch("4", "\rll", "98 days")
    wait(1s)
    quit(launch("7", "\rj", "99 days"))
    damaged = damage(7)

    chooser = launch("", "", "Your valleys")
    expect listed(type_until(chooser, "\r", "Valley 7 can't be read from valley-7.kept."))
      == ["> Valley 7 can't be read", "Valley 4 summer 1, 98 days, 30 coins"]
    expect type_until(chooser, "j\r", "Valley 4 is already being played.").contains("Your valleys")
    quit(four)
    expect type_until(chooser, "\r", resumed).contains("98 days") and kept_bytes(7) == damaged
  })
}

test "another valley's file is refused, and the list says why until she moves" with scenarios {
  in_empty_folder(() => {
    quit(launch("7", "\rj", "99 days"))
    wait(1s)
    sevens = kept_bytes(7) else panic("nothing is kept")
    write_file("games/valley-8.kept", sevens)

    refusal = "Valley 8 can't be read from valley-8.kept."
    chooser = launch("", "\r", refusal)
    expect listed(screen_of(chooser))[0] == "> Valley 8 can't be read"
    type_blindly(chooser, "k")
    expect screen_of(chooser).contains(refusal)
    expect not type_until(chooser, "j", "> Valley 7").contains(refusal)
    expect run_command("8").exit_code == 1 and kept_bytes(8) == sevens
  })
}

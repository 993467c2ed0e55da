// Entering a valley, coming back to it and going on to the next. Each session_*.tests file has one
// other subject. All of them run the real main on a simulated machine, with a terminal for each
// copy.
import server/scenarios { write_file }
import ./screens { first_trade, glyph_at, idle_game, message_on, trading_game }
import ./terminals {
  Departure, in_empty_folder, kept_before_trips, kept_bytes, kill, launch, leave, quit, resumed,
  screen_of, type_until,
}

fn ditches(screen: Str) -> Int { screen.count("══") }

test "she comes back to the game as she left it, with all that she could undo" with scenarios {
  in_empty_folder(() => {
    quit(launch("7", "\r{first_trade}\rhhhh\rf", "LOW FLOOD"))

    back = launch("7", "", resumed)
    screen = screen_of(back)
    expect screen.starts_with("Summer 1/10 in Quibble  64 days left  0 coins  pack 6/10")
    expect not screen.contains("FLOOD") and glyph_at(screen, 6, 10) == "@]" and ditches(screen) == 3
    expect type_until(back, "uuuu", "pack 10/10").contains("64 days")
    expect ditches(type_until(back, "uuuu", "74 days")) == 2
  })
}

test "she comes back to the end of a trip, and one u takes it back" with scenarios {
  in_empty_folder(() => {
    quit(launch("7", "\rhhhhhg", "90 days"))

    back = launch("7", "", resumed)
    expect screen_of(back).contains("90 days") and screen_of(back).contains("Quibble market")
    expect glyph_at(type_until(back, "u", "95 days"), 5, 0) == "@ "
  })
}

test "a game that was kept before there were trips still opens" with scenarios {
  in_empty_folder(() => {
    write_file("games/valley-7.kept", kept_before_trips)
    back = launch("7", "", "61 days left  0 coins  pack 9/10")
    _ = type_until(back, "g", "47 days")
    _ = type_until(back, "uuu", "64 days left  0 coins  pack 10/10")
  })
}

test "a kill as the flood shows brings her back to the next summer, and its news" with scenarios {
  in_empty_folder(() => {
    kill(launch("7", "\r{first_trade}wy", "USUAL FLOOD"))

    back = launch("7", "", "Summer 2/10 in Cavil  100 days left  0 coins  pack 10/10")
    screen = screen_of(back)
    expect screen.contains("salt      -    3   10   12")
    expect message_on(screen) == "A usual flood. Duty free: 10 wool changed country!"
    _ = type_until(back, "u", "nothing to undo")
    quit(back)
    _ = launch("7", "", resumed)
  })
}

test "however she leaves in midstream, she comes back wading with the duty unpaid" with scenarios {
  in_empty_folder(() => {
    leave(launch("7", "\r\rt\rjjjjj", "91 days"), each(Departure.all))
    back = launch("7", "", "Summer 1/10 in Quibble  91 days left  0 coins  pack 10/10")
    expect screen_of(back).contains("The river: the border")
    expect type_until(back, "j", "can't pay the duty").contains("91 days")
    expect not type_until(back, "kk", "in Quibble  87 days").contains("The river")
  })
}

test "her best is remembered from one run to the next" with scenarios {
  in_empty_folder(() => {
    kill(launch("7", "\r" + idle_game, "That's your best in this valley."))
    kill(launch("7", "\r" + idle_game, "Your best here is 30 coins."))
    third = launch("7", "\r" + trading_game, "That's your best in this valley.")
    _ = type_until(third, "rj", "99 days")
    _ = type_until(third, "qry", "100 days")
    quit(third)

    fourth = launch("7", "", "The trick.")
    _ = type_until(fourth, "\r" + idle_game, "Your best here is 100 coins.")
  })
}

test "a valley that she leaves without a move isn't kept" with scenarios {
  in_empty_folder(() => {
    quit(launch("9", "\rfk", "no farther"))
    expect kept_bytes(9) is none
  })
}

test "if she asks to quit from the help and then plays on, the help is gone" with scenarios {
  in_empty_folder(() => {
    program = launch("7", "q", "Quit?")
    screen = type_until(program, "n", "? help  q quit")
    expect screen.contains("100 days") and not screen.contains("The trick.")
  })
}

test "v takes up the next valley's game or starts one, and lets go of this valley" with scenarios {
  in_empty_folder(() => {
    has_game = each(true, false)
    if has_game { quit(launch("8", "\rll", "98 days")) }
    first = launch("7", "\r{idle_game}v", "Summer 1/10")
    expect screen_of(first).contains(if has_game { "98 days" } else { "100 days" })
    expect screen_of(first).contains(resumed) == has_game
    _ = type_until(first, "q", "number, 8.")
    _ = launch("7", "\r" + idle_game, "Your best here is 30 coins.")
  })
}

test "v goes on from the last valley to valley 0, with no help" with scenarios {
  in_empty_folder(() => {
    program = launch("4294967295", "\r" + idle_game, "You retire to a ditch of your own digging.")
    screen = type_until(program, "v", "Summer 1/10")
    expect screen.contains("100 days") and not screen.contains("The trick.")
    _ = type_until(program, "q", "its number, 0.")
  })
}

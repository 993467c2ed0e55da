// The list of her valleys, and its order, in the real main.
import server/scenarios { wait, write_file }
import ./screens { idle_game }
import ./terminals {
  Departure, Stage, depart, in_empty_folder, launch, launch_to, leave, listed, quit, resumed,
  screen_of, the_list, type_blindly, type_until, unsaved,
}

fn order_of_list() -> List<Int> {
  the_list().filter_map(line => (try line.trim_prefix("> ").words().get(1)).to_int())
}

// What she can do without making a move. Each starts and ends with her walking.
table Look       | keys: Str {
  forecast       | "f"
  sketch         | "xjdlpx"
  help           | "?\r"
  goods          | "\rj\r"
  camp_box       | "wn"
  quit_box       | "qn"
  start_over_box | "qrn"
  refused_move   | "\rs\r"
}

test "with nothing kept, a random valley starts with the help" with scenarios {
  in_empty_folder(() => {
    quit(launch("9", "", "The trick."))
    for name in ["notes", "valley-07.kept", "valley--1.kept", "7"] {
      write_file("games/{name}", "")
    }

    _ = launch("", "", "The trick.")
  })
}

test "the list has the last played first, and Enter resumes it" with scenarios {
  in_empty_folder(() => {
    seven = launch("7", "\r{idle_game}", "That's your best")
    seven.type_text("q")
    wait(1s)
    four = launch("4", "\rll", "98 days")
    depart(four, :ctrl_c)
    wait(1s)
    quit(launch("9", "", "The trick."))

    chooser = launch("", "", "Your valleys")
    expect listed(screen_of(chooser))
      == ["> Valley 4 summer 1, 98 days, 30 coins", "Valley 7 no game best 30 coins"]
    expect type_until(chooser, "\r", resumed).contains("98 days")
    quit(chooser)

    chooser_again = launch("", "j\r", "The trick.")
    _ = type_until(chooser_again, "\rj", "99 days")
    quit(chooser_again)
    expect listed(screen_of(launch("", "", "Your valleys")))[0]
      == "> Valley 7 summer 1, 99 days, 30 coins best 30 coins"
  })
}

test "from the list, n starts a new valley and q quits" with scenarios {
  in_empty_folder(() => {
    quit(launch("4", "\rll", "98 days"))
    quit(launch("", "n\rl", "99 days"))
    chooser = launch("", "", "Your valleys")
    expect listed(screen_of(chooser)).size == 2
    chooser.type_text("q")
    expect chooser.wait_for_exit(1s) == 0
  })
}

test "on a terminal that's too small for the list, only Ctrl-C does anything" with scenarios {
  in_empty_folder(() => {
    quit(launch("7", "\rj", "99 days"))
    chooser = scenarios.start_command("", has_terminal: true)
    chooser.resize(79, 24)
    _ = type_until(chooser, "", "This game needs a terminal of 80 by 24.")
    type_blindly(chooser, "\rnq")
    chooser.resize(80, 24)
    _ = type_until(chooser, "", "Your valleys")
    chooser.resize(79, 24)
    _ = type_until(chooser, "", "This game needs a terminal of 80 by 24.")
    depart(chooser, :ctrl_c)
    expect chooser.wait_for_exit(1s) == 130
  })
}

test "a valley that she left during a flood keeps its place until she plays it" with scenarios {
  in_empty_folder(() => {
    flooded = launch("7", "\rwy", "USUAL FLOOD")
    depart(flooded, :ctrl_c)
    expect flooded.wait_for_exit(1s) == 130
    quit(launch("8", "\rj", "99 days"))
    expect order_of_list() == [8, 7]

    quit(launch("7", "", "A usual flood."))
    expect order_of_list() == [8, 7]

    back = launch("7", "", resumed)
    _ = type_until(back, "j", "99 days")
    quit(back)
    expect order_of_list() == [7, 8]
  })
}

test "a visit in which she only looks never changes the order of the list" with scenarios {
  in_empty_folder(() => {
    leave(launch_to(each(Stage.all)), :ctrl_c)
    quit(launch("8", "\rj", "99 days"))
    for departure in Departure.all {
      visit = launch("7", "\x1b", "u undo")
      for look in Look.all { type_blindly(visit, look.keys) }
      leave(visit, departure)
      expect order_of_list() == [8, 7]
    }
  })
}

test "a visit in which she only looks keeps the order, even if it had no lock at first"
    with scenarios {
  in_empty_folder(() => {
    quit(launch("7", "\rj", "99 days"))
    quit(launch("8", "\rj", "99 days"))
    scenarios.main_host().edit_disk((edit disk) => { disk.denied = ["games/valley-7.lock"] })
    visit = launch("7", "", unsaved)
    scenarios.main_host().edit_disk((edit disk) => { disk.denied = [] })
    _ = type_until(visit, "q", "This game is kept")
    leave(visit, :ctrl_c)
    expect order_of_list() == [8, 7]
  })
}

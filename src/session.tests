// These tests run the real main on a simulated machine, with a disk and a terminal for each copy.
import server/scenarios { HostProcess, read_file, remove_file, set_disk_fault, wait, write_file }
import ./records { Entry, Progress, Record }
import ./screens { first_trade, glyph_at, idle_game, message_on, trading_game }
import ./terminals {
  Departure, depart, in_empty_folder, kept_before_trips, kept_bytes, kill, launch, launch_to, leave,
  quit, resumed, screen_of, type_blindly, type_until, unsaved,
}

fn ditches(screen: Str) -> Int { screen.count("══") }

test "she comes back to the game as she left it, with all that she could undo" with scenarios {
  in_empty_folder(() => {
    quit(launch("7", "\r{first_trade}\rhhhh\rf", "LOW FLOOD"))

    back = launch("7", "", resumed)
    screen = screen_of(back)
    expect screen.starts_with("Summer 1/10 in Quibble  64 days left  0 coins  pack 6/10")
    expect not screen.contains("FLOOD") and glyph_at(screen, 6, 10) == "@]" and ditches(screen) == 3
    expect type_until(back, "uuuu", "pack 10/10").contains("64 days")
    expect ditches(type_until(back, "uuuu", "74 days")) == 2
  })
}

test "she comes back to the end of a trip, and one u takes it back" with scenarios {
  in_empty_folder(() => {
    quit(launch("7", "\rhhhhhg", "90 days"))

    back = launch("7", "", resumed)
    expect screen_of(back).contains("90 days") and screen_of(back).contains("Quibble market")
    expect glyph_at(type_until(back, "u", "95 days"), 5, 0) == "@ "
  })
}

test "a game that was kept before there were trips still opens" with scenarios {
  in_empty_folder(() => {
    write_file("games/valley-7.kept", kept_before_trips)
    back = launch("7", "", "61 days left  0 coins  pack 9/10")
    _ = type_until(back, "g", "47 days")
    _ = type_until(back, "uuu", "64 days left  0 coins  pack 10/10")
  })
}

test "a kill as the flood shows brings her back to the next summer, and its news" with scenarios {
  in_empty_folder(() => {
    kill(launch("7", "\r{first_trade}wy", "USUAL FLOOD"))

    back = launch("7", "", "Summer 2/10 in Cavil  100 days left  0 coins  pack 10/10")
    screen = screen_of(back)
    expect screen.contains("salt      -    3   10   12")
    expect message_on(screen) == "A usual flood. Duty free: 10 wool changed country!"
    _ = type_until(back, "u", "nothing to undo")
    quit(back)
    _ = launch("7", "", resumed)
  })
}

test "however she leaves in midstream, she comes back wading with the duty unpaid" with scenarios {
  in_empty_folder(() => {
    leave(launch("7", "\r\rt\rjjjjj", "91 days"), each(Departure.all))
    back = launch("7", "", "Summer 1/10 in Quibble  91 days left  0 coins  pack 10/10")
    expect screen_of(back).contains("The river: the border")
    expect type_until(back, "j", "can't pay the duty").contains("91 days")
    expect not type_until(back, "kk", "in Quibble  87 days").contains("The river")
  })
}

test "her best is remembered from one run to the next" with scenarios {
  in_empty_folder(() => {
    kill(launch("7", "\r" + idle_game, "That's your best in this valley."))
    kill(launch("7", "\r" + idle_game, "Your best here is 30 coins."))
    third = launch("7", "\r" + trading_game, "That's your best in this valley.")
    _ = type_until(third, "rj", "99 days")
    _ = type_until(third, "qry", "100 days")
    quit(third)

    fourth = launch("7", "", "The trick.")
    _ = type_until(fourth, "\r" + idle_game, "Your best here is 100 coins.")
  })
}

test "a valley that she leaves without a move isn't kept" with scenarios {
  in_empty_folder(() => {
    quit(launch("9", "\rfk", "no farther"))
    expect kept_bytes(9) is none
  })
}

test "v takes up the next valley's game or starts one, and lets go of this valley" with scenarios {
  in_empty_folder(() => {
    has_game = each(true, false)
    if has_game { quit(launch("8", "\rll", "98 days")) }
    first = launch("7", "\r{idle_game}v", "Summer 1/10")
    expect screen_of(first).contains(if has_game { "98 days" } else { "100 days" })
    expect screen_of(first).contains(resumed) == has_game
    _ = type_until(first, "q", "number, 8.")
    _ = launch("7", "\r" + idle_game, "Your best here is 30 coins.")
  })
}

test "with no folder to use, play goes on and she's told, until there is one" with scenarios {
  in_empty_folder(() => {
    write_file("games", "a list")
    first = launch("7", "", unsaved)
    expect type_until(first, "\rj", "99 days").contains(unsaved)
    asked = type_until(first, "q", "Quit?")
    expect asked.count(unsaved) == 2 and not asked.contains("kept")
    expect read_file("games") == "a list"

    remove_file("games")
    expect not type_until(first, "", "This game is kept").contains(unsaved)
    kill(first)
    _ = launch("7", "", "99 days")
  })
}

test "she's told from the first save that fails until one succeeds" with scenarios {
  in_empty_folder(() => {
    first = launch("7", "\rj", "99 days")
    expect not screen_of(first).contains(unsaved)
    set_disk_fault(each(:full, :error))
    _ = type_until(first, "j", unsaved)
    set_disk_fault(:ok)
    wait(1s)
    expect not screen_of(first).contains(unsaved)
    kill(first)
    _ = launch("7", "", "98 days")
  })
}

test "a game that's already on the disk is still kept when the disk is full" with scenarios {
  in_empty_folder(() => {
    write_file("games/valley-7.kept", kept_before_trips)
    program = launch("7", "", resumed)
    set_disk_fault(:full, optional: true)
    _ = type_until(program, "q", "This game is kept")
    leave(program, :ctrl_c)
    expect kept_bytes(7) == copy kept_before_trips
  })
}

test "a camp that can't be saved shows its flood only with the warning" with scenarios {
  in_empty_folder(() => {
    first = launch("7", "\rjw", "Camp here")
    wait(1s)
    set_disk_fault(:full)
    _ = type_until(first, "y", "USUAL FLOOD")
    expect first.terminal_output().cut_text("USUAL FLOOD").0.contains(unsaved)
  })
}

test "on a slow disk, a step doesn't wait to be saved but a flood does" with scenarios {
  in_empty_folder(() => {
    first = launch("7", "\r", "100 days")
    set_disk_fault(:slow(2s))
    _ = type_until(first, "j", "99 days")
    _ = type_until(first, "j", "98 days")
    _ = type_until(first, "w", "Camp here")
    first.type_text("y")
    expect scenarios.becomes_true(60s, () => screen_of(first).contains("USUAL FLOOD"))
    kill(first)
    set_disk_fault(:ok)
    _ = launch("7", "", "Summer 2/10")
  })
}

// Leaves her with 96 days, while the save of her first step is still under way.
fn walk_on_slow_disk(sync: Duration) -> HostProcess {
  program = launch("7", "\r", "100 days")
  set_disk_fault(:slow(sync))
  program.type_text("h")
  wait(500ms)
  _ = type_until(program, "hhh", "96 days")
  program
}

test "with syncs of three seconds, a closed terminal or SIGTERM loses no move" with scenarios {
  in_empty_folder(() => {
    program = walk_on_slow_disk(3s)
    program.signal(each(:hup, :term))
    expect program.wait_for_exit(30s) is not none
    set_disk_fault(:ok)
    _ = launch("7", "", "96 days")
  })
}

test "however she leaves a slow disk, the program ends once it has saved every move"
    with scenarios {
  in_empty_folder(() => {
    sync = each(1s, 7s)
    program = walk_on_slow_disk(sync)
    depart(program, each(Departure.all))
    wait(1s)
    if each(false, true) { program.signal(:hup) }  // She tires of waiting, and closes the terminal.

    // There are two saves of two syncs each, and the first began over a second ago.
    expect program.wait_for_exit(sync * 4 - 1s) is not none
    set_disk_fault(:ok)
    _ = launch("7", "", "96 days")
  })
}

test "after a signal to stop, a disk that has stalled gets 30 seconds and no more" with scenarios {
  in_empty_folder(() => {
    program = walk_on_slow_disk(100s)
    program.signal(each(:hup, :term, :int, :quit))
    expect program.wait_for_exit(29s) is none
    expect program.wait_for_exit(2s) is not none
  })
}

// Types the keys and Ctrl-Z, and waits until the program gives the shell its screen back. A
// simulated program then carries on at once, as it would after `fg`.
fn suspend_after(program: HostProcess, keys: Str) {
  program.type_text("{keys}\x1a")
  expect scenarios.becomes_true(60s, () => program.terminal_output().contains("\x1b[?1049l"))
}

test "whatever is open, her moves are on the disk before Ctrl-Z suspends the game" with scenarios {
  in_empty_folder(() => {
    program = walk_on_slow_disk(each(1s, 7s))
    suspend_after(program, "h" + each("", "f", "x", "?", "\r", "w", "q", "qr"))
    kill(program)
    set_disk_fault(:ok)
    _ = launch("7", "", "95 days")
  })
}

test "if saving fails Ctrl-Z still suspends the game, and she's told afterward" with scenarios {
  in_empty_folder(() => {
    program = launch("7", "\r", "100 days")
    set_disk_fault(each(:full, :error))
    suspend_after(program, "h")
    expect type_until(program, "", unsaved).contains("99 days")
  })
}

test "Ctrl-Z suspends the list too" with scenarios {
  in_empty_folder(() => {
    quit(launch_to(:walking))
    chooser = launch("", "", "Your valleys")
    suspend_after(chooser, "")
    expect not type_until(chooser, "\r", resumed).contains(unsaved)
  })
}

test "a kill costs less than a second's moves, even if she never pauses" with scenarios {
  in_empty_folder(() => {
    first = launch("7", "\r", "100 days")
    for step in 0..40 {
      first.type_text(if step % 2 == 0 { "j" } else { "k" })
      wait(50ms)
    }

    kill(first)
    status = screen_of(launch("7", "", resumed)).lines()[0].words().list()
    expect status[4].to_int() is some(days) and 60 <= days < 80
  })
}

test "whatever fails, a spring that she has seen stands unless she was told" with scenarios {
  in_empty_folder(() => {
    first = launch("7", "\rjw", "Camp here")
    simulate(() => type_blindly(first, "y"))
    first.signal(:kill)
    _ = first.wait_for_exit(1s)

    (before, after) = first.terminal_output().cut_text("USUAL FLOOD")
    screen = screen_of(launch("7", "", "Quibble"))
    if after is not none and not before.contains(unsaved) { expect screen.contains("Summer 2/10") }
  })
}

test "whatever fails as she retires, she has either her game or her new best" with scenarios {
  in_empty_folder(() => {
    var last = game.Game.new(7)
    while not last.is_last_summer() { last.pass_winter(last.coming_flood()) }
    record = Record { seed: 7, progress: Progress { summer_start: last }, best: 20 }
    write_file("games/valley-7.kept", Entry { record, played: Clock.now() }.to_bytes())
    program = launch("7", "w", "Retire now?")
    simulate(() => type_blindly(program, "y"))
    program.signal(:kill)
    _ = program.wait_for_exit(1s)

    contents = kept_bytes(7) else panic("the file is gone")
    entry = Entry.from_bytes(contents, 7) else panic("the file is spoiled")
    expect entry.record.best == if entry.record.progress is none { 30 } else { 20 }
    shown = program.terminal_output()
    if shown.contains("That's your best") and not shown.contains(unsaved) {
      expect entry.record.best == 30
    }
  })
}

test "v goes on from the last valley to valley 0, with no help" with scenarios {
  in_empty_folder(() => {
    program = launch("4294967295", "\r" + idle_game, "You retire to a ditch of your own digging.")
    screen = type_until(program, "v", "Summer 1/10")
    expect screen.contains("100 days") and not screen.contains("The trick.")
    _ = type_until(program, "q", "its number, 0.")
  })
}

test "if she asks to quit from the help and then plays on, the help is gone" with scenarios {
  in_empty_folder(() => {
    program = launch("7", "q", "Quit?")
    screen = type_until(program, "n", "? help  q quit")
    expect screen.contains("100 days") and not screen.contains("The trick.")
  })
}

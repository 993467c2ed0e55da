// The real main while its saves lag behind her moves: leaving, being killed, and Ctrl-Z.
import server/scenarios { HostProcess, set_disk_fault, wait }
import ./terminals {
  Departure, depart, in_empty_folder, kill, launch, launch_to, quit, resumed, screen_of, type_until,
  unsaved,
}

// Leaves her with 96 days, while the save of her first step is still under way.
fn walk_on_slow_disk(sync: Duration) -> HostProcess {
  program = launch("7", "\r", "100 days")
  set_disk_fault(:slow(sync))
  program.type_text("h")
  wait(500ms)
  _ = type_until(program, "hhh", "96 days")
  program
}

// Types the keys and Ctrl-Z, and waits until the program gives the shell its screen back. A
// simulated program then carries on at once, as it would after `fg`.
fn suspend_after(program: HostProcess, keys: Str) {
  program.type_text("{keys}\x1a")
  expect scenarios.becomes_true(60s, () => program.terminal_output().contains("\x1b[?1049l"))
}

test "on a slow disk, a step doesn't wait to be saved but a flood does" with scenarios {
  in_empty_folder(() => {
    first = launch("7", "\r", "100 days")
    set_disk_fault(:slow(2s))
    _ = type_until(first, "j", "99 days")
    _ = type_until(first, "j", "98 days")
    _ = type_until(first, "w", "Camp here")
    first.type_text("y")
    expect scenarios.becomes_true(60s, () => screen_of(first).contains("USUAL FLOOD"))
    kill(first)
    set_disk_fault(:ok)
    _ = launch("7", "", "Summer 2/10")
  })
}

test "with syncs of three seconds, a closed terminal or SIGTERM loses no move" with scenarios {
  in_empty_folder(() => {
    program = walk_on_slow_disk(3s)
    program.signal(each(:hup, :term))
    expect program.wait_for_exit(30s) is not none
    set_disk_fault(:ok)
    _ = launch("7", "", "96 days")
  })
}

test "however she leaves a slow disk, the program ends once it has saved every move"
    with scenarios {
  in_empty_folder(() => {
    sync = each(1s, 7s)
    program = walk_on_slow_disk(sync)
    depart(program, each(Departure.all))
    wait(1s)
    if each(false, true) { program.signal(:hup) }  // She tires of waiting, and closes the terminal.

    // There are two saves of two syncs each, and the first began over a second ago.
    expect program.wait_for_exit(sync * 4 - 1s) is not none
    set_disk_fault(:ok)
    _ = launch("7", "", "96 days")
  })
}

test "after a signal to stop, a disk that has stalled gets 30 seconds and no more" with scenarios {
  in_empty_folder(() => {
    program = walk_on_slow_disk(100s)
    program.signal(each(:hup, :term, :int, :quit))
    expect program.wait_for_exit(29s) is none
    expect program.wait_for_exit(2s) is not none
  })
}

test "a kill costs less than a second's moves, even if she never pauses" with scenarios {
  in_empty_folder(() => {
    first = launch("7", "\r", "100 days")
    for step in 0..40 {
      first.type_text(if step % 2 == 0 { "j" } else { "k" })
      wait(50ms)
    }

    kill(first)
    status = screen_of(launch("7", "", resumed)).lines()[0].words().list()
    expect status[4].to_int() is some(days) and 60 <= days < 80
  })
}

test "whatever is open, her moves are on the disk before Ctrl-Z suspends the game" with scenarios {
  in_empty_folder(() => {
    program = walk_on_slow_disk(each(1s, 7s))
    suspend_after(program, "h" + each("", "f", "x", "?", "\r", "w", "q", "qr"))
    kill(program)
    set_disk_fault(:ok)
    _ = launch("7", "", "95 days")
  })
}

test "if saving fails Ctrl-Z still suspends the game, and she's told afterward" with scenarios {
  in_empty_folder(() => {
    program = launch("7", "\r", "100 days")
    set_disk_fault(each(:full, :error))
    suspend_after(program, "h")
    expect type_until(program, "", unsaved).contains("99 days")
  })
}

test "Ctrl-Z suspends the list too" with scenarios {
  in_empty_folder(() => {
    quit(launch_to(:walking))
    chooser = launch("", "", "Your valleys")
    suspend_after(chooser, "")
    expect not type_until(chooser, "\r", resumed).contains(unsaved)
  })
}

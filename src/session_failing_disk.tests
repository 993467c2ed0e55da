// The real main with no folder to use, a disk that's full or failing, or a power cut.
import server/scenarios { read_file, remove_file, set_disk_fault, wait, write_file }
import ./game
import ./records { Entry, Progress, Record }
import ./terminals {
  in_empty_folder, kept_before_trips, kept_bytes, kill, launch, leave, resumed, screen_of,
  type_blindly, type_until, unsaved,
}

test "with no folder to use, play goes on and she's told, until there is one" with scenarios {
  in_empty_folder(() => {
    write_file("games", "a list")
    first = launch("7", "", unsaved)
    expect type_until(first, "\rj", "99 days").contains(unsaved)
    asked = type_until(first, "q", "Quit?")
    expect asked.count(unsaved) == 2 and not asked.contains("kept")
    expect read_file("games") == "a list"

    remove_file("games")
    expect not type_until(first, "", "This game is kept").contains(unsaved)
    kill(first)
    _ = launch("7", "", "99 days")
  })
}

test "she's told from the first save that fails until one succeeds" with scenarios {
  in_empty_folder(() => {
    first = launch("7", "\rj", "99 days")
    expect not screen_of(first).contains(unsaved)
    set_disk_fault(each(:full, :error))
    _ = type_until(first, "j", unsaved)
    set_disk_fault(:ok)
    wait(1s)
    expect not screen_of(first).contains(unsaved)
    kill(first)
    _ = launch("7", "", "98 days")
  })
}

test "a game that's already on the disk is still kept when the disk is full" with scenarios {
  in_empty_folder(() => {
    write_file("games/valley-7.kept", kept_before_trips)
    program = launch("7", "", resumed)
    set_disk_fault(:full, optional: true)
    _ = type_until(program, "q", "This game is kept")
    leave(program, :ctrl_c)
    expect kept_bytes(7) == copy kept_before_trips
  })
}

test "a camp that can't be saved shows its flood only with the warning" with scenarios {
  in_empty_folder(() => {
    first = launch("7", "\rjw", "Camp here")
    wait(1s)
    set_disk_fault(:full)
    _ = type_until(first, "y", "USUAL FLOOD")
    expect first.terminal_output().cut_text("USUAL FLOOD").0.contains(unsaved)
  })
}

test "whatever fails, a spring that she has seen stands unless she was told" with scenarios {
  in_empty_folder(() => {
    first = launch("7", "\rjw", "Camp here")
    simulate(() => type_blindly(first, "y"))
    first.signal(:kill)
    _ = first.wait_for_exit(1s)

    (before, after) = first.terminal_output().cut_text("USUAL FLOOD")
    screen = screen_of(launch("7", "", "Quibble"))
    if after is not none and not before.contains(unsaved) { expect screen.contains("Summer 2/10") }
  })
}

test "whatever fails as she retires, she has either her game or her new best" with scenarios {
  in_empty_folder(() => {
    var last = game.Game.new(7)
    while not last.is_last_summer() { last.pass_winter(last.coming_flood()) }
    record = Record { seed: 7, progress: Progress { summer_start: last }, best: 20 }
    write_file("games/valley-7.kept", Entry { record, played: Clock.now() }.to_bytes())
    program = launch("7", "w", "Retire now?")
    simulate(() => type_blindly(program, "y"))
    program.signal(:kill)
    _ = program.wait_for_exit(1s)

    contents = kept_bytes(7) else panic("the file is gone")
    entry = Entry.from_bytes(contents, 7) else panic("the file is spoiled")
    expect entry.record.best == if entry.record.progress is none { 30 } else { 20 }
    shown = program.terminal_output()
    if shown.contains("That's your best") and not shown.contains(unsaved) {
      expect entry.record.best == 30
    }
  })
}

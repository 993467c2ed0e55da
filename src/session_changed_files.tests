// A valley's file that's removed, cut short or replaced while the real main has it open.
import server/scenarios { HostProcess, remove_file, set_disk_fault, wait, write_file }
import ./screens { first_trade }
import ./terminals {
  Departure, Stage, damage, in_empty_folder, kept_bytes, launch, launch_to, leave, screen_of,
  the_list, type_blindly, type_until, unsaved,
}

// Makes the first trade and sells the wool. Returns the file from before the camp too.
fn make_the_sale() -> (HostProcess, List<u8>) {
  program = launch("7", "\r{first_trade}", "64 days")
  wait(1s)
  before_camp = kept_bytes(7) else panic("nothing is kept")
  _ = type_until(program, "wy\rg\rs\r", "84 days left  100 coins")
  wait(1s)
  (program, before_camp)
}

test "a file that's removed after her last move is back when she has left" with scenarios {
  in_empty_folder(() => {
    (program, _) = make_the_sale()
    remove_file("games/valley-7.kept")
    leave(program, each(Departure.all))
    _ = launch("7", "", "Summer 2/10 in Cavil  84 days left  100 coins")
  })
}

test "a file that's removed after she retires is back with her best, after q or v" with scenarios {
  in_empty_folder(() => {
    program = launch_to(:retired)
    wait(1s)
    remove_file("games/valley-7.kept")
    program.type_text(each("q", "vqy"))
    expect program.wait_for_exit(1s) == 0
    expect the_list() == ["> Valley 7 no game best 30 coins"]
  })
}

test "whenever and however she leaves, what was removed is back just as it was" with scenarios {
  in_empty_folder(() => {
    (stage, departure) = (each(Stage.all), each(Departure.all))
    program = launch_to(stage)
    if stage is :flooding and departure is :quit { program.type_text("\r") }  // A flood ignores q.
    wait(1s)
    kept = kept_bytes(7) else panic("nothing is kept")
    remove_file("games/valley-7.kept")
    leave(program, departure)
    expect kept_bytes(7) == kept
  })
}

test "the quit box warns of a file that was cut short or replaced after her last move"
    with scenarios {
  in_empty_folder(() => {
    (program, before_camp) = make_the_sale()
    whole = kept_bytes(7) else panic("nothing is kept")
    left = each(before_camp, copy whole[..50])
    write_file("games/valley-7.kept", left)
    asked = type_until(program, "q", "Quit?")
    expect asked.count(unsaved) == 2 and not asked.contains("kept")
    program.type_text("y")
    expect program.wait_for_exit(1s) == 0 and kept_bytes(7) == left
  })
}

test "no older copy is called kept or written over, whether or not she plays on" with scenarios {
  in_empty_folder(() => {
    steps = ["j", "j", "wy\r", "qry"]
    last = each(1..steps.size)
    program = launch("7", "\r", "100 days")
    copies = steps[..last + 1].map(keys => {
      type_blindly(program, keys)
      kept_bytes(7)
    })

    older = copies[each(0..last)] else panic("nothing was kept")
    write_file("games/valley-7.kept", older)
    expect not type_until(program, each("q", "lq"), "Quit?").contains("kept")
    program.type_text("y")
    expect program.wait_for_exit(1s) == 0 and kept_bytes(7) == older
  })
}

test "the quit box is right even if the file is cut while it waits for a slow disk" with scenarios {
  in_empty_folder(() => {
    program = launch_to(:walking)
    wait(1s)
    before = kept_bytes(7)
    set_disk_fault(:slow(3s))
    program.type_text("jq")
    expect scenarios.becomes_true(60s, () => kept_bytes(7) != before)
    damaged = damage(7)
    expect scenarios.becomes_true(60s, () => screen_of(program).contains("Quit?"))
    expect not program.terminal_output().contains("This game is kept") and kept_bytes(7) == damaged
  })
}

// When a print is saved, and what's left if the save is stopped or fails.
import unix { SignalKind }
import server/scenarios {
  main_host, read_file, read_file_bytes, run_command, start_command, write_file,
}
import ./stage {
  Stop, caption, file_names, listed_print, older, pass, screen_lines, small_run, start_on_terminal,
  tiny, with_tool,
}

test "however it's stopped, there's a new print just if it got to the last frame" with scenarios {
  steps = each(0, 2)
  frames_before = each(0..=2 * steps + 1)
  stop = each(Stop.all)
  with_tool(() => {
    write_file("a.png", older)
    process = start_on_terminal("-n {steps} --fps 1 --print a.png")
    pass(500ms + 1s * frames_before)

    // It's there as soon as the frame is, so not even SIGKILL would lose it.
    expected = if frames_before < steps { copy older.bytes } else { listed_print(steps) else [] }
    expect read_file_bytes("a.png") == expected

    stop.send_to(process)
    expect process.wait_for_exit(10ms) == stop.exit_code
    expect read_file_bytes("a.png") == expected
    expect file_names().all(name => name == "a.png" or name == "listed.png")
  })
}

test "a stop that comes before the first frame keeps the older print, or none" with scenarios {
  (steps, pace, has_older) = (each(0..=2), each("", "--fast"), each(false, true))
  (keys, exit_code) = each(("q", 0), ("\x03", 130), (" q", 0), (" ..q", 0), ("\x0cx\x03", 130))
  with_tool(() => {
    if has_older { write_file("a.png", older) }
    process = start_on_terminal("-n {steps} {pace} --print a.png")
    process.type_text(keys)
    expect process.wait_for_exit(1s) == exit_code
    expect screen_lines(process).join("\n").contains("stopped at frame")
    expect file_names().size == if has_older { 1 } else { 0 }
    if has_older { expect read_file("a.png") == older }
  })
}

test "a pause before the last frame puts the save off until it goes on" with scenarios {
  (steps, pace) = each((0, ""), (1, ""), (0, "--fast"), (1, "--fast"), (2, "--fast"))
  keys = each(" ", "..", "q")
  with_tool(() => {
    write_file("a.png", older)
    process = start_on_terminal("-n {steps} {pace} --print a.png")
    process.type_text(" ")
    pass(5s)
    expect read_file("a.png") == older
    if steps > 0 { expect caption(process).contains("[space] play") }

    process.type_text(keys)
    pass(5s)
    expect read_file_bytes("a.png")
      == if keys == "q" { copy older.bytes } else { listed_print(steps) else [] }
    process.type_text("q")
    expect process.wait_for_exit(1s) == 0
  })
}

test "the last frame has its whole rest after a slow save" with scenarios {
  with_tool(() => {
    scenarios.set_disk_fault(:slow(1s))
    process = start_on_terminal("-n 0 --print a.png")
    pass(2600ms)
    expect caption(process).starts_with(">> 0/0")
    expect process.wait_for_exit(1s) == 0
  })
}

const no_room = "a.png: the print couldn't be saved: the disk is full"

test "on a full disk the listing is whole, the older print stays, and it exits with 1"
    with scenarios {
  with_tool(() => {
    write_file("a.png", older)
    main_host().edit_disk(disk => { disk.free_bytes = 20 })
    usual = run_command("-s 5 -n 20 {tiny}")
    result = run_command("-s 5 -n 20 {tiny} --print a.png")
    expect result.exit_code == 1 and result.stdout == usual.stdout
    expect result.stderr.lines().has(no_room)
    expect read_file("a.png") == older and file_names() == ["a.png"]
  })
}

// A simulated terminal doesn't hold the log back, so test/print_files.py checks when the message
// comes.
test "a drawing that loses its print goes on, says so once, and turns 0 into 1" with scenarios {
  (keys, exit_code) = each(("x", 1), ("q", 1), ("\x03", 130))
  with_tool(() => {
    main_host().edit_disk(disk => { disk.free_bytes = 20 })
    process = start_on_terminal("-n 2 --fps 1 --print a.png")
    pass(4500ms)
    expect caption(process).starts_with("<< 1/2")
    process.type_text(keys)
    expect process.wait_for_exit(5s) == exit_code
    expect process.terminal_output().count(no_room) == 1 and file_names().is_empty()
  })
}

test "a kill, a power cut or a failing disk leaves the older print or the new one" with scenarios {
  has_older = each(false, true)
  with_tool(() => {
    if has_older { write_file("a.png", older) }
    scenarios.check_all_or_nothing("-s 5 -n 2 {tiny} --print a.png")
  })
}

test "a signal in the middle of a save ends the run, but only once the print is there"
    with scenarios {
  (signal, exit_code) = each((SignalKind.int, 130), (SignalKind.term, 143), (SignalKind.usr1, 138))
  has_terminal = each(false, true)
  with_tool(() => {
    write_file("a.png", older)
    scenarios.set_disk_fault(:slow(1s))
    process = start_command("{small_run} -n 9 --fast --print a.png", has_terminal: has_terminal)
    pass(500ms)
    expect read_file("a.png") == older and file_names().size == 2

    process.signal(signal)
    expect process.wait_for_exit(3s) == exit_code and file_names() == ["a.png"]
    if has_terminal {
      expect screen_lines(process)
        == ["Seed 5, 12 by 2: stopped at frame 9.", "Forward steps so far: 9."]
    } else {
      expect not process.stdout().contains("backwards") and process.stderr() == ""
    }

    expect read_file_bytes("a.png") == listed_print(9)
  })
}

// A simulated disk can't leave a folder's sync behind, so test/print_slow_disk.py tries the slower
// disks.
test "after a signal, a stalled save is given up in time, and leaves the older print"
    with scenarios {
  (signal, has_terminal) =
    each((SignalKind.term, true), (SignalKind.usr1, true), (SignalKind.int, false))
  with_tool(() => {
    write_file("a.png", older)
    scenarios.set_disk_fault(:slow(1h))
    process = start_command("{tiny} -n 1 --fast --print a.png", has_terminal: has_terminal)
    pass(1m)
    process.signal(signal)
    expect process.wait_for_exit(3100ms) == Int(signal.exit_code())
    expect read_file("a.png") == older and file_names() == ["a.png"]

    said = if has_terminal { process.terminal_output() } else { process.stderr() }
    expect said.contains("a.png: the print couldn't be saved: it's busy")
    if has_terminal { expect said.trim_end().ends_with("Forward steps so far: 1.") }
  })
}

test "two runs that print to one file at once leave a whole print of either's" with scenarios {
  with_tool(() => {
    prints = [listed_print(3), listed_print(4)]
    scenarios.set_disk_fault(:slow(1s))
    runs = [3, 4].map(steps => start_command("{small_run} -n {steps} --print a.png"))
    for process in runs { expect process.wait_for_exit(10s) == 0 }
    expect prints.has(read_file_bytes("a.png")) and file_names() == ["a.png", "listed.png"]
  })
}

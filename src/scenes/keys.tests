// Pausing a drawing, and stopping it by a key or a signal.
import server/scenarios
import ./stage {
  Stop, caption, leave_full_screen, pass, screen_lines, start_on_terminal, with_tool,
}

test "space pauses, a period goes a frame at a time, and space plays on" with scenarios {
  with_tool(() => {
    process = start_on_terminal("-n 2")
    pass(100ms)
    process.type_text(" ")
    pass(5s)
    expect caption(process).starts_with(">> 0/2") and caption(process).contains("[space] play")

    for expected in [">> 1/2", ">> 2/2", "<< 2/2", "<< 1/2"] {
      process.type_text("x.")
      pass(1s)
      expect caption(process).starts_with(expected)
    }

    process.type_text(" ")
    expect process.wait_for_exit(1s) == 0
  })
}

test "stopping early puts the terminal back, and doesn't claim the minimum" with scenarios {
  with_tool(() => {
    for stop in Stop.all {
      process = start_on_terminal("--fps 10")
      pass(950ms)
      stop.send_to(process)
      expect process.wait_for_exit(1s) == stop.exit_code
      expect process.terminal_output().contains(leave_full_screen)
      expect screen_lines(process)
        == ["Seed 5, 12 by 2: stopped at frame 3.", "Forward steps so far: 3."]
    }
  })
}

test "q during the final rest gives the full report" with scenarios {
  with_tool(() => {
    process = start_on_terminal("-n 20")
    pass(3400ms)
    expect caption(process).starts_with("<<  0/20")
    process.type_text("q")
    expect process.wait_for_exit(10ms) == 0
    expect screen_lines(process) == [
      "Seed 5, 12 by 2: 21 frames each way.",
      "Forward steps: 32 (20 to stir, 12 to unstir), the minimum for 8 slots.",
    ]
  })
}

test "however and wherever it's stopped, it claims the minimum just if it got back to frame 0"
    with scenarios {
  (steps, full_report) = each(
    (0, "1 frame each way.\nForward steps: 0 (0 to stir, 0 to unstir), the minimum for 8 slots."),
    (2, "3 frames each way.\nForward steps: 2 (2 to stir, 0 to unstir), the minimum for 8 slots."),
  )

  frames_before = each(0..=2 * steps + 1)
  stop = each(Stop.all)
  is_paused = each(false, true)
  with_tool(() => {
    process = start_on_terminal("-n {steps} --fps 1")
    pass(500ms)
    if is_paused { process.type_text(" {".".repeat(frames_before)}") }
    pass(1s * frames_before)

    frame = min(frames_before, 2 * steps + 1 - frames_before)
    expected = if caption(process).starts_with("<< 0/") {
      Text(full_report)
    } else {
      "stopped at frame {frame}.\nForward steps so far: {min(frames_before, steps)}."
    }

    stop.send_to(process)
    expect process.wait_for_exit(12ms) == stop.exit_code
    expect screen_lines(process).join("\n") == "Seed 5, 12 by 2: {expected}"
  })
}

test "F2 isn't taken for the Q that its sequence ends with" with scenarios {
  with_tool(() => {
    process = start_on_terminal("--fps 10")
    for f2 in ["\x1bOQ", "\x1b[1;2Q"] {
      process.type_text(f2)
      expect process.wait_for_exit(1s) is none
    }

    process.type_text("Q")
    expect process.wait_for_exit(1s) == 0
  })
}

test "a key that only begins like a sequence doesn't swallow a later q" with scenarios {
  with_tool(() => {
    for beginning in ["\x1b", "\x1bO", "\x1b[", "\x1b]", "\x1bP", "\x1b[1;"] {
      process = start_on_terminal("--fps 10")
      process.type_text(" {beginning}")
      pass(2s)
      process.type_text("q")
      expect process.wait_for_exit(10ms) == 0
    }
  })
}

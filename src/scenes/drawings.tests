// What a drawing shows, and when.
import extra/tui
import server/scenarios { start_command }
import /src/helpers { looks }
import ./stage { caption, frame_start, pass, screen_lines, start_on_terminal, with_tool }

test "a terminal shows the same pictures each way, and then the report" with scenarios {
  with_tool(() => {
    process = start_on_terminal("-n 20 --fast")
    expect process.wait_for_exit(100ms) == 0

    // A picture ends where the timeline begins, on the third row.
    var pane = tui.Pane.new(12, 2, 0)
    pictures = process.terminal_output().split_text(frame_start).list()[1..].map(frame => {
      _ = pane.push(frame.cut_text("\x1b[3H").0)
      looks(pane.frame(0))
    })

    expect pictures.size == 42 and pictures == pictures.reversed() and pictures[0] != pictures[20]
    expect screen_lines(process) == [
      "Seed 5, 12 by 2: 21 frames each way.",
      "Forward steps: 32 (20 to stir, 12 to unstir), the minimum for 8 slots.",
    ]
  })
}

test "it keeps to its frame rate, and rests at each end" with scenarios {
  with_tool(() => {
    process = start_on_terminal("-n 9 --fps 10")
    pass(650ms)
    expect caption(process).starts_with(">> 0/9")
    pass(500ms)
    expect caption(process).starts_with(">> 5/9")
    pass(2s)
    expect caption(process).starts_with("<< 6/9")
    expect process.wait_for_exit(2s) == 0
  })
}

test "the bath fills the terminal, and is cropped if the window shrinks" with scenarios {
  with_tool(() => {
    process = start_command("NO_COLOR=1 -s 5 -n 1", has_terminal: true)
    pass(100ms)
    process.type_text(" ")
    pass(100ms)
    whole = screen_lines(process)
    expect whole.size == 24 and whole[22].char_count() == 80

    process.resize(6, 5)
    pass(1s)
    expect screen_lines(process)
      == whole[..3].map(line => Text(line.first_bytes(6).trim_end())) + ["●·····", ">> 0/1"]

    process.resize(1, 1)
    pass(1s)
    process.type_text("q")
    expect process.wait_for_exit(1s) == 0 and process.stdout().contains("80 by 22")
  })
}

test "the screen is drawn afresh at Ctrl-L, or if the window changes and changes back"
    with scenarios {
  with_tool(() => {
    process = start_on_terminal("-n 1")
    pass(100ms)
    process.type_text(" ")
    pass(100ms)
    (before, clears) = (screen_lines(process), process.terminal_output().count("\x1b[2J"))

    process.type_text("\x0c")
    pass(100ms)
    expect process.terminal_output().count("\x1b[2J") == clears + 1

    process.resize(5, 5)
    process.resize(80, 24)
    pass(100ms)
    expect process.terminal_output().count("\x1b[2J") > clears + 1
    expect screen_lines(process) == before

    process.signal(:term)
    expect process.wait_for_exit(1s) == 143
  })
}

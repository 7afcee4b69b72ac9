// What a print has in it, and which files are refused.
import extra/tui
import server/scenarios {
  CommandResult, main_host, read_file, read_file_bytes, run_command, start_command, write_file,
}
import /src/helpers { screen_pixels }
import ./stage {
  expect_listing, file_names, frame_start, listed_print, older, pixels_in, small_run,
  start_on_terminal, with_tool,
}

// What a full-color terminal of 80 by 24 shows of a bath, when it has drawn frame `number`.
fn shown_pixels(arguments: Str, number: Int, columns: Int, rows: Int) -> List<List<tui.Color>> {
  process = start_command("COLORTERM=truecolor --fast {arguments}", has_terminal: true)
  expect process.wait_for_exit(1s) == 0

  var pane = tui.Pane.new(columns, rows, 0)
  for frame in process.terminal_output().split_text(frame_start).list()[1..=number + 1] {
    _ = pane.push(frame.cut_text("\x1b[{rows + 1}H").0)
  }

  screen_pixels(pane.frame(0))
}

test "a print of bare paper is all paper" with scenarios {
  with_tool(() => {
    arguments = "-s 4 -n 0 --columns 3 --rows 2 --recipe - --print a.png"
    expect_listing(run_command(arguments, input: "clear\nrake\n"), "4f434497ffa59179")
    expect pixels_in("a.png") == List.filled(4, List.filled(3, tui.Color.rgb(0xf5, 0xed, 0xd6)))
  })
}

test "with no steps, the print is of frame 0" with scenarios {
  with_tool(() => {
    expect_listing(run_command("-s 1 -n 0 --print a.png"), "9332809489473656")
    expect pixels_in("a.png") == shown_pixels("-s 1 -n 0", 0, 80, 22)
  })
}

test "a print replaces an older one, and leaves no other file" with scenarios {
  with_tool(() => {
    write_file("prints/b.png", older)
    arguments = "-s 5 -n 12 --columns 20 --rows 5"
    expect_listing(run_command("{arguments} --print prints/b.png"), "d270001403396dc2")
    expect pixels_in("prints/b.png") == shown_pixels(arguments, 12, 20, 5)
    expect file_names() == ["prints/b.png"]
  })
}

test "the print is of where the run turns back, even in the middle of a stroke" with scenarios {
  set_time_limit(120s)
  with_tool(() => {
    write_file(
      "r.txt",
      "clear\ndropper at 50,25 size 25 ink dark steps 12\nstylus up at 50,25 size 8 steps 8\n",
    )
    expect_listing(run_command("-s 3 -n 15 --recipe r.txt --print heart.png"), "86f65265278b4b93")
    pixels = pixels_in("heart.png")
    expect pixels == shown_pixels("-s 3 --recipe r.txt", 15, 80, 22)
    for (x, y) in [(0, 0), (79, 0), (0, 43), (79, 43)] {
      expect pixels[y][x] == :rgb(0xf2, 0xec, 0xd0)
    }
  })
}

test "a drawing is the same with a print, which is the listing's on any terminal" with scenarios {
  variables = each("COLORTERM=truecolor", "TERM=xterm-256color", "TERM=xterm", "NO_COLOR=1")
  with_tool(() => {
    arguments = "{variables} {small_run} -n 9 --fast"
    usual = start_command(arguments, has_terminal: true)
    expect usual.wait_for_exit(1s) == 0 and file_names().is_empty()
    printing = start_command("{arguments} --print a.png", has_terminal: true)
    expect printing.wait_for_exit(1s) == 0 and printing.terminal_output() == usual.terminal_output()
    expect read_file_bytes("a.png") == listed_print(9)
  })
}

test "a print has the whole bath, even in a smaller window" with scenarios {
  with_tool(() => {
    process = start_on_terminal("-n 9 --print a.png")
    process.resize(5, 1)
    expect process.wait_for_exit(5s) == 0
    expect read_file_bytes("a.png") == listed_print(9)
  })
}

test "a refused run names the file, and neither shows nor changes anything" with scenarios {
  with_tool(() => {
    files = [
      ("a.png", older),
      ("bad.txt", "rake\nany left\n"),
      ("old.png/note.txt", "a folder\n"),
      ("r.txt", "rake\n"),
    ]
    for (name, text) in files { write_file(name, text) }
    for (arguments, message) in [
      ("--recipe r.txt --print r.txt", "r.txt: a print's name has to end in .png"),
      ("--print A.PNG", "A.PNG: a print's name has to end in .png"),
      ("--recipe missing.txt --print a.PNG", "a.PNG: a print's name has to end in .png"),
      ("--print new.png/", "new.png/: a print's name has to end in .png"),
      ("--print missing/a.png", "missing/a.png: its folder doesn't exist"),
      ("--print r.txt/a.png", "r.txt/a.png: its folder doesn't exist"),
      ("--print old.png", "old.png: it's a folder"),
      ("--recipe bad.txt --print a.png", "bad.txt:2: only a rake, comb or stylus can go left"),
    ] {
      expect run_command("-s 1 {arguments}")
        == CommandResult { exit_code: 2, stderr: "{message}\n" }

      process = start_command("-s 1 {arguments}", has_terminal: true)
      expect process.wait_for_exit(1s) == 2 and process.terminal_output().trim() == message
    }

    expect file_names() == files.map(file => Text(file.0))
    for (name, text) in files { expect read_file(name) == text }
    expect not main_host().edit_disk(disk => disk.is_folder("missing"))
  })
}

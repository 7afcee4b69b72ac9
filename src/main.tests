// These tests run the real main on a simulated machine.
import codec
import sha256
import tasks
import unix { SignalKind }
import extra/tui
import server/scenarios {
  CommandResult, HostProcess, main_host, read_file, read_file_bytes, run_command, start_command,
  write_file,
}
import ./helpers { bath_of, looks, paper_bath, plain_fingerprint, png_pixels, screen_pixels }

const tiny = "--columns 4 --rows 1"
const small_run = "-s 5 --columns 12 --rows 2"

fn with_tool(scene: fn()) { scenarios.run(main, autostart: false, scene) }

// Leaves out the slots, which differ between the two directions.
fn frames_going(direction: Str, output: Str) -> List<Text> {
  output.lines().filter_map(line => {
    (frame, _) = (try line.strip_prefix("{direction} ")).cut_text(" slots")
    Text(frame)
  })
}

test "it lists the frames both ways, and reports the steps" with scenarios {
  with_tool(() => {
    result = run_command("--seed 5 --steps 20 {tiny}")
    expect result.exit_code == 0 and result.stderr == ""

    forwards = frames_going("forwards", result.stdout)
    expect forwards.size == 21 and forwards[20].starts_with("20 ")
    expect frames_going("backwards", result.stdout) == forwards.reversed()
    expect result.stdout.lines()[42..] == [
      "Seed 5, 4 by 1: 21 frames each way.",
      "Forward steps: 32 (20 to stir, 12 to unstir), the minimum for 8 slots.",
    ]
  })
}

test "a run of no steps shows the starting picture once each way" with scenarios {
  with_tool(() => {
    start = plain_fingerprint(bath_of(Pattern.sprinkled(Shape { columns: 4, rows: 1 }, 5))).hex(16)
    expect run_command("-s 5 -n 0 {tiny}").stdout.lines() == [
      "forwards 0 {start} slots 0",
      "backwards 0 {start} slots 0",
      "Seed 5, 4 by 1: 1 frame each way.",
      "Forward steps: 0 (0 to stir, 0 to unstir), the minimum for 8 slots.",
    ]
  })
}

test "the seed in the report repeats the run" with scenarios {
  with_tool(() => {
    first = run_command("-n 3 {tiny}").stdout
    (seed, _) = first.lines()[8].trim_prefix("Seed ").cut(',')
    expect run_command("-n 3 --seed {seed} {tiny}").stdout == first
  })
}

test "a number that's out of range is refused" with scenarios {
  with_tool(() => {
    for arguments in [
      "-n x", "-n -1", "-n 4294967296", "--seed -1", "--columns 0", "--rows 1001", "--fps 0",
    ] {
      result = run_command(arguments)
      expect result.exit_code == 2 and result.stdout == "" and result.stderr != ""
    }
  })
}

test "--help mentions recipes and prints, and says that --fps is a limit" with scenarios {
  phrase = each("--recipe FILE", "--print FILE", "the limit on frames per second")
  with_tool(() => { expect run_command("--help").stdout.contains(phrase) })
}

// Each has the arguments, the recipe, and the start of the SHA-256 of the owner's listing.
const recipe_listings: List<(Text, Text, Text)> = [
  ("-s 5 -n 45 --columns 20 --rows 5 --recipe r.txt", "any\n", "3272d62b5e729271"),
  (
    "-s 2 --recipe r.txt",
    "# A quick nonpareil\r\nrake right at 50,50 size 10 steps 8\r\n\r\n  rake\tsteps 8 size 10 at 50,75 left  # and back\r\ncomb down size 7 steps 4",
    "85d8dad05a98f428",
  ),
  (
    "-s 3 --recipe r.txt",
    "# A heart\nclear\ndropper at 50,25 size 25 ink dark steps 12\nstylus up at 50,25 size 8 steps 8\n",
    "3192a57c35f9c78a",
  ),
  (
    "-s 4 -n 12 --columns 40 --rows 10 --recipe r.txt",
    "whirl steps 3\neddies size 50 at 0,0 steps 2\n",
    "7e72025f5669d268",
  ),
  ("-s 6 -n 6 --recipe -", "any steps 1\ncomb left size 3\nrake steps 10000\n", "63b8ebe0039afa67"),
]

test "a recipe gives the listing that the owner expects" with scenarios {
  (arguments, text, digest) = recipe_listings[each(0..recipe_listings.size)]
  with_tool(() => {
    is_piped = arguments.ends_with("-")
    if not is_piped { write_file("r.txt", text) }
    expect_listing(run_command(arguments, input: if is_piped { text } else { "" }), digest)
  })
}

test "a recipe of plain any lines gives the seed's own marbling" with scenarios {
  with_tool(() => {
    usual = run_command("-s 9 -n 120 {tiny}")
    expect run_command("-s 9 {tiny} --recipe -", input: "any\nany\nany\n") == usual
    expect run_command("-s 9 -n 120 {tiny} --recipe -", input: "any\nany\n") == usual
  })
}

test "a refusal names the file, and leaves the terminal alone" with scenarios {
  with_tool(() => {
    write_file(
      "r.txt",
      "# Only the first stroke would be played\nrake left\n\ncomb ink warm\nwhirl size 51\n",
    )
    write_file("empty.txt", "clear\n# no strokes\n")
    write_file("large.txt", "any #".pad_end(1_000_001))
    write_file("odd one.txt", "\x1b[2J")
    for (name, message) in [
      ("r.txt", "r.txt:4: only a dropper takes ink"),
      ("empty.txt", "empty.txt: the recipe has no strokes"),
      ("missing.txt", "missing.txt: no such file or folder"),
      ("large.txt", "large.txt: the recipe is over 1,000,000 bytes"),
      ("odd one.txt", `odd one.txt:1: "\x1b[2J" isn't a tool`),
    ] {
      arguments = "-s 1 -n 1 --recipe '{name}'"
      expect run_command(arguments) == CommandResult { exit_code: 2, stderr: "{message}\n" }

      process = start_command(arguments, has_terminal: true)
      expect process.wait_for_exit(1s) == 2 and process.terminal_output().trim() == message
    }

    expect run_command("--recipe -", input: "any\nwhirl up")
      == CommandResult { exit_code: 2, stderr: "-:2: only a rake, comb or stylus can go up\n" }
  })
}

test "a CR with no LF after it makes its line bad, even in a comment" with scenarios {
  (options, text, place) = each(
    ("r.txt", "rake # x\rcomb\r", "r.txt:1:"),
    ("r.txt --print a.png", "rake steps 2\n# mine\rcomb steps 2\nwhirl steps 1\n", "r.txt:2:"),
    ("-", "rake steps 1\r\n\r\ncomb steps 1 # last\r", "-:3:"),
    ("r.txt", "# a\rb\nwhirl size 51\n", "r.txt:1:"),
    ("r.txt", "rake\nwhirl size 51\n# a\rb\n", "r.txt:2:"),
  )

  with_tool(() => {
    write_file("a.png", older)
    write_file("r.txt", text)
    result = run_command("-s 1 --recipe {options}", input: text)
    expect result.exit_code == 2 and result.stdout == "" and result.stderr.starts_with(place)
    expect read_file("a.png") == older
  })
}

test "CR LF may end a comment" with scenarios {
  with_tool(() => {
    write_file("r.txt", "# mine\r\nrake steps 2 # x\r\ncomb steps 1 #\r\n")
    result = run_command("-s 5 --columns 20 --rows 5 --recipe r.txt --print a.png")
    expect_listing(result, "84f564bbe9563b09")
    pixels = pixels_in("a.png")
    expect pixels.size == 10 and pixels[0].size == 20
  })
}

test "a recipe that says clear starts from bare paper, which fills the window" {
  options = Options {
    steps: none,
    recipe: none,
    print: none,
    seed: none,
    columns: none,
    rows: none,
    fast: true,
    list: true,
  }

  var reel = new_reel(options, notation.parse("clear\nrake"), each(1, 2, 4, 5), (120, 40))
  _ = reel.next()
  expect reel.working() == paper_bath(Shape { columns: 120, rows: 38 })
}

const frame_start = "\x1b[?2026h"
const leave_full_screen = "\x1b[?1049l"

fn start_on_terminal(arguments: Str) -> HostProcess {
  start_command("{small_run} {arguments}", has_terminal: true)
}

fn screen_lines(process: HostProcess) -> List<Text> {
  var pane = tui.Pane.new(80, 24, 0)
  _ = pane.push(process.terminal_output().bytes)
  pane.frame(0).text().trim_end().lines().map(line => Text(line))
}

fn caption(process: HostProcess) -> Text { screen_lines(process).last() else "" }

// The ways to stop a drawing.
table Stop | exit_code: Int {
  q        | 0
  ctrl_c   | 130
  sigterm  | 143
}

fn Stop.send_to(self, process: HostProcess) {
  match self {
    :q => process.type_text("q")
    :ctrl_c => process.type_text("\x03")
    :sigterm => process.signal(:term)
  }
}

fn pass(time: Duration) { _ = tasks.sleep(time) }

test "a terminal shows the same pictures each way, and then the report" with scenarios {
  with_tool(() => {
    process = start_on_terminal("-n 20 --fast")
    expect process.wait_for_exit(100ms) == 0

    // A picture ends where the timeline begins, on the third row.
    var pane = tui.Pane.new(12, 2, 0)
    pictures = process.terminal_output().split_text(frame_start).list()[1..].map(frame => {
      _ = pane.push(frame.cut_text("\x1b[3H").0)
      looks(pane.frame(0))
    })

    expect pictures.size == 42 and pictures == pictures.reversed() and pictures[0] != pictures[20]
    expect screen_lines(process) == [
      "Seed 5, 12 by 2: 21 frames each way.",
      "Forward steps: 32 (20 to stir, 12 to unstir), the minimum for 8 slots.",
    ]
  })
}

test "it keeps to its frame rate, and rests at each end" with scenarios {
  with_tool(() => {
    process = start_on_terminal("-n 9 --fps 10")
    pass(650ms)
    expect caption(process).starts_with(">> 0/9")
    pass(500ms)
    expect caption(process).starts_with(">> 5/9")
    pass(2s)
    expect caption(process).starts_with("<< 6/9")
    expect process.wait_for_exit(2s) == 0
  })
}

test "space pauses, a period goes a frame at a time, and space plays on" with scenarios {
  with_tool(() => {
    process = start_on_terminal("-n 2")
    pass(100ms)
    process.type_text(" ")
    pass(5s)
    expect caption(process).starts_with(">> 0/2") and caption(process).contains("[space] play")

    for expected in [">> 1/2", ">> 2/2", "<< 2/2", "<< 1/2"] {
      process.type_text("x.")
      pass(1s)
      expect caption(process).starts_with(expected)
    }

    process.type_text(" ")
    expect process.wait_for_exit(1s) == 0
  })
}

test "stopping early puts the terminal back, and doesn't claim the minimum" with scenarios {
  with_tool(() => {
    for stop in Stop.all {
      process = start_on_terminal("--fps 10")
      pass(950ms)
      stop.send_to(process)
      expect process.wait_for_exit(1s) == stop.exit_code
      expect process.terminal_output().contains(leave_full_screen)
      expect screen_lines(process)
        == ["Seed 5, 12 by 2: stopped at frame 3.", "Forward steps so far: 3."]
    }
  })
}

test "q during the final rest gives the full report" with scenarios {
  with_tool(() => {
    process = start_on_terminal("-n 20")
    pass(3400ms)
    expect caption(process).starts_with("<<  0/20")
    process.type_text("q")
    expect process.wait_for_exit(10ms) == 0
    expect screen_lines(process) == [
      "Seed 5, 12 by 2: 21 frames each way.",
      "Forward steps: 32 (20 to stir, 12 to unstir), the minimum for 8 slots.",
    ]
  })
}

test "however and wherever it's stopped, it claims the minimum just if it got back to frame 0"
    with scenarios {
  (steps, full_report) = each(
    (0, "1 frame each way.\nForward steps: 0 (0 to stir, 0 to unstir), the minimum for 8 slots."),
    (2, "3 frames each way.\nForward steps: 2 (2 to stir, 0 to unstir), the minimum for 8 slots."),
  )

  frames_before = each(0..=2 * steps + 1)
  stop = each(Stop.all)
  is_paused = each(false, true)
  with_tool(() => {
    process = start_on_terminal("-n {steps} --fps 1")
    pass(500ms)
    if is_paused { process.type_text(" {".".repeat(frames_before)}") }
    pass(1s * frames_before)

    frame = min(frames_before, 2 * steps + 1 - frames_before)
    expected = if caption(process).starts_with("<< 0/") {
      Text(full_report)
    } else {
      "stopped at frame {frame}.\nForward steps so far: {min(frames_before, steps)}."
    }

    stop.send_to(process)
    expect process.wait_for_exit(12ms) == stop.exit_code
    expect screen_lines(process).join("\n") == "Seed 5, 12 by 2: {expected}"
  })
}

test "F2 isn't taken for the Q that its sequence ends with" with scenarios {
  with_tool(() => {
    process = start_on_terminal("--fps 10")
    for f2 in ["\x1bOQ", "\x1b[1;2Q"] {
      process.type_text(f2)
      expect process.wait_for_exit(1s) is none
    }

    process.type_text("Q")
    expect process.wait_for_exit(1s) == 0
  })
}

test "a key that only begins like a sequence doesn't swallow a later q" with scenarios {
  with_tool(() => {
    for beginning in ["\x1b", "\x1bO", "\x1b[", "\x1b]", "\x1bP", "\x1b[1;"] {
      process = start_on_terminal("--fps 10")
      process.type_text(" {beginning}")
      pass(2s)
      process.type_text("q")
      expect process.wait_for_exit(10ms) == 0
    }
  })
}

test "the bath fills the terminal, and is cropped if the window shrinks" with scenarios {
  with_tool(() => {
    process = start_command("NO_COLOR=1 -s 5 -n 1", has_terminal: true)
    pass(100ms)
    process.type_text(" ")
    pass(100ms)
    whole = screen_lines(process)
    expect whole.size == 24 and whole[22].char_count() == 80

    process.resize(6, 5)
    pass(1s)
    expect screen_lines(process)
      == whole[..3].map(line => Text(line.first_bytes(6).trim_end())) + ["●·····", ">> 0/1"]

    process.resize(1, 1)
    pass(1s)
    process.type_text("q")
    expect process.wait_for_exit(1s) == 0 and process.stdout().contains("80 by 22")
  })
}

test "the screen is drawn afresh at Ctrl-L, or if the window changes and changes back"
    with scenarios {
  with_tool(() => {
    process = start_on_terminal("-n 1")
    pass(100ms)
    process.type_text(" ")
    pass(100ms)
    (before, clears) = (screen_lines(process), process.terminal_output().count("\x1b[2J"))

    process.type_text("\x0c")
    pass(100ms)
    expect process.terminal_output().count("\x1b[2J") == clears + 1

    process.resize(5, 5)
    process.resize(80, 24)
    pass(100ms)
    expect process.terminal_output().count("\x1b[2J") > clears + 1
    expect screen_lines(process) == before

    process.signal(:term)
    expect process.wait_for_exit(1s) == 143
  })
}

test "--list, or a dumb terminal, gets the listing" with scenarios {
  with_tool(() => {
    for arguments in ["--list", "TERM=dumb"] {
      output = run_command("{arguments} -n 0 {tiny}", has_terminal: true).stdout
      expect output.starts_with("forwards 0 ") and not output.contains("\x1b")
    }
  })
}

const older = "an older print\n"

fn file_names() -> List<Text> { main_host().edit_disk(disk => disk.files.keys().sorted()) }

fn pixels_in(name: Str) -> List<List<tui.Color>> {
  png_pixels(read_file_bytes(name) else panic("there's no {name}"))
}

fn expect_listing(result: CommandResult, digest: Str) {
  expect result.exit_code == 0 and result.stderr == ""
  expect codec.hex(sha256.sha256(result.stdout)).first_bytes(16) == digest
}

// What a full-color terminal of 80 by 24 shows of a bath, when it has drawn frame `number`.
fn shown_pixels(arguments: Str, number: Int, columns: Int, rows: Int) -> List<List<tui.Color>> {
  process = start_command("COLORTERM=truecolor --fast {arguments}", has_terminal: true)
  expect process.wait_for_exit(1s) == 0

  var pane = tui.Pane.new(columns, rows, 0)
  for frame in process.terminal_output().split_text(frame_start).list()[1..=number + 1] {
    _ = pane.push(frame.cut_text("\x1b[{rows + 1}H").0)
  }

  screen_pixels(pane.frame(0))
}

test "a print of bare paper is all paper" with scenarios {
  with_tool(() => {
    arguments = "-s 4 -n 0 --columns 3 --rows 2 --recipe - --print a.png"
    expect_listing(run_command(arguments, input: "clear\nrake\n"), "4f434497ffa59179")
    expect pixels_in("a.png") == List.filled(4, List.filled(3, tui.Color.rgb(0xf5, 0xed, 0xd6)))
  })
}

test "with no steps, the print is of frame 0" with scenarios {
  with_tool(() => {
    expect_listing(run_command("-s 1 -n 0 --print a.png"), "9332809489473656")
    expect pixels_in("a.png") == shown_pixels("-s 1 -n 0", 0, 80, 22)
  })
}

test "a print replaces an older one, and leaves no other file" with scenarios {
  with_tool(() => {
    write_file("prints/b.png", older)
    arguments = "-s 5 -n 12 --columns 20 --rows 5"
    expect_listing(run_command("{arguments} --print prints/b.png"), "d270001403396dc2")
    expect pixels_in("prints/b.png") == shown_pixels(arguments, 12, 20, 5)
    expect file_names() == ["prints/b.png"]
  })
}

test "the print is of where the run turns back, even in the middle of a stroke" with scenarios {
  set_time_limit(120s)
  with_tool(() => {
    write_file(
      "r.txt",
      "clear\ndropper at 50,25 size 25 ink dark steps 12\nstylus up at 50,25 size 8 steps 8\n",
    )
    expect_listing(run_command("-s 3 -n 15 --recipe r.txt --print heart.png"), "86f65265278b4b93")
    pixels = pixels_in("heart.png")
    expect pixels == shown_pixels("-s 3 --recipe r.txt", 15, 80, 22)
    for (x, y) in [(0, 0), (79, 0), (0, 43), (79, 43)] {
      expect pixels[y][x] == :rgb(0xf2, 0xec, 0xd0)
    }
  })
}

test "a refused run names the file, and neither shows nor changes anything" with scenarios {
  with_tool(() => {
    files = [
      ("a.png", older),
      ("bad.txt", "rake\nany left\n"),
      ("old.png/note.txt", "a folder\n"),
      ("r.txt", "rake\n"),
    ]
    for (name, text) in files { write_file(name, text) }
    for (arguments, message) in [
      ("--recipe r.txt --print r.txt", "r.txt: a print's name has to end in .png"),
      ("--print A.PNG", "A.PNG: a print's name has to end in .png"),
      ("--print new.png/", "new.png/: a print's name has to end in .png"),
      ("--print missing/a.png", "missing/a.png: its folder doesn't exist"),
      ("--print r.txt/a.png", "r.txt/a.png: its folder doesn't exist"),
      ("--print old.png", "old.png: it's a folder"),
      ("--recipe bad.txt --print a.png", "bad.txt:2: only a rake, comb or stylus can go left"),
    ] {
      expect run_command("-s 1 {arguments}")
        == CommandResult { exit_code: 2, stderr: "{message}\n" }

      process = start_command("-s 1 {arguments}", has_terminal: true)
      expect process.wait_for_exit(1s) == 2 and process.terminal_output().trim() == message
    }

    expect file_names() == files.map(file => Text(file.0))
    for (name, text) in files { expect read_file(name) == text }
    expect not main_host().edit_disk(disk => disk.is_folder("missing"))
  })
}

const no_room = "a.png: the print couldn't be saved: the disk is full"

test "on a full disk the listing is whole, the older print stays, and it exits with 1"
    with scenarios {
  with_tool(() => {
    write_file("a.png", older)
    main_host().edit_disk(disk => { disk.free_bytes = 20 })
    usual = run_command("-s 5 -n 20 {tiny}")
    result = run_command("-s 5 -n 20 {tiny} --print a.png")
    expect result.exit_code == 1 and result.stdout == usual.stdout
    expect result.stderr.lines().has(no_room)
    expect read_file("a.png") == older and file_names() == ["a.png"]
  })
}

test "a kill, a power cut or a failing disk leaves the older print or the new one" with scenarios {
  has_older = each(false, true)
  with_tool(() => {
    if has_older { write_file("a.png", older) }
    scenarios.check_all_or_nothing("-s 5 -n 2 {tiny} --print a.png")
  })
}

// The file that a listing gives for `small_run`.
fn listed_print(steps: Int) -> List<u8>? {
  expect run_command("{small_run} -n {steps} --print listed.png").exit_code == 0
  read_file_bytes("listed.png")
}

test "a drawing is the same with a print, which is the listing's on any terminal" with scenarios {
  variables = each("COLORTERM=truecolor", "TERM=xterm-256color", "TERM=xterm", "NO_COLOR=1")
  with_tool(() => {
    arguments = "{variables} {small_run} -n 9 --fast"
    usual = start_command(arguments, has_terminal: true)
    expect usual.wait_for_exit(1s) == 0 and file_names().is_empty()
    printing = start_command("{arguments} --print a.png", has_terminal: true)
    expect printing.wait_for_exit(1s) == 0 and printing.terminal_output() == usual.terminal_output()
    expect read_file_bytes("a.png") == listed_print(9)
  })
}

test "a print has the whole bath, even in a smaller window" with scenarios {
  with_tool(() => {
    process = start_on_terminal("-n 9 --print a.png")
    process.resize(5, 1)
    expect process.wait_for_exit(5s) == 0
    expect read_file_bytes("a.png") == listed_print(9)
  })
}

test "however it's stopped, there's a new print just if it got to the last frame" with scenarios {
  steps = each(0, 2)
  frames_before = each(0..=2 * steps + 1)
  stop = each(Stop.all)
  with_tool(() => {
    write_file("a.png", older)
    process = start_on_terminal("-n {steps} --fps 1 --print a.png")
    pass(500ms + 1s * frames_before)

    // It's there as soon as the frame is, so not even SIGKILL would lose it.
    expected = if frames_before < steps { copy older.bytes } else { listed_print(steps) else [] }
    expect read_file_bytes("a.png") == expected

    stop.send_to(process)
    expect process.wait_for_exit(10ms) == stop.exit_code
    expect read_file_bytes("a.png") == expected
    expect file_names().all(name => name == "a.png" or name == "listed.png")
  })
}

test "a stop that comes before the first frame keeps the older print, or none" with scenarios {
  (steps, pace, has_older) = (each(0..=2), each("", "--fast"), each(false, true))
  (keys, exit_code) = each(("q", 0), ("\x03", 130), (" q", 0), (" ..q", 0), ("\x0cx\x03", 130))
  with_tool(() => {
    if has_older { write_file("a.png", older) }
    process = start_on_terminal("-n {steps} {pace} --print a.png")
    process.type_text(keys)
    expect process.wait_for_exit(1s) == exit_code
    expect screen_lines(process).join("\n").contains("stopped at frame")
    expect file_names().size == if has_older { 1 } else { 0 }
    if has_older { expect read_file("a.png") == older }
  })
}

test "a pause before the last frame puts the save off until it goes on" with scenarios {
  (steps, pace) = each((0, ""), (1, ""), (0, "--fast"), (1, "--fast"), (2, "--fast"))
  keys = each(" ", "..", "q")
  with_tool(() => {
    write_file("a.png", older)
    process = start_on_terminal("-n {steps} {pace} --print a.png")
    process.type_text(" ")
    pass(5s)
    expect read_file("a.png") == older
    if steps > 0 { expect caption(process).contains("[space] play") }

    process.type_text(keys)
    pass(5s)
    expect read_file_bytes("a.png")
      == if keys == "q" { copy older.bytes } else { listed_print(steps) else [] }
    process.type_text("q")
    expect process.wait_for_exit(1s) == 0
  })
}

// A simulated terminal doesn't hold the log back, so test/prints.py checks when the message comes.
test "a drawing that loses its print goes on, says so once, and turns 0 into 1" with scenarios {
  (keys, exit_code) = each(("x", 1), ("q", 1), ("\x03", 130))
  with_tool(() => {
    main_host().edit_disk(disk => { disk.free_bytes = 20 })
    process = start_on_terminal("-n 2 --fps 1 --print a.png")
    pass(4500ms)
    expect caption(process).starts_with("<< 1/2")
    process.type_text(keys)
    expect process.wait_for_exit(5s) == exit_code
    expect process.terminal_output().count(no_room) == 1 and file_names().is_empty()
  })
}

test "the last frame has its whole rest after a slow save" with scenarios {
  with_tool(() => {
    scenarios.set_disk_fault(:slow(1s))
    process = start_on_terminal("-n 0 --print a.png")
    pass(2600ms)
    expect caption(process).starts_with(">> 0/0")
    expect process.wait_for_exit(1s) == 0
  })
}

test "a signal in the middle of a save ends the run, but only once the print is there"
    with scenarios {
  (signal, exit_code) = each((SignalKind.int, 130), (SignalKind.term, 143), (SignalKind.usr1, 138))
  has_terminal = each(false, true)
  with_tool(() => {
    write_file("a.png", older)
    scenarios.set_disk_fault(:slow(1s))
    process = start_command("{small_run} -n 9 --fast --print a.png", has_terminal: has_terminal)
    pass(500ms)
    expect read_file("a.png") == older and file_names().size == 2

    process.signal(signal)
    expect process.wait_for_exit(3s) == exit_code and file_names() == ["a.png"]
    if has_terminal {
      expect screen_lines(process)
        == ["Seed 5, 12 by 2: stopped at frame 9.", "Forward steps so far: 9."]
    } else {
      expect not process.stdout().contains("backwards") and process.stderr() == ""
    }

    expect read_file_bytes("a.png") == listed_print(9)
  })
}

// A simulated disk can't leave a folder's sync behind, so test/slow_disk.py tries the slower disks.
test "after a signal, a stalled save is given up in time, and leaves the older print"
    with scenarios {
  (signal, has_terminal) =
    each((SignalKind.term, true), (SignalKind.usr1, true), (SignalKind.int, false))
  with_tool(() => {
    write_file("a.png", older)
    scenarios.set_disk_fault(:slow(1h))
    process = start_command("{tiny} -n 1 --fast --print a.png", has_terminal: has_terminal)
    pass(1m)
    process.signal(signal)
    expect process.wait_for_exit(3100ms) == Int(signal.exit_code())
    expect read_file("a.png") == older and file_names() == ["a.png"]

    said = if has_terminal { process.terminal_output() } else { process.stderr() }
    expect said.contains("a.png: the print couldn't be saved: it's busy")
    if has_terminal { expect said.trim_end().ends_with("Forward steps so far: 1.") }
  })
}

test "two runs that print to one file at once leave a whole print of either's" with scenarios {
  with_tool(() => {
    prints = [listed_print(3), listed_print(4)]
    scenarios.set_disk_fault(:slow(1s))
    runs = [3, 4].map(steps => start_command("{small_run} -n {steps} --print a.png"))
    for process in runs { expect process.wait_for_exit(10s) == 0 }
    expect prints.has(read_file_bytes("a.png")) and file_names() == ["a.png", "listed.png"]
  })
}

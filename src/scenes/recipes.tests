// Recipes that are played, and those that are refused.
import server/scenarios { CommandResult, read_file, run_command, start_command, write_file }
import ./stage { expect_listing, older, pixels_in, tiny, with_tool }

// Each has the arguments, the recipe, and the start of the SHA-256 of the owner's listing.
const recipe_listings: List<(Text, Text, Text)> = [
  ("-s 5 -n 45 --columns 20 --rows 5 --recipe r.txt", "any\n", "3272d62b5e729271"),
  (
    "-s 2 --recipe r.txt",
    "# A quick nonpareil\r\nrake right at 50,50 size 10 steps 8\r\n\r\n  rake\tsteps 8 size 10 at 50,75 left  # and back\r\ncomb down size 7 steps 4",
    "85d8dad05a98f428",
  ),
  (
    "-s 3 --recipe r.txt",
    "# A heart\nclear\ndropper at 50,25 size 25 ink dark steps 12\nstylus up at 50,25 size 8 steps 8\n",
    "3192a57c35f9c78a",
  ),
  (
    "-s 4 -n 12 --columns 40 --rows 10 --recipe r.txt",
    "whirl steps 3\neddies size 50 at 0,0 steps 2\n",
    "7e72025f5669d268",
  ),
  ("-s 6 -n 6 --recipe -", "any steps 1\ncomb left size 3\nrake steps 10000\n", "63b8ebe0039afa67"),
  (
    "-s 8 --columns 1000 --rows 1 --recipe r.txt",
    "\u{feff}whirl clockwise at 099,00 size 050 steps 03\neddies counterclockwise size 3 steps 2\n",
    "4e203a0af3fc1dec",
  ),
  (
    "-s 2 --columns 20 --rows 5 --recipe -",
    "rake steps 2 # one page\x0c# the next\ncomb steps 1 # a\u{2028}note\n",
    "d212d217efc8569f",
  ),
]

test "a recipe gives the listing that the owner expects" with scenarios {
  (arguments, text, digest) = recipe_listings[each(0..recipe_listings.size)]
  with_tool(() => {
    is_piped = arguments.ends_with("-")
    if not is_piped { write_file("r.txt", text) }
    expect_listing(run_command(arguments, input: if is_piped { text } else { "" }), digest)
  })
}

test "a recipe of plain any lines gives the seed's own marbling" with scenarios {
  with_tool(() => {
    usual = run_command("-s 9 -n 120 {tiny}")
    expect run_command("-s 9 {tiny} --recipe -", input: "any\nany\nany\n") == usual
    expect run_command("-s 9 -n 120 {tiny} --recipe -", input: "any\nany\n") == usual
  })
}

test "a refusal names the file, and leaves the terminal alone" with scenarios {
  with_tool(() => {
    write_file(
      "r.txt",
      "# Only the first stroke would be played\nrake left\n\ncomb ink warm\nwhirl size 51\n",
    )
    write_file("empty.txt", "clear\n# no strokes\n")
    write_file("large.txt", "any #".pad_end(1_000_001))
    write_file("hidden.txt", "rake steps 2\ncomb # fine teeth\u{2028}whirl steps 1\n")
    write_file("late.txt", "rake steps 1\n\nclear\ncomb\n")
    write_file("odd one.txt", "\x1b[2J")
    for (name, message) in [
      ("r.txt", "r.txt:4: only a dropper takes ink"),
      ("empty.txt", "empty.txt: the recipe has no strokes"),
      ("missing.txt", "missing.txt: no such file or folder"),
      ("large.txt", "large.txt: the recipe is over 1,000,000 bytes"),
      ("hidden.txt", `hidden.txt:2: only an LF ends a comment, so "whirl" would be lost`),
      ("late.txt", "late.txt:3: clear has to come before any stroke"),
      ("odd one.txt", `odd one.txt:1: "\x1b[2J" isn't a tool`),
    ] {
      arguments = "-s 1 -n 1 --recipe '{name}'"
      expect run_command(arguments) == CommandResult { exit_code: 2, stderr: "{message}\n" }

      process = start_command(arguments, has_terminal: true)
      expect process.wait_for_exit(1s) == 2 and process.terminal_output().trim() == message
    }

    expect run_command("--recipe -", input: "any\nwhirl up")
      == CommandResult { exit_code: 2, stderr: "-:2: only a rake, comb or stylus can go up\n" }
  })
}

test "a CR with no LF after it makes its line bad, even in a comment" with scenarios {
  (options, text, place) = each(
    ("r.txt", "rake # x\rcomb\r", "r.txt:1:"),
    ("r.txt --print a.png", "rake steps 2\n# mine\rcomb steps 2\nwhirl steps 1\n", "r.txt:2:"),
    ("-", "rake steps 1\r\n\r\ncomb steps 1 # last\r", "-:3:"),
    ("r.txt", "# a\rb\nwhirl size 51\n", "r.txt:1:"),
    ("r.txt", "rake\nwhirl size 51\n# a\rb\n", "r.txt:2:"),
  )

  with_tool(() => {
    write_file("a.png", older)
    write_file("r.txt", text)
    result = run_command("-s 1 --recipe {options}", input: text)
    expect result.exit_code == 2 and result.stdout == "" and result.stderr.starts_with(place)
    expect read_file("a.png") == older
  })
}

test "CR LF may end a comment" with scenarios {
  with_tool(() => {
    write_file("r.txt", "# mine\r\nrake steps 2 # x\r\ncomb steps 1 #\r\n")
    result = run_command("-s 5 --columns 20 --rows 5 --recipe r.txt --print a.png")
    expect_listing(result, "84f564bbe9563b09")
    pixels = pixels_in("a.png")
    expect pixels.size == 10 and pixels[0].size == 20
  })
}

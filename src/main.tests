// Tests of the options. The other tests that run the real main are in scenes/.
import server/scenarios { run_command }
import ./helpers { paper_bath }
import ./scenes/stage { with_tool }

test "a number that's out of range is refused" with scenarios {
  with_tool(() => {
    for arguments in [
      "-n x", "-n -1", "-n 4294967296", "--seed -1", "--columns 0", "--rows 1001", "--fps 0",
    ] {
      result = run_command(arguments)
      expect result.exit_code == 2 and result.stdout == "" and result.stderr != ""
    }
  })
}

test "the refusal says what's out of range" with scenarios {
  (arguments, phrase) = each(("-n 4294967296", "4294967295"), ("-n 0 --columns 1001", "columns"))
  with_tool(() => {
    result = run_command("-s 1 {arguments}")
    expect result.exit_code == 2 and result.stdout == "" and result.stderr.contains(phrase)
  })
}

test "--help mentions recipes and prints, and says that --fps is a limit" with scenarios {
  phrase = each("--recipe FILE", "--print FILE", "the limit on frames per second")
  with_tool(() => { expect run_command("--help").stdout.contains(phrase) })
}

test "a recipe that says clear starts from bare paper, which fills the window" {
  options = Options {
    steps: none,
    recipe: none,
    print: none,
    seed: none,
    columns: none,
    rows: none,
    fast: true,
    list: true,
  }

  var reel = new_reel(options, notation.parse("clear\nrake"), each(1, 2, 4, 5), (120, 40))
  _ = reel.next()
  expect reel.working() == paper_bath(Shape { columns: 120, rows: 38 })
}

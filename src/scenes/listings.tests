// What a listing says, and when a run is listed.
import server/scenarios { run_command }
import /src/bath { Shape }
import /src/helpers { bath_of, plain_fingerprint }
import /src/pattern { Pattern }
import ./stage { expect_listing, tiny, with_tool }

// Leaves out the slots, which differ between the two directions.
fn frames_going(direction: Str, output: Str) -> List<Text> {
  output.lines().filter_map(line => {
    (frame, _) = (try line.strip_prefix("{direction} ")).cut_text(" slots")
    Text(frame)
  })
}

test "it lists the frames both ways, and reports the steps" with scenarios {
  with_tool(() => {
    result = run_command("--seed 5 --steps 20 {tiny}")
    expect result.exit_code == 0 and result.stderr == ""

    forwards = frames_going("forwards", result.stdout)
    expect forwards.size == 21 and forwards[20].starts_with("20 ")
    expect frames_going("backwards", result.stdout) == forwards.reversed()
    expect result.stdout.lines()[42..] == [
      "Seed 5, 4 by 1: 21 frames each way.",
      "Forward steps: 32 (20 to stir, 12 to unstir), the minimum for 8 slots.",
    ]
  })
}

test "a run of no steps shows the starting picture once each way" with scenarios {
  with_tool(() => {
    start = plain_fingerprint(bath_of(Pattern.sprinkled(Shape { columns: 4, rows: 1 }, 5))).hex(16)
    expect run_command("-s 5 -n 0 {tiny}").stdout.lines() == [
      "forwards 0 {start} slots 0",
      "backwards 0 {start} slots 0",
      "Seed 5, 4 by 1: 1 frame each way.",
      "Forward steps: 0 (0 to stir, 0 to unstir), the minimum for 8 slots.",
    ]
  })
}

test "the largest seed stirs the smallest bath" with scenarios {
  with_tool(() => {
    arguments = "-s 18446744073709551615 -n 10 --columns 1 --rows 1"
    expect_listing(run_command(arguments), "234eea25b1ac4f7d")
  })
}

test "the seed in the report repeats the run" with scenarios {
  with_tool(() => {
    first = run_command("-n 3 {tiny}").stdout
    (seed, _) = first.lines()[8].trim_prefix("Seed ").cut(',')
    expect run_command("-n 3 --seed {seed} {tiny}").stdout == first
  })
}

test "--list, or a dumb terminal, gets the listing" with scenarios {
  with_tool(() => {
    for arguments in ["--list", "TERM=dumb"] {
      output = run_command("{arguments} -n 0 {tiny}", has_terminal: true).stdout
      expect output.starts_with("forwards 0 ") and not output.contains("\x1b")
    }
  })
}

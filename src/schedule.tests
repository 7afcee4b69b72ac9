data Outcome { forwards: List<Int> = [], backwards: List<Int> = [], steps_taken: Int = 0 }

// Makes the moves on a machine whose pictures are just frame numbers.
fn follow(steps: Steps) -> Outcome {
  var schedule = Schedule.new(steps), outcome = Outcome {}
  var slots = [0, -1, -1, -1, -1, -1, -1, -1], working = 0
  while schedule.next() is some(move) {
    match move {
      :step => (working, outcome.steps_taken) = (working + 1, outcome.steps_taken + 1)
      :save(slot) => slots[slot] = working
      :restore(slot) => working = slots[slot]
      :show(:forwards) => outcome.forwards.push(working)
      :show(:backwards) => outcome.backwards.push(working)
    }

    expect slots[0] == 0
  }

  expect schedule.steps_taken == outcome.steps_taken
  outcome
}

fn choose(n: Int, k: Int) -> Int {
  var ways = 1
  for i in 0..k { ways = ways * (n - i) / (i + 1) }
  ways
}

// The formula as it's printed in Griewank and Walther's "Algorithm 799: revolve".
fn published_minimum(frames: Int) -> Int {
  var repeats = 0
  while choose(8 + repeats, 8) < frames { repeats += 1 }
  repeats * frames - choose(8 + repeats, 9)
}

fn expect_a_perfect_run(steps: Steps) {
  outcome = follow(steps)
  frames = List.filled_by(steps + 1, frame => frame)
  expect outcome.forwards == frames and outcome.backwards == frames.reversed()
  expect outcome.steps_taken == published_minimum(steps + 1)
}

test "a short run shows each frame once each way, in the fewest steps" {
  for steps in 0..=200 { expect_a_perfect_run(steps) }
}

test "so does a run on either side of a binomial coefficient" {
  expect_a_perfect_run(each(495, 1287, 3003) + each(-2, -1, 0))
}

test "nothing is recomputed until the frames outnumber the slots and the working grid" {
  expect follow(0).steps_taken == 0
  expect follow(8).steps_taken == 8
  expect follow(9).steps_taken == 10  // One frame has to be made twice.
}

test "a thousand steps take 4,290" { expect follow(1000).steps_taken == 4290 }

test "the longest run can be planned" {
  var schedule = Schedule.new((1 << 32) - 1)
  expect schedule.next() == :show(:forwards) and schedule.next() == :step
}

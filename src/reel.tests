import ./helpers { stir }

const tiny = Bands { shape: Shape { columns: 3, rows: 1 }, rows: 1 }

// The plain version keeps every frame.
fn film(start: Bath, seed: u64, steps: Steps) -> List<Bath> {
  var frames: List<Bath> = [start], grid = copy start
  for step in 0..steps {
    stir(edit grid, seed, step)
    frames.push(grid)
  }

  frames
}

fn expect_the_film_both_ways(seed: u64, steps: Steps) {
  start = Pattern.sprinkled(tiny.shape, seed)
  frames = film(start.bath(), seed, steps)
  var reel = Reel.new(start, seed, steps, tiny)
  for number, expected in frames {
    expect reel.next() == :forwards and reel.frame_number() == number
    expect reel.working() == expected
  }

  for number, expected in reverse frames {
    expect reel.next() == :backwards and reel.frame_number() == number
    expect reel.working() == expected
  }

  expect reel.next() is none and reel.next() is none
  expect reel.grids.all.size == 8 and reel.grids.start == start
}

type FewSteps = Int where 0 <= it <= 12

test "a short run plays the plain film both ways" (seed: u64, steps: FewSteps) {
  expect_the_film_both_ways(seed, steps)
}

test "so does a run that uses every tool, and takes some steps four times" {
  expect_the_film_both_ways(1, 240)
}

test "frames that come together are all still there, and are the ones that come singly" {
  steps = each(0, 1, 2, 8, 9, 20, 70)
  start = Pattern.sprinkled(tiny.shape, 1)
  var singly = Reel.new(start, 1, steps, tiny), together = Reel.new(start, 1, steps, tiny)
  loop {
    frames = together.next_frames()
    if frames.is_empty() { break }
    for shown in frames {
      expect singly.next() == shown.direction and singly.frame_number() == shown.number
      expect singly.schedule.snapshots == shown.snapshots
      expect singly.working() == together.grids.all[shown.grid]
    }
  }

  expect singly.next() is none and singly.schedule.steps_taken == together.schedule.steps_taken
}

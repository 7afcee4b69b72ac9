import ./helpers { stir }

const tiny = Bands { shape: Shape { columns: 3, rows: 1 }, rows: 1 }

// The last band is shorter than the other two.
const banded = Bands { shape: Shape { columns: 2, rows: 5 }, rows: 2 }

// The plain version keeps every frame.
fn film(start: Bath, seed: u64, steps: Steps) -> List<Bath> {
  var frames: List<Bath> = [start], grid = copy start
  for step in 0..steps {
    stir(edit grid, seed, step)
    frames.push(grid)
  }

  frames
}

fn expect_the_film_both_ways(bands: Bands, seed: u64, steps: Steps) {
  start = Pattern.sprinkled(bands.shape, seed)
  frames = film(start.bath(), seed, steps)
  var reel = Reel.new(start, seed, steps, bands)
  for number, expected in frames {
    expect reel.next() == :forwards and reel.frame_number() == number
    expect reel.working() == expected
  }

  for number, expected in reverse frames {
    expect reel.next() == :backwards and reel.frame_number() == number
    expect reel.working() == expected
  }

  expect reel.next() is none and reel.next() is none
  expect reel.grids.all.size == 8 and reel.grids.start == start
}

type FewSteps = Int where 0 <= it <= 12

test "a short run plays the plain film both ways" (seed: u64, steps: FewSteps) {
  expect_the_film_both_ways(tiny, seed, steps)
}

test "so does a run that uses every tool, and takes some steps four times" {
  expect_the_film_both_ways(tiny, 1, 240)
}

type ShortSide = Int where 1 <= it <= 4

// From 9 steps on, some are taken after a restore, when the stirrer's edges are another frame's.
type StepsToRedo = Int where 9 <= it <= 20

test "so does a run in bands of any height" (
  columns: ShortSide,
  rows: ShortSide,
  band_rows: ShortSide,
  seed: u64,
  steps: StepsToRedo,
) {
  // There's always more than one band.
  shape = Shape { columns, rows: rows + 1 }
  expect_the_film_both_ways(Bands { shape, rows: min(band_rows, rows) }, seed, steps)
}

test "and one in bands that restores each slot, and steps in place after the first" {
  expect_the_film_both_ways(banded, 2, 60)
}

test "frames that come together are all still there, and are the ones that come singly" {
  steps = each(0, 1, 2, 8, 9, 20, 70)
  bands = each(tiny, banded)
  start = Pattern.sprinkled(bands.shape, 1)
  var singly = Reel.new(start, 1, steps, bands), together = Reel.new(start, 1, steps, bands)
  loop {
    frames = together.next_frames()
    if frames.is_empty() { break }
    for shown in frames {
      expect singly.next() == shown.direction and singly.frame_number() == shown.number
      expect singly.schedule.snapshots == shown.snapshots
      expect singly.working() == together.grids.all[shown.grid]
    }
  }

  expect singly.next() is none and singly.schedule.steps_taken == together.schedule.steps_taken
}

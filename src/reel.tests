import ./helpers { bath_of, seeded, stir }
import ./recipe { Instruction, Recipe }

const tiny = Bands { shape: Shape { columns: 3, rows: 1 }, rows: 1 }

// The last band is shorter than the other two.
const banded = Bands { shape: Shape { columns: 2, rows: 5 }, rows: 2 }

// The plain version keeps every frame.
fn film(start: Bath, series: Series, steps: Steps) -> List<Bath> {
  var frames: List<Bath> = [start], grid = copy start
  for step in 0..steps {
    stir(edit grid, series, step)
    frames.push(grid)
  }

  frames
}

fn expect_the_film_both_ways(bands: Bands, series: Series, steps: Steps) {
  start = Pattern.sprinkled(bands.shape, series.seed)
  frames = film(bath_of(start), series, steps)
  var reel = Reel.new(start, series, steps, bands)
  for number, expected in frames {
    expect reel.next() == :forwards and reel.frame_number() == number
    expect reel.working() == expected
  }

  for number, expected in reverse frames {
    expect reel.next() == :backwards and reel.frame_number() == number
    expect reel.working() == expected
  }

  expect reel.next() is none and reel.next() is none
  expect reel.grids.all.size == 8 and reel.grids.start == start
}

type FewSteps = Int where 0 <= it <= 12

test "a short run plays the plain film both ways" (seed: u64, steps: FewSteps) {
  expect_the_film_both_ways(tiny, seeded(seed), steps)
}

test "so does a run that uses every tool, and takes some steps four times" {
  expect_the_film_both_ways(tiny, seeded(1), 240)
}

type ShortSide = Int where 1 <= it <= 4

// From 9 steps on, some are taken after a restore, when the stirrer's edges are another frame's.
type StepsToRedo = Int where 9 <= it <= 20

test "so does a run in bands of any height" (
  columns: ShortSide,
  rows: ShortSide,
  band_rows: ShortSide,
  seed: u64,
  steps: StepsToRedo,
) {
  // There's always more than one band.
  shape = Shape { columns, rows: rows + 1 }
  expect_the_film_both_ways(Bands { shape, rows: min(band_rows, rows) }, seeded(seed), steps)
}

test "and one in bands that restores each slot, and steps in place after the first" {
  expect_the_film_both_ways(banded, seeded(2), 60)
}

type FewInstructions = List<Instruction> where 1 <= it.size <= 4

// The strokes are cut short, so that the run gets to them all and starts over.
fn brief(instructions: [Instruction]) -> List<Instruction> {
  instructions.map(instruction => Instruction { ..instruction, steps: instruction.steps % 4 + 1 })
}

test "and one that follows a recipe" (instructions: FewInstructions, seed: u64) {
  expect_the_film_both_ways(tiny, Series { seed, recipe: Recipe.new(brief(instructions)) }, 20)
}

test "what comes after some strokes doesn't change their frames" (
  kept: FewInstructions,
  added: FewInstructions,
  seed: u64,
) {
  start = bath_of(Pattern.sprinkled(tiny.shape, seed))
  (shorter, longer) = (Recipe.new(brief(kept)), Recipe.new(brief(kept) + added))
  expect film(start, Series { seed, recipe: shorter }, shorter.length())
    == film(start, Series { seed, recipe: longer }, shorter.length())
}

test "frames that come together are all still there, and are the ones that come singly" {
  steps = each(0, 1, 2, 8, 9, 20, 70)
  bands = each(tiny, banded)
  start = Pattern.sprinkled(bands.shape, 1)
  var singly = Reel.new(start, seeded(1), steps, bands)
  var together = Reel.new(start, seeded(1), steps, bands)
  loop {
    frames = together.next_frames()
    if frames.is_empty() { break }
    for shown in frames {
      expect singly.next() == shown.direction and singly.frame_number() == shown.number
      expect singly.schedule.snapshots == shown.snapshots
      expect singly.working() == together.grids.all[shown.grid]
    }
  }

  expect singly.next() is none and singly.schedule.steps_taken == together.schedule.steps_taken
}

import ./helpers { bath_of, seeded, stir }
import ./pattern { Pattern }

type FewColumns = Int where 1 <= it <= 36
type FewRows = Int where 1 <= it <= 5

fn expect_plain_steps(bands: Bands, seed: u64, first: Int, count: Int) {
  var expected = bath_of(Pattern.sprinkled(bands.shape, seed)), grid = copy expected
  var stirrer = Stirrer.new(bands)
  stirrer.take_up(grid)
  for step in first..first + count {
    stir(edit expected, seeded(seed), step)
    motion = strokes.motion_at(bands.shape, seeded(seed), step)
    if (step - first) % 2 == 0 {
      stirrer.stir(edit grid, motion)
    } else {
      source = replace(edit grid, Bath.empty(bands.shape))
      stirrer.stir_from(source, edit grid, motion)
    }

    expect grid == expected
  }
}

test "however the bath is cut, the steps are the plain ones" (
  columns: FewColumns,
  rows: FewRows,
  band_rows: FewRows,
  seed: u64,
  first: u16,
) {
  expect_plain_steps(Bands { shape: Shape { columns, rows }, rows: band_rows }, seed, first, 3)
}

test "so is a drip that wraps all the way round a thin bath" {
  shape = each(Shape { columns: 1, rows: 150 }, Shape { columns: 600, rows: 1 })
  dropping = List
    .filled_by(6, turn => turn * 40)
    .first_where(at => strokes.tool_at(seeded(1), at) is :dropper)
  expect_plain_steps(Bands { shape, rows: 7 }, 1, (dropping else 0) + 7, 3)
}

test "a bath gets a band for each core, unless it's too small" {
  expect Bands.for_cores(Shape { columns: 200, rows: 48 }, 4).count() == 4
  expect Bands.for_cores(Shape { columns: 20, rows: 10 }, 4).count() == 1
  expect Bands.for_cores(Shape { columns: 1000, rows: 2 }, 256).count() == 2
}

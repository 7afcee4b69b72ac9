import ./bath { Bath }
import ./helpers { stir, strongest_ink }
import ./pattern { Pattern }

const small = Shape { columns: 10, rows: 3 }

type FewColumns = Int where 1 <= it <= 12
type FewRows = Int where 1 <= it <= 4

test "any step can be taken on any bath" (
  columns: FewColumns,
  rows: FewRows,
  seed: u64,
  step: u32,
) {
  var grid = Bath.clear(Shape { columns, rows })
  stir(edit grid, seed, step)
  expect grid.amounts.all(amount => 0 <= amount <= bath.full)
}

test "no tool is too fast at any point of its stroke, even on the narrowest baths" {
  shape = each(small, Shape { columns: 1, rows: 100 }, Shape { columns: 100, rows: 1 })
  for step in 0..Tool.all.size * steps_per_stroke by 5 {
    progress = F64(step % steps_per_stroke) / F64(steps_per_stroke)
    currents = stroke_at(shape, 7, step).flow(shape, progress)
    expect currents.across.by_column.size == shape.width()
    expect currents.down.by_row.size == shape.height()
  }
}

test "each round uses every tool once" (seed: u64, round: u16) {
  first = Int(round) * Tool.all.size
  used = List.filled_by(Tool.all.size, turn => tool_at(seed, (first + turn) * steps_per_stroke))
  expect Tool.all.all(tool => used.has(tool))
}

test "the seed decides the strokes" {
  expect stroke_at(small, 1, 0) == stroke_at(small, 1, steps_per_stroke - 1)
  expect stroke_at(small, 1, 0) != stroke_at(small, 1, steps_per_stroke)
  expect stroke_at(small, 1, 0) != stroke_at(small, 2, 0)
}

fn strongest_inks(grid: Bath) -> List<Ink> {
  width = grid.shape.width()
  List.filled_by(width * grid.shape.height(), at => strongest_ink(grid, at % width, at / width))
}

test "every tool visibly moves the ink" {
  first = each(0..Tool.all.size) * steps_per_stroke
  var grid = Pattern.sprinkled(small, 1).bath()
  before = strongest_inks(grid)
  for step in first..first + 10 { stir(edit grid, 1, step) }
  after = strongest_inks(grid)
  expect List.filled_by(after.size, at => after[at] != before[at]).count(moved => moved) > 20
}

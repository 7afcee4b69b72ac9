import ./bath { Bath }
import ./helpers { seeded, stir, strongest_ink }
import ./pattern { Pattern }
import ./recipe { Instruction, usual_length }

const small = Shape { columns: 10, rows: 3 }

type FewColumns = Int where 1 <= it <= 12
type FewRows = Int where 1 <= it <= 4

fn stroke_at(shape: Shape, seed: u64, step: Int) -> Stroke {
  stroke_for(shape, seed, Recipe.usual().cue_at(step))
}

test "any step can be taken on any bath" (
  columns: FewColumns,
  rows: FewRows,
  seed: u64,
  step: u32,
) {
  var grid = Bath.clear(Shape { columns, rows })
  stir(edit grid, seeded(seed), step)
  expect grid.amounts.all(amount => 0 <= amount <= bath.full)
}

test "no tool is too fast at any point of its stroke, even on the narrowest baths" {
  shape = each(small, Shape { columns: 1, rows: 100 }, Shape { columns: 100, rows: 1 })
  for step in 0..Tool.all.size * usual_length by 5 {
    progress = F64(step % usual_length) / F64(usual_length)
    currents = stroke_at(shape, 7, step).flow(shape, progress)
    expect currents.across.by_column.size == shape.width()
    expect currents.down.by_row.size == shape.height()
  }
}

test "each round uses every tool once" (seed: u64, round: u16) {
  first = Int(round) * Tool.all.size
  used = List.filled_by(Tool.all.size, turn => tool_at(seeded(seed), (first + turn) * usual_length))
  expect Tool.all.all(tool => used.has(tool))
}

test "the seed decides the strokes" {
  expect stroke_at(small, 1, 0) == stroke_at(small, 1, usual_length - 1)
  expect stroke_at(small, 1, 0) != stroke_at(small, 1, usual_length)
  expect stroke_at(small, 1, 0) != stroke_at(small, 2, 0)
}

fn strongest_inks(grid: Bath) -> List<Ink> {
  width = grid.shape.width()
  List.filled_by(width * grid.shape.height(), at => strongest_ink(grid, at % width, at / width))
}

test "every tool visibly moves the ink" {
  first = each(0..Tool.all.size) * usual_length
  var grid = Pattern.sprinkled(small, 1).bath()
  before = strongest_inks(grid)
  for step in first..first + 10 { stir(edit grid, seeded(1), step) }
  after = strongest_inks(grid)
  expect List.filled_by(after.size, at => after[at] != before[at]).count(moved => moved) > 20
}

fn series_of(seed: u64, take instructions: List<Instruction>) -> Series {
  Series { seed, recipe: Recipe.new(instructions) }
}

test "a stroke that's left to the seed doesn't depend on how long the earlier ones lasted" (
  seed: u64,
  first: Instruction,
  second: Instruction,
) {
  series = series_of(seed, [first, second, Instruction {}])
  age = each(0, 13, 39)
  step = first.steps + second.steps + age
  expect motion_at(small, series, step) == motion_at(small, seeded(seed), 2 * 40 + age)

  // The second time through, it's the run's sixth stroke.
  expect motion_at(small, series, series.recipe.length() + step)
    == motion_at(small, seeded(seed), 5 * 40 + age)
}

test "a stroke of any length eases and sways as one of forty steps does" (seed: u64) {
  tool = each(Tool.rake, :comb, :whirl, :eddies)
  age = each(0, 7, 39)
  expect motion_at(small, series_of(seed, [Instruction { tool, steps: 10_000 }]), 250 * age)
    == motion_at(small, series_of(seed, [Instruction { tool }]), age)
}

import ./bath { Bath }
import ./helpers { bath_of, paper_bath, seeded, stir, strongest_ink }
import ./pattern { Pattern }
import ./recipe { Instruction, MarkSize, Place, usual_length }

const small = Shape { columns: 10, rows: 3 }

type FewColumns = Int where 1 <= it <= 12
type FewRows = Int where 1 <= it <= 4

fn stroke_at(shape: Shape, seed: u64, step: Int) -> Stroke {
  stroke_for(shape, seed, Recipe.usual().cue_at(step))
}

test "any step can be taken on any bath" (
  columns: FewColumns,
  rows: FewRows,
  seed: u64,
  step: u32,
) {
  var grid = paper_bath(Shape { columns, rows })
  stir(edit grid, seeded(seed), step)
  expect grid.amounts.all(amount => 0 <= amount <= bath.full)
}

test "no tool is too fast at any point of its stroke, even on the narrowest baths" {
  shape = each(small, Shape { columns: 1, rows: 100 }, Shape { columns: 100, rows: 1 })
  for step in 0..Tool.all.size * usual_length by 5 {
    progress = F64(step % usual_length) / F64(usual_length)
    currents = stroke_at(shape, 7, step).flow(shape, progress)
    expect currents.across.by_column.size == shape.width()
    expect currents.down.by_row.size == shape.height()
  }
}

test "each round uses every tool once" (seed: u64, round: u16) {
  first = Int(round) * Tool.all.size
  used = List.filled_by(Tool.all.size, turn => tool_at(seeded(seed), (first + turn) * usual_length))
  expect Tool.all.all(tool => used.has(tool))
}

test "the seed decides the strokes" {
  expect stroke_at(small, 1, 0) == stroke_at(small, 1, usual_length - 1)
  expect stroke_at(small, 1, 0) != stroke_at(small, 1, usual_length)
  expect stroke_at(small, 1, 0) != stroke_at(small, 2, 0)
}

fn strongest_inks(grid: Bath) -> List<Ink> {
  width = grid.shape.width()
  List.filled_by(width * grid.shape.height(), at => strongest_ink(grid, at % width, at / width))
}

test "every tool visibly moves the ink" {
  first = each(0..Tool.all.size) * usual_length
  var grid = bath_of(Pattern.sprinkled(small, 1))
  before = strongest_inks(grid)
  for step in first..first + 10 { stir(edit grid, seeded(1), step) }
  after = strongest_inks(grid)
  expect List.filled_by(after.size, at => after[at] != before[at]).count(moved => moved) > 20
}

fn series_of(seed: u64, take instructions: List<Instruction>) -> Series {
  Series { seed, recipe: Recipe.new(instructions) }
}

test "a stroke that's left to the seed doesn't depend on how long the earlier ones lasted" (
  seed: u64,
  first: Instruction,
  second: Instruction,
) {
  series = series_of(seed, [first, second, Instruction {}])
  age = each(0, 13, 39)
  step = first.steps + second.steps + age
  expect motion_at(small, series, step) == motion_at(small, seeded(seed), 2 * 40 + age)

  // The second time through, it's the run's sixth stroke.
  expect motion_at(small, series, series.recipe.length() + step)
    == motion_at(small, seeded(seed), 5 * 40 + age)
}

test "a stroke of any length eases and sways as one of forty steps does" (seed: u64) {
  tool = each(Tool.rake, :comb, :whirl, :eddies)
  age = each(0, 7, 39)
  expect motion_at(small, series_of(seed, [Instruction { tool, steps: 10_000 }]), 250 * age)
    == motion_at(small, series_of(seed, [Instruction { tool }]), age)
}

// This is 200 cells square, so a percent is two cells, and `middle` is cell 100 each way.
const square = Shape { columns: 100, rows: 50 }
const middle = Place { x: 50, y: 50 }

fn motion_of(instruction: Instruction, seed: u64, age: Int, shape: Shape = square) -> Motion {
  motion_at(shape, series_of(seed, [instruction]), age)
}

// How far the ink in a cell moves right and down, in tenths of a cell.
fn drift(flow: Flow, x: Int, y: Int) -> (Int, Int) {
  (tenths(flow.across, x, y), tenths(flow.down, x, y))
}

fn tenths(current: Current, x: Int, y: Int) -> Int {
  10 * Int(current.by_column[x]) * current.by_row[y] / (1 << 30)
}

fn heading_at(flow: Flow, x: Int, y: Int) -> (Int, Int) {
  (right, down) = drift(flow, x, y)
  (right.sign(), down.sign())
}

const straight_ways = [(Way.left, -1, 0), (Way.right, 1, 0), (Way.up, 0, -1), (Way.down, 0, 1)]

test "a comb's tooth, a stylus's tip and a rake's band go the way that's asked" (
  seed: u64,
  size: MarkSize,
) {
  // The band is the one that's just below and right of the place.
  for (tool, at) in [(Tool.comb, 100), (Tool.stylus, 100), (Tool.rake, 100 + size)] {
    for (way, right, down) in straight_ways {
      flow = motion_of(Instruction { tool, way, place: middle, size }, seed, 20).flow
      expect heading_at(flow, at, at) == (right, down)
    }
  }
}

test "a whirl, and the eddy below and right of the place, turn the way that's asked" (seed: u64) {
  for (way, turn) in [(Way.clockwise, 1), (Way.counterclockwise, -1)] {
    whirl = motion_of(Instruction { tool: :whirl, way, place: middle, size: 10 }, seed, 20).flow
    expect heading_at(whirl, 100, 90) == (turn, 0) and heading_at(whirl, 110, 100) == (0, turn)

    // The eddy is 50 cells square, and these are the middles of its top and its right side.
    eddy = motion_of(Instruction { tool: :eddies, way, place: middle, size: 12 }, seed, 20).flow
    expect heading_at(eddy, 125, 100) == (turn, 0) and heading_at(eddy, 150, 125) == (0, turn)
  }
}

test "one of the two turns is the seed's own, bit for bit" (seed: u64) {
  tool = each(Tool.whirl, :eddies)
  turns =
    [Way.clockwise, :counterclockwise].map(way => motion_of(Instruction { tool, way }, seed, 9))
  expect turns.has(motion_of(Instruction { tool }, seed, 9))
}

test "a stylus moves a cell a step, and passes its place halfway, however long it lasts" {
  steps = each(2, 40, 150, 10_000)
  ahead = each(-steps / 2, -1, 0, steps / 2 - 1)
  (way, sense) = each((Way.right, 1), (Way.left, -1))
  stylus = Instruction { tool: :stylus, way, place: middle, steps }
  speeds = motion_of(stylus, 1, steps / 2 + ahead).flow.across.by_column
  expect speeds.find_max_by(speed => speed.abs()) == (100 + sense * ahead).floor_mod(200)
}

test "a dropper has its place, its size and its ink, and then a new ring every ten steps" (
  seed: u64,
) {
  // The bath is 20 cells by 12.
  for (x, y, cell) in [(0, 0, (0, 0)), (14, 24, (2, 2)), (15, 25, (3, 3)), (99, 99, (19, 11))] {
    dropper = Instruction { tool: :dropper, place: Place { x, y }, size: 50, ink: 1, steps: 99 }
    for (age, ink) in [(9, 1), (19, 3), (29, 0), (39, 2), (49, 4), (59, 1)] {
      expect motion_of(dropper, seed, age, small).disc
        == Disc { x: cell.0, y: cell.1, radius_squared: 9, ink }
    }
  }
}

test "a detail that's given leaves the others to the seed" (seed: u64, number: u16) {
  own = stroke_at(square, seed, Int(number) * usual_length)
  given = [
    Instruction { place: middle },
    Instruction { size: 50 },
    Instruction { tool: :dropper, ink: 3 },
    Instruction { tool: :comb, way: :up, steps: 7 },
  ]

  expect given.map(instruction => stroke_for(square, seed, Cue { number, age: 0, instruction }))
    == [
      Stroke { ..own, x: 100, y: 100 },
      Stroke { ..own, scale: 100.0 },
      Stroke { ..own, tool: :dropper, ink: 3 },
      Stroke { ..own, tool: :comb, sense: -1.0, is_upright: true, steps: 7 },
    ]
}

test "any step of any recipe can be worked out for any bath" (
  shape: Shape,
  instruction: Instruction,
  seed: u64,
  step: u32,
) {
  expect motion_of(instruction, seed, step, shape).flow.down.by_row.size == shape.height()
}

test "so can every tool's, at the limits of its details and of the bath" {
  shape = Shape { columns: each(1, 1000), rows: each(1, 1000) }
  (tool, size, corner) = (each(Tool.all), each(3, 50), each(0, 99))
  for (steps, age) in [
    (1, 0),
    (2, 1),
    (10_000, 0),
    (10_000, 2500),
    (10_000, 5000),
    (10_000, 9999),
  ] {
    instruction = Instruction { tool, size, place: Place { x: corner, y: corner }, steps }
    expect motion_of(instruction, u64(age), age, shape).flow.down.by_row.size == shape.height()
  }
}

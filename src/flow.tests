import random
import ./bath { Shape, full }
import ./blend { blur, sixth, slow_speed, twenty_fourth }
import ./helpers { carry, paper_bath, set_ink, strongest_ink }

// The plain version works a cell at a time, from one whole grid into another, in Ints that can't
// wrap.
fn plain_carry(start: Bath, flow: Flow) -> Bath {
  plain_pass(plain_pass(start, flow.across, 1, 0), flow.down, 0, 1)
}

fn plain_pass(from: Bath, current: Current, dx: Int, dy: Int) -> Bath {
  var to = copy from
  for y in 0..from.shape.height() {
    for x in 0..from.shape.width() {
      weights = plain_weights(product(current.by_column[x], current.by_row[y]))
      for ink in 0..ink_count {
        here = ink_at(from, x, y, ink)
        var sum = here
        for (offset, weight) in weights {
          sum += product(ink_at(from, x + offset * dx, y + offset * dy, ink) - here, weight)
        }

        to.amounts[from.shape.start_of(y, ink) + x] = i16(sum.clamp(0, full))
      }
    }
  }

  to
}

fn product(a: Int, b: Int) -> Int { (a * b + 16384).floor_div(32768) }

fn plain_weights(speed: Int) -> [(Int, Int); 4] {
  squared = product(speed, speed)
  inner = 4 * Int(sixth) - product(squared, sixth)
  outer = product(squared, twenty_fourth) - twenty_fourth
  [
    (-2, product(squared, outer) + product(speed, 2 * outer)),
    (-1, product(squared, inner) + product(speed, inner) + blur),
    (1, product(squared, inner) - product(speed, inner) + blur),
    (2, product(squared, outer) - product(speed, 2 * outer)),
  ]
}

fn ink_at(grid: Bath, x: Int, y: Int, ink: Int) -> Int {
  shape = grid.shape
  grid.amounts[shape.start_of(y.floor_mod(shape.height()), ink) + x.floor_mod(shape.width())]
}

// Two values in three are extremes, since that's where a sum would wrap.
fn harsh(edit rng: random.Rng, low: Int, high: Int) -> i16 {
  i16([low, high, rng.between(low, high)][rng.below(3)])
}

fn harsh_current(edit rng: random.Rng, shape: Shape) -> Current {
  Current {
    by_column: List.filled_by(shape.width(), _ => Fraction(harsh(edit rng, -32767, 32767))),
    by_row: List.filled_by(shape.height(), _ => Fraction(harsh(edit rng, -32767, 32767))),
  }
}

fn steady(shape: Shape, speed: Fraction) -> Current {
  Current {
    by_column: List.filled(shape.width(), speed),
    by_row: List.filled(shape.height(), Fraction(32767)),
  }
}

type FewColumns = Int where 1 <= it <= 20
type FewRows = Int where 1 <= it <= 3

test "it gives the plain version's bits" (columns: FewColumns, rows: FewRows, seed: u64) {
  shape = Shape { columns, rows }
  var rng = random.new(seed), grid = paper_bath(shape)
  for edit amount in grid.amounts { amount = harsh(edit rng, 0, full) }
  flow = Flow { across: harsh_current(edit rng, shape), down: harsh_current(edit rng, shape) }

  expected = plain_carry(grid, flow)
  carry(edit grid, flow)
  expect grid == expected
}

type ManyColumns = Int where 29 <= it <= 82

// Each column's entry is below a limit that changes now and then, so that some strips are slow.
fn gentle_current(edit rng: random.Rng, shape: Shape) -> Current {
  var current = harsh_current(edit rng, shape), limit = slow_speed
  for edit entry in current.by_column {
    if rng.below(40) == 0 { limit = [0, slow_speed, slow_speed + 1, 200][rng.below(4)] }
    entry = Fraction(harsh(edit rng, -limit, limit))
  }

  current
}

test "so do wide baths, in fast and slow water" (columns: ManyColumns, seed: u64) {
  shape = Shape { columns, rows: 1 }
  var rng = random.new(seed), grid = paper_bath(shape)
  for edit amount in grid.amounts { amount = harsh(edit rng, 0, full) }
  (harsh_one, gentle_one) = (harsh_current(edit rng, shape), gentle_current(edit rng, shape))
  flow = if rng.chance(0.5) {
    Flow { across: harsh_one, down: gentle_one }
  } else {
    Flow { across: gentle_one, down: harsh_one }
  }

  expected = plain_carry(grid, flow)
  carry(edit grid, flow)
  expect grid == expected
}

test "in slow water the outer cells add nothing, and nothing overshoots" {
  for speed in -slow_speed..=slow_speed {
    [(_, before2), (_, before1), (_, after1), (_, after2)] = plain_weights(speed)
    expect [before2, after2].all(weight => product(full, weight) == 0 == product(-full, weight))
    for amount in 0..=full by 3 {
      expect amount + product(-amount, before1) + product(-amount, after1) >= 0
      expect amount + product(full - amount, before1) + product(full - amount, after1) <= full
    }
  }
}

test "the weights fit in 16 bits at every speed" {
  for speed in -32767..=32767 {
    expect plain_weights(speed).all(((_, weight)) => weight.abs() < 32767)
  }
}

test "a current carries a spot of ink downstream, and over the edges" {
  shape = Shape { columns: 4, rows: 2 }
  var grid = paper_bath(shape)
  set_ink(edit grid, 6, 1, 2)
  flow = Flow { across: steady(shape, 32767), down: steady(shape, -32767) }
  for _ in 0..3 { carry(edit grid, flow) }
  expect strongest_ink(grid, 1, 6) == 2 and strongest_ink(grid, 6, 1) == 0
}

test "ink bleeds in still water, and a step loses information" {
  shape = Shape { columns: 4, rows: 2 }
  still = Flow { across: steady(shape, 0), down: steady(shape, 0) }
  var spot = paper_bath(shape)
  set_ink(edit spot, 3, 3, 1)
  carry(edit spot, still)
  expect ink_at(spot, 4, 3, 1) > 0 and ink_at(spot, 3, 3, 1) < full

  // These two differ, and yet have the same next frame, so no arithmetic could undo the step.
  var first = paper_bath(shape), second = paper_bath(shape)
  start = shape.start_of(3, 1)
  first.amounts[start..start + 3].copy_from([0, 129, 0])
  second.amounts[start..start + 3].copy_from([1, 127, 1])
  carry(edit first, still)
  carry(edit second, still)
  expect first == second
}

// Says what a step does to the ink, in exact arithmetic. None of this runs. The tuned code is
// proved to give the same answers, so this has its own arithmetic and numbers, and only shares the
// bath's measurements with that code.
part proofs/model

import ./bath { Bath, Shape, full, ink_count }
import ./blend { Fraction }
import ./disc { Disc }
import ./flow { Flow }
import ./strokes { Motion }

// Multiplies by a fraction in units of 2^-15, and rounds.
pub spec fn product(a: Int, b: Int) -> Int { (a * b + 16384).floor_div(32768) }

// How far a cell moves toward the amount that's `offset` cells after it. These are Lagrange's
// weights for the point `speed` cells upstream, with some blur. 5,376 is a sixth of what the blur
// leaves, and 1,344 is a twenty-fourth.
pub spec fn weight(speed: Int, offset: Int) -> Int {
  opaque

  squared = product(speed, speed)
  inner = 4 * 5376 - product(squared, 5376)
  outer = product(squared, 1344) - 1344
  match offset {
    -2 => product(squared, outer) + product(speed, 2 * outer)
    -1 => product(squared, inner) + product(speed, inner) + 128
    1 => product(squared, inner) - product(speed, inner) + 128
    else => product(squared, outer) - product(speed, 2 * outer)
  }
}

// A cell's amount after it's moved one way, given the five that were nearest to it.
pub spec fn moved(
  speed: Int,
  before2: Int,
  before1: Int,
  here: Int,
  after1: Int,
  after2: Int,
) -> i16 {
  opaque

  claim 0 <= result <= full

  sum = here
    + product(before2 - here, weight(speed, -2))
    + product(before1 - here, weight(speed, -1))
    + product(after1 - here, weight(speed, 1))
    + product(after2 - here, weight(speed, 2))
  i16(min(max(sum, 0), full))
}

// Whether each amount is one that a cell can have.
pub spec fn is_ink(amounts: [i16]) -> Bool {
  every at in 0..amounts.size { 0 <= amounts[at] <= full }
}

// A row has a line of cells for each ink. This moves every line along itself, and round its ends.
// The speed at a cell is its column's entry times the row's `factor`.
pub spec fn moved_across(row: [i16], by_column: [Fraction], factor: Int) -> [i16] {
  opaque

  claim result.size == ink_count * by_column.size and is_ink(result)

  width = by_column.size
  range_list(0, ink_count * width).map(at => {
    (ink, x) = (at / width, at % width)
    moved(
      product(by_column[x], factor),
      amount_at(row, ink * width + (x - 2).floor_mod(width)),
      amount_at(row, ink * width + (x - 1).floor_mod(width)),
      amount_at(row, at),
      amount_at(row, ink * width + (x + 1).floor_mod(width)),
      amount_at(row, ink * width + (x + 2).floor_mod(width)),
    )
  })
}

// What becomes of the middle one of five rows when they move down.
pub spec fn moved_down(rows: [List<i16>], by_column: [Fraction], factor: Int) -> [i16] {
  opaque

  require rows.size == 5
  claim result.size == ink_count * by_column.size and is_ink(result)

  range_list(0, ink_count * by_column.size).map(
    at => moved(
      product(by_column[at % by_column.size], factor),
      amount_at(rows[0], at),
      amount_at(rows[1], at),
      amount_at(rows[2], at),
      amount_at(rows[3], at),
      amount_at(rows[4], at),
    )
  )
}

// One of the bath's rows. They wrap around too.
pub spec fn row_at(bath: Bath, y: Int) -> [i16] {
  opaque

  claim result.size == bath.shape.row_size()
  claim if bath.is_sound() { is_ink(result) }

  size = bath.shape.row_size()
  range_list(0, size)
    .map(at => amount_at(bath.amounts, y.floor_mod(bath.shape.height()) * size + at))
}

pub spec fn across_row(bath: Bath, flow: Flow, y: Int) -> [i16] {
  factor = flow.across.by_row.get(y.floor_mod(bath.shape.height())) else 0
  moved_across(row_at(bath, y), flow.across.by_column, factor)
}

pub spec fn rows_around(bath: Bath, flow: Flow, y: Int) -> [List<i16>] {
  claim result.size == 5 and every i in 0..5 { result[i] == across_row(bath, flow, y - 2 + i) }

  range_list(y - 2, y + 3).map(near => across_row(bath, flow, near))
}

pub spec fn carried_row(bath: Bath, flow: Flow, y: Int) -> [i16] {
  moved_down(rows_around(bath, flow, y), flow.down.by_column, flow.down.by_row.get(y) else 0)
}

// The bath's amounts after they've moved across and then down.
pub spec fn carried(bath: Bath, flow: Flow) -> [i16] {
  opaque

  claim result.size == bath.shape.size() and is_ink(result)

  size = bath.shape.row_size()
  range_list(0, bath.shape.size())
    .map(at => amount_at(carried_row(bath, flow, at / size), at % size))
}

// How far apart two cells are along one side of the bath, by the shorter way round.
pub spec fn distance(a: Int, b: Int, length: Int) -> Int {
  apart = max(a - b, b - a)
  min(apart, length - apart)
}

pub spec fn covers(disc: Disc, shape: Shape, x: Int, y: Int) -> Bool {
  (dx, dy) = (distance(x, disc.x, shape.width()), distance(y, disc.y, shape.height()))
  dx * dx + dy * dy <= disc.radius_squared
}

// Some amounts, with pure ink in each cell that a disc covers.
pub spec fn laid(amounts: [i16], shape: Shape, disc: Disc) -> [i16] {
  opaque

  claim result.size == shape.size() and if is_ink(amounts) { is_ink(result) } else { true }

  range_list(0, shape.size()).map(at => {
    (line, x) = (at / shape.width(), at % shape.width())
    pure: i16 = if line % ink_count == disc.ink { full } else { 0 }
    if covers(disc, shape, x, line / ink_count) { pure } else { amount_at(amounts, at) }
  })
}

// The bath after a whole step.
pub spec fn stirred(bath: Bath, motion: Motion) -> Bath {
  claim result.shape == bath.shape and result.is_sound()

  amounts = carried(bath, motion.flow)
  Bath {
    shape: bath.shape,
    amounts: if motion.disc is some(disc) { laid(amounts, bath.shape, disc) } else { amounts },
  }
}

// Whether `whole` has these amounts, from `start` on.
pub spec fn is_part(part: [i16], whole: [i16], start: Int) -> Bool {
  every at in 0..part.size { part[at] == amount_at(whole, start + at) }
}

// A spec has to give an answer even for a row that's too short.
pub spec fn amount_at(row: [i16], at: Int) -> i16 { row.get(at) else 0 }

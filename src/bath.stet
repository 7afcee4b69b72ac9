// The grid of ink. It wraps around, so what's combed off one edge comes back in at the other.
import random

pub const ink_count = 5
pub const max_side = 1000

// A character on the terminal is two pixels high, and each pixel is two cells by two.
pub const cells_per_column = 2
pub const cells_per_row = 4

// How much of an ink a cell has when it has no other.
pub const full = 16383

pub type Ink = Int where 0 <= it < ink_count
pub type Side = Int where 1 <= it <= max_side

// A bath's size on the terminal, in characters.
pub data Shape { columns: Side, rows: Side }

pub fn Shape.width(self) -> Int { @columns * cells_per_column }
pub fn Shape.height(self) -> Int { @rows * cells_per_row }

// The amounts are stored a row at a time, and within a row an ink at a time, so that a step is made
// of long runs of the same arithmetic. Each is from 0 to `full`.
pub data Bath { shape: Shape, amounts: List<i16> }

// A round drop of ink, measured in cells.
pub data Drop { x: F64, y: F64, radius: F64, ink: Ink }

// A bath of ink 0, which is the color of the paper.
pub fn Bath.clear(shape: Shape) -> Bath {
  width = shape.width()
  amounts = List.filled_by(shape.height() * ink_count * width, at => {
    if at / width % ink_count == 0 { i16(full) } else { 0 }
  })

  Bath { shape, amounts }
}

// The starting picture, which marblers call a stone pattern. Drops fall one inside another, and
// each pushes the earlier ones aside.
pub fn Bath.sprinkled(shape: Shape, seed: u64) -> Bath {
  drops = sprinkle(shape, seed)
  var bath = Bath.clear(shape)
  for y in 0..shape.height() {
    for x in 0..shape.width() { bath.set_ink(x, y, ink_under(drops, F64(x), F64(y))) }
  }

  bath
}

fn sprinkle(shape: Shape, seed: u64) -> List<Drop> {
  var rng = random.new(seed), drops = List<Drop>()
  (width, height) = (F64(shape.width()), F64(shape.height()))
  for stone in 0..24 {
    // They fall a little past the edges too, and get smaller as the bath fills.
    (x, y) = ((1.2 * rng.float() - 0.1) * width, (1.2 * rng.float() - 0.1) * height)
    radius = (width * height).sqrt() * (0.12 - 0.003 * F64(stone) + 0.02 * rng.float())

    // There's paper enough between the stones, so each is three different inks.
    var inks: [Ink; 4] = [1, 2, 3, 4]
    rng.shuffle(edit inks)
    for ink in inks[..3] { drops.push(Drop { x, y, radius, ink }) }
  }

  drops
}

// Follows a point back through the drops, newest first, until it's inside one of them.
fn ink_under(drops: [Drop], cell_x: F64, cell_y: F64) -> Ink {
  var x = cell_x, y = cell_y
  for drop in reverse drops {
    (dx, dy) = (x - drop.x, y - drop.y)
    (distance_squared, radius_squared) = (dx * dx + dy * dy, drop.radius * drop.radius)
    if distance_squared <= radius_squared { return drop.ink }
    shrink = (1.0 - radius_squared / distance_squared).sqrt()
    (x, y) = (drop.x + dx * shrink, drop.y + dy * shrink)
  }

  0
}

// Where one ink's amounts for a row begin.
pub fn Shape.start_of(self, y: Int, ink: Ink) -> Int { (y * ink_count + ink) * @width() }

// Replaces whatever is in a cell with one pure ink.
pub fn Bath.set_ink(edit self, x: Int, y: Int, pure: Ink) {
  require 0 <= x < @shape.width() and 0 <= y < @shape.height()

  for ink in 0..ink_count {
    @amounts[@shape.start_of(y, ink) + x] = if ink == pure { full } else { 0 }
  }
}

// Finds the ink that each of a row's first cells has most of. A tie goes to the first ink.
pub simd fn Bath.find_strongest_inks(self, y: Int, edit strongest: [u8]) {
  require 0 <= y < @shape.height() and strongest.size <= @shape.width()

  (width, count) = (@shape.width(), strongest.size)
  row = @amounts[@shape.start_of(y, 0)..]
  (ink0, ink1, ink2) = (row[..count], row[width..][..count], row[2 * width..][..count])
  (ink3, ink4) = (row[3 * width..][..count], row[4 * width..][..count])
  for x in 0..count {
    most = max(max(max(ink0[x], ink1[x]), max(ink2[x], ink3[x])), ink4[x])
    var ink: u8 = if ink3[x] == most { 3 } else { 4 }
    ink = if ink2[x] == most { 2 } else { ink }
    ink = if ink1[x] == most { 1 } else { ink }
    strongest[x] = if ink0[x] == most { 0 } else { ink }
  }
}

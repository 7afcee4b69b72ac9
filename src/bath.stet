// The grid of ink. It wraps around, so what's combed off one edge comes back in at the other.
import cpu/simd512
import ./model

pub const ink_count = 5
pub const max_side = 1000

// A character on the terminal is two pixels high, and each pixel is two cells by two.
pub const cells_per_column = 2
pub const cells_per_row = 4

// How much of an ink a cell has when it has no other.
pub const full = 16383

pub type Ink = Int where 0 <= it < ink_count
pub type Side = Int where 1 <= it <= max_side

// A bath's size on the terminal, in characters.
pub data Shape { columns: Side, rows: Side }

pub fn Shape.width(self) -> Int { @columns * cells_per_column }
pub fn Shape.height(self) -> Int { @rows * cells_per_row }

// How many amounts a row of cells has, and the whole bath.
pub fn Shape.row_size(self) -> Int { ink_count * @width() }
pub fn Shape.size(self) -> Int { @height() * @row_size() }

// The amounts are stored a row at a time, and within a row an ink at a time, so that a step is made
// of long runs of the same arithmetic. Each is from 0 to `full`.
pub data Bath { shape: Shape, amounts: List<i16> }

pub spec fn Bath.is_sound(self) -> Bool {
  @amounts.size == @shape.size() and model.is_ink(@amounts)
}

// A bath with no ink at all, not even paper.
pub fn Bath.empty(shape: Shape) -> Bath { Bath { shape, amounts: List.filled(shape.size(), 0) } }

// Where one ink's amounts for a row begin.
pub fn Shape.start_of(self, y: Int, ink: Ink) -> Int { (y * ink_count + ink) * @width() }

// Finds the ink that each of a row's first cells has most of. A tie goes to the first ink.
pub simd fn Bath.find_strongest_inks(self, y: Int, edit strongest: [u8]) {
  require 0 <= y < @shape.height() and strongest.size <= @shape.width()

  simd512.enable()
  (width, count) = (@shape.width(), strongest.size)
  row = @amounts[@shape.start_of(y, 0)..][..ink_count * width]
  if count < lanes {
    for x in 0..count { strongest[x] = strongest_of(ink => row[ink * width + x]) }
    return
  }

  // The last vector may overlap the one before it.
  for first in 0..count by lanes {
    at = min(first, count - lanes)
    for k in 0..lanes {
      strongest[at + k] = strongest_of(ink => row[ink * width + at + k])
    }
  }
}

const lanes = 32

inline fn strongest_of(amount: fn(Ink) -> i16) -> u8 {
  most = max(max(max(amount(0), amount(1)), max(amount(2), amount(3))), amount(4))
  var ink: u8 = if amount(3) == most { 3 } else { 4 }
  ink = if amount(2) == most { 2 } else { ink }
  ink = if amount(1) == most { 1 } else { ink }
  if amount(0) == most { 0 } else { ink }
}

// The starting picture, which marblers call a stone pattern. Drops fall one inside another, and
// each pushes the earlier ones aside.
import random
import cpu/simd512
import ./bath { Bath, Ink, Shape, full, ink_count }
import ./model

// Nothing has mixed yet, so each cell has one pure ink, and this takes a tenth of a bath's memory.
pub data Pattern { shape: Shape, inks: List<u8> } where inks.size == shape.width() * shape.height()

// A round drop of ink, measured in cells.
data Drop { x: F64, y: F64, radius: F64, ink: Ink }

// Ink 0 is the paper.
pub fn Pattern.bare(shape: Shape) -> Pattern {
  Pattern { shape, inks: List.filled(shape.width() * shape.height(), u8(0)) }
}

pub fn Pattern.sprinkled(shape: Shape, seed: u64) -> Pattern {
  (drops, width) = (sprinkle(shape, seed), shape.width())
  var inks = List.filled(width * shape.height(), u8(0))
  inks.parallel_chunks(16 * lanes, (start, edit part) => find_inks(drops, width, start, edit part))
  Pattern { shape, inks }
}

fn sprinkle(shape: Shape, seed: u64) -> List<Drop> {
  var rng = random.new(seed), drops = List<Drop>()
  (width, height) = (F64(shape.width()), F64(shape.height()))
  for stone in 0..24 {
    // They fall a little past the edges too, and get smaller as the bath fills.
    (x, y) = ((1.2 * rng.float() - 0.1) * width, (1.2 * rng.float() - 0.1) * height)
    radius = (width * height).sqrt() * (0.12 - 0.003 * F64(stone) + 0.02 * rng.float())

    // There's paper enough between the stones, so each is three different inks.
    var inks: [Ink; 4] = [1, 2, 3, 4]
    rng.shuffle(edit inks)
    for ink in inks[..3] { drops.push(Drop { x, y, radius, ink }) }
  }

  drops
}

const lanes = 16
const unknown: u8 = 255

// Follows cells back through the drops, newest first, until each is inside one of them. The cells
// are numbered in reading order, from `start`.
simd fn find_inks(drops: [Drop], width: Int, start: Int, edit inks: [u8]) {
  simd512.enable()
  for first in 0..inks.size by lanes {
    var x = [0.0; lanes], y = [0.0; lanes], found = [unknown; lanes]
    for k in 0..lanes {
      (x[k], y[k]) = (F64((start + first + k) % width), F64((start + first + k) / width))
    }

    for drop in reverse drops {
      (radius_squared, ink) = (drop.radius * drop.radius, u8(drop.ink))
      for k in 0..lanes {
        (dx, dy) = (x[k] - drop.x, y[k] - drop.y)
        distance_squared = dx * dx + dy * dy
        found[k] = if found[k] == unknown and distance_squared <= radius_squared {
          ink
        } else {
          found[k]
        }

        // Once a cell is inside a drop, this makes nonsense of its position, which isn't used
        // again.
        shrink = (1.0 - radius_squared / distance_squared).sqrt()
        (x[k], y[k]) = (drop.x + dx * shrink, drop.y + dy * shrink)
      }

      if not found.has(unknown) { break }
    }

    for k in 0..min(lanes, inks.size - first) {
      inks[first + k] = if found[k] == unknown { 0 } else { found[k] }
    }
  }
}

// The bath that has each cell full of its ink.
pub spec fn Pattern.poured(self) -> Bath {
  opaque

  claim result.shape == @shape and result.is_sound()

  width = @shape.width()
  amounts = range_list(0, @shape.size()).map(at => {
    line = at / width
    pure(@inks.get(line / ink_count * width + at % width) else 0, line % ink_count)
  })

  Bath { shape: @shape, amounts }
}

spec fn pure(cell: Int, ink: Int) -> i16 {
  if cell == ink { full } else { 0 }
}

// Replaces all that's in the bath.
pub simd fn Pattern.pour(self, edit bath: Bath) {
  require bath.shape == @shape
  proved require bath.amounts.size == @shape.size()
  claim never panics
  claim bath == @poured()

  width = @shape.width()
  spec goal = @poured().amounts
  for y in 0..@shape.height() {
    cells = @inks[y * width..][..width]
    for ink in 0..ink_count {
      invariant every at in 0..(y * ink_count + ink) * width { bath.amounts[at] == goal[at] }

      proof line_is_poured(self, y, ink)
      edit line = bath.amounts[@shape.start_of(y, ink)..][..width]
      for x in 0..width {
        line[x] = if cells[x] == u8(ink) { full } else { 0 }
      }
    }
  }
}

proof fn line_is_poured(pattern: Pattern, y: Int, ink: Int) {
  spec width = pattern.shape.width()
  spec start = (y * ink_count + ink) * width

  require 0 <= y < pattern.shape.height() and 0 <= ink < ink_count

  claim (y + 1) * width <= pattern.inks.size and start + width <= pattern.shape.size()
  claim every x in 0..width {
    pattern.poured().amounts[start + x] == pure(pattern.inks[y * width + x], ink)
  }
}

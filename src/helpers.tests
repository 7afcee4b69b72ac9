import xxh
import extra/tui
import ./bath { Bath, Ink, Shape, full, ink_count }
import ./disc { Disc }
import ./flow { Flow, Scratch, Source }
import ./pattern { Pattern }
import ./recipe { Recipe }
import ./strokes { Series }

// The strokes of a run that's given no recipe.
pub fn seeded(seed: u64) -> Series { Series { seed, recipe: Recipe.usual() } }

// A bath of ink 0, which is the color of the paper.
pub fn paper_bath(shape: Shape) -> Bath {
  width = shape.width()
  amounts = List.filled_by(shape.height() * ink_count * width, at => {
    if at / width % ink_count == 0 { i16(full) } else { 0 }
  })

  Bath { shape, amounts }
}

pub fn bath_of(pattern: Pattern) -> Bath {
  var poured = Bath.empty(pattern.shape)
  pattern.pour(edit poured)
  poured
}

// Replaces whatever is in a cell with one pure ink.
pub fn set_ink(edit grid: Bath, x: Int, y: Int, pure: Ink) {
  require 0 <= x < grid.shape.width() and 0 <= y < grid.shape.height()

  for ink in 0..ink_count {
    grid.amounts[grid.shape.start_of(y, ink) + x] = if ink == pure { full } else { 0 }
  }
}

// Moves a whole bath as one band, with nothing left from an earlier step.
pub fn carry(edit grid: Bath, currents: Flow) {
  size = grid.shape.row_size()
  above = copy grid.amounts[grid.amounts.size - 2 * size..]
  below = copy grid.amounts[..2 * size]
  before: ProofOnly<Bath> = proof_only(grid)
  var scratch = Scratch.new()
  flow.carry_band(
    edit grid.amounts,
    0,
    Source { above, rows: none, below },
    currents,
    edit scratch,
    before,
  )
}

// The plain version of `Disc.lay` goes through the square around the disc, a cell at a time.
pub fn plain_lay(disc: Disc, edit grid: Bath) {
  (width, height, reach) = (grid.shape.width(), grid.shape.height(), disc.radius_squared.isqrt())
  for dy in -reach..=reach {
    for dx in -reach..=reach {
      if dx * dx + dy * dy > disc.radius_squared { continue }
      set_ink(edit grid, (disc.x + dx).floor_mod(width), (disc.y + dy).floor_mod(height), disc.ink)
    }
  }
}

// Turns frame `step` into the next one, with no bands.
pub fn stir(edit grid: Bath, series: Series, step: Int) {
  motion = strokes.motion_at(grid.shape, series, step)
  carry(edit grid, motion.flow)
  if motion.disc is some(drop) { plain_lay(drop, edit grid) }
}

// The plain version of `find_strongest_inks`, for one cell.
pub fn strongest_ink(grid: Bath, x: Int, y: Int) -> Ink {
  require 0 <= x < grid.shape.width() and 0 <= y < grid.shape.height()

  var strongest: Ink = 0, most = grid.amounts[grid.shape.start_of(y, 0) + x]
  for ink in 1..ink_count {
    amount = grid.amounts[grid.shape.start_of(y, ink) + x]
    if amount > most { (strongest, most) = (ink, amount) }
  }

  strongest
}

// The plain version of `fingerprint.of_each`, for one bath.
pub fn plain_fingerprint(grid: Bath) -> u64 {
  var bytes = List<u8>()
  for amount in grid.amounts { bytes.put_le16(u16(amount)) }
  xxh.xxh64(bytes)
}

// Each row's characters and colors, leaving out the foreground of a space, which can't be seen.
pub fn looks(frame: tui.Frame) -> List<List<(Char, tui.Color, tui.Color?)>> {
  frame.runs().map(runs => runs.flat_map(run => run.text.char_list().map(mark => {
    foreground: tui.Color? = if mark == ' ' { none } else { run.style.color }
    (mark, run.style.background, foreground)
  })))
}

// The rows of a PNG that has no filters, and a stored block for each line.
pub fn png_pixels(file: [u8]) -> List<List<tui.Color>> {
  (width, height) = (Int(file.be32(16) else 0), Int(file.be32(20) else 0))
  (before_blocks, before_pixels, after_blocks) = (43, 6, 20)
  block_size = before_pixels + 3 * width
  expect file.size == before_blocks + height * block_size + after_blocks

  List.filled_by(height, y => List.filled_by(width, x => {
    at = before_blocks + y * block_size + before_pixels + 3 * x
    tui.Color.rgb(file[at], file[at + 1], file[at + 2])
  }))
}

// The two rows of pixels that each row of a colored terminal shows.
pub fn screen_pixels(frame: tui.Frame) -> List<List<tui.Color>> {
  looks(frame).flat_map(row => [row.map(look => look.1), row.map(look => look.2 else look.1)])
}

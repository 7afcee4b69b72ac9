import xxh
import extra/tui
import ./bath { Bath, Ink, ink_count }

// The plain version of `find_strongest_inks`, for one cell.
pub fn strongest_ink(grid: Bath, x: Int, y: Int) -> Ink {
  require 0 <= x < grid.shape.width() and 0 <= y < grid.shape.height()

  var strongest: Ink = 0, most = grid.amounts[grid.shape.start_of(y, 0) + x]
  for ink in 1..ink_count {
    amount = grid.amounts[grid.shape.start_of(y, ink) + x]
    if amount > most { (strongest, most) = (ink, amount) }
  }

  strongest
}

// The plain version of `fingerprint.of`.
pub fn plain_fingerprint(grid: Bath) -> u64 {
  var bytes = List<u8>()
  for amount in grid.amounts { bytes.put_le16(u16(amount)) }
  xxh.xxh64(bytes)
}

// Each row's characters and colors, leaving out the foreground of a space, which can't be seen.
pub fn looks(frame: tui.Frame) -> List<List<(Char, tui.Color, tui.Color?)>> {
  frame.runs().map(runs => runs.flat_map(run => run.text.char_list().map(mark => {
    foreground: tui.Color? = if mark == ' ' { none } else { run.style.color }
    (mark, run.style.background, foreground)
  })))
}

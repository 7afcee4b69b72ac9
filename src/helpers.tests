import ./bath { Bath, Ink, ink_count }

// The plain version of `find_strongest_inks`, for one cell.
pub fn strongest_ink(grid: Bath, x: Int, y: Int) -> Ink {
  require 0 <= x < grid.shape.width() and 0 <= y < grid.shape.height()

  var strongest: Ink = 0, most = grid.amounts[grid.shape.start_of(y, 0) + x]
  for ink in 1..ink_count {
    amount = grid.amounts[grid.shape.start_of(y, ink) + x]
    if amount > most { (strongest, most) = (ink, amount) }
  }

  strongest
}

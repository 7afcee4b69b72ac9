import ./bath { Bath }

// The plain version goes through the square around the disc, a cell at a time.
fn plain_lay(disc: Disc, edit grid: Bath) {
  (width, height, reach) = (grid.shape.width(), grid.shape.height(), disc.radius_squared.isqrt())
  for dy in -reach..=reach {
    for dx in -reach..=reach {
      if dx * dx + dy * dy > disc.radius_squared { continue }
      grid.set_ink((disc.x + dx).floor_mod(width), (disc.y + dy).floor_mod(height), disc.ink)
    }
  }
}

type Few = Int where 1 <= it <= 5

test "a disc of any size is the plain version's" (
  columns: Few,
  rows: Few,
  x: u8,
  y: u8,
  radius_squared: u8,
) {
  shape = Shape { columns, rows }
  disc = Disc { x: Int(x) % shape.width(), y: Int(y) % shape.height(), radius_squared, ink: 2 }
  var grid = Bath.clear(shape), expected = Bath.clear(shape)
  plain_lay(disc, edit expected)
  disc.lay(edit grid.amounts, 0, shape, proof_only(grid.amounts))
  expect grid == expected
}

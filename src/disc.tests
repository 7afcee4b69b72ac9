import ./bath { Bath }
import ./helpers { paper_bath, plain_lay }

type Few = Int where 1 <= it <= 5

test "a disc of any size is the plain version's" (
  columns: Few,
  rows: Few,
  x: u8,
  y: u8,
  radius_squared: u8,
) {
  shape = Shape { columns, rows }
  disc = Disc { x: Int(x) % shape.width(), y: Int(y) % shape.height(), radius_squared, ink: 2 }
  var grid = paper_bath(shape), expected = paper_bath(shape)
  plain_lay(disc, edit expected)
  disc.lay(edit grid.amounts, 0, shape, proof_only(grid.amounts))
  expect grid == expected
}

import ./helpers { bath_of, paper_bath, set_ink }

// The plain version follows one point, and stops as soon as it's inside a drop.
fn ink_under(drops: [Drop], cell_x: F64, cell_y: F64) -> Ink {
  var x = cell_x, y = cell_y
  for drop in reverse drops {
    (dx, dy) = (x - drop.x, y - drop.y)
    (distance_squared, radius_squared) = (dx * dx + dy * dy, drop.radius * drop.radius)
    if distance_squared <= radius_squared { return drop.ink }
    shrink = (1.0 - radius_squared / distance_squared).sqrt()
    (x, y) = (drop.x + dx * shrink, drop.y + dy * shrink)
  }

  0
}

fn plain_sprinkled(shape: Shape, seed: u64) -> Bath {
  drops = sprinkle(shape, seed)
  var grid = paper_bath(shape)
  for y in 0..shape.height() {
    for x in 0..shape.width() { set_ink(edit grid, x, y, ink_under(drops, F64(x), F64(y))) }
  }

  grid
}

type FewColumns = Int where 1 <= it <= 20
type FewRows = Int where 1 <= it <= 4

test "it pours the plain version's picture" (columns: FewColumns, rows: FewRows, seed: u64) {
  shape = Shape { columns, rows }
  var grid = bath_of(Pattern.sprinkled(shape, seed ^ 1))
  Pattern.sprinkled(shape, seed).pour(edit grid)
  expect grid == plain_sprinkled(shape, seed)
}

test "a later drop pushes an earlier one out into a ring of the same area" {
  drops = [
    Drop { x: 0.0, y: 0.0, radius: 4.0, ink: 1 },
    Drop { x: 0.0, y: 0.0, radius: 3.0, ink: 2 },
  ]
  expect [2.9, 3.1, 4.9, 5.1].map(x => ink_under(drops, x, 0.0)) == [2, 1, 1, 0]

  // The first cell is at the very center, where following it any further would divide by zero.
  var inks = [u8(9); 7]
  find_inks(drops, 7, 0, edit inks)
  expect inks[..] == List.filled_by(7, x => u8(ink_under(drops, F64(x), 0.0)))
}

test "a bare one is all paper" (columns: FewColumns, rows: FewRows) {
  shape = Shape { columns, rows }
  expect bath_of(Pattern.bare(shape)) == paper_bath(shape)
}

test "the seed decides the starting picture" {
  small = Shape { columns: 12, rows: 4 }
  expect Pattern.sprinkled(small, 1) == Pattern.sprinkled(small, 1)
  expect Pattern.sprinkled(small, 1) != Pattern.sprinkled(small, 2)
}

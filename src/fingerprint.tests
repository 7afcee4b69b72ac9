import random
import ./bath { Shape, full }
import ./helpers { plain_fingerprint }
import ./pattern { Pattern }

type FewColumns = Int where 1 <= it <= 40
type FewRows = Int where 1 <= it <= 3

test "it's the library's XXH64" (columns: FewColumns, rows: FewRows, seed: u64) {
  var rng = random.new(seed), grid = Bath.clear(Shape { columns, rows })
  for edit amount in grid.amounts { amount = i16(rng.between(0, full)) }
  expect of(grid) == plain_fingerprint(grid)
}

test "the fingerprint notices the lowest bit of any amount" (position: u16) {
  original = Pattern.sprinkled(Shape { columns: 12, rows: 4 }, 1).bath()
  var changed = copy original
  changed.amounts[Int(position) % changed.amounts.size] ^= 1
  expect of(changed) != of(original)
}

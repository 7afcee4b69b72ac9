import random
import ./bath { Shape, full }
import ./helpers { bath_of, paper_bath, plain_fingerprint }
import ./pattern { Pattern }

type FewColumns = Int where 1 <= it <= 40
type FewRows = Int where 1 <= it <= 4

fn of(grid: Bath) -> u64 { of_each([grid], Bands.for_cores(grid.shape, 1))[0] }

test "it's the library's XXH64, however the baths are cut" (
  columns: FewColumns,
  rows: FewRows,
  band_rows: FewRows,
  seed: u64,
) {
  shape = Shape { columns, rows }
  var rng = random.new(seed), grids = List.filled(rng.between(1, 3), paper_bath(shape))
  for edit grid in grids {
    for edit amount in grid.amounts { amount = i16(rng.between(0, full)) }
  }

  var baths = List<read Bath>()
  for grid in grids { baths.push(grid) }
  expect of_each(baths, Bands { shape, rows: band_rows }) == grids.map(plain_fingerprint)
}

test "the fingerprint notices the lowest bit of any amount" (position: u16) {
  original = bath_of(Pattern.sprinkled(Shape { columns: 12, rows: 4 }, 1))
  var changed = copy original
  changed.amounts[Int(position) % changed.amounts.size] ^= 1
  expect of(changed) != of(original)
}

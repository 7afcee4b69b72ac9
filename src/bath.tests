import random
import ./helpers { paper_bath, set_ink, strongest_ink }

const small = Shape { columns: 12, rows: 4 }

test "a clear bath is all paper, until a cell is given an ink" {
  var bath = paper_bath(small)
  set_ink(edit bath, 23, 15, 3)
  for y in 0..16 {
    for x in 0..24 {
      expect strongest_ink(bath, x, y) == if (x, y) == (23, 15) { 3 } else { 0 }
    }
  }

  expect bath.amounts.sum(amount => Int(amount)) == 24 * 16 * full
}

test "a row's strongest inks are the plain version's, even in ties" (seed: u64) {
  var rng = random.new(seed), bath = paper_bath(Shape { columns: 19, rows: 1 })
  for edit amount in bath.amounts { amount = [i16(0), 1, full][rng.below(3)] }
  var found = List.filled(rng.between(0, 38), u8(0))
  bath.find_strongest_inks(3, edit found)
  expect found == List.filled_by(found.size, x => u8(strongest_ink(bath, x, 3)))
}

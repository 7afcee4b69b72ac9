// The XXH64 hash of a bath's amounts, as little-endian bytes. It's written out here so that it can
// read the amounts where they are, and do half of its multiplying in vectors.
import cpu/simd512
import ./bath { Bath }
import ./stirrer { Bands }

const prime1: u64 = 0x9e37_79b1_85eb_ca87
const prime2: u64 = 0xc2b2_ae3d_27d4_eb4f
const prime3: u64 = 0x1656_67b1_9e37_79f9
const prime4: u64 = 0x85eb_ca77_c2b2_ae63

// A word is four amounts. A stripe is four words, one for each of the hash's running sums.
const word_size = 4
const stripe_size = 4 * word_size

type Sums = [u64; 4]
const first_sums: Sums = [prime1 +% prime2, prime2, 0, 0 -% prime1]

// Returns a hash of every amount in each of these baths, for telling frames apart.
//
// A hash has to go through a bath in order, but it's slow to bring a band over from the core that
// stirred it, and slower still to take it back. So the sums are passed along as in a relay: in each
// leg, every band's core adds its part of one bath, while the band before it starts on the next.
pub fn of_each(baths: [read Bath], bands: Bands) -> List<u64> {
  count = bands.count()
  var sums = List.filled(baths.size, first_sums), batons = List.filled(count, first_sums)
  for leg in 0..baths.size + count - 1 {
    batons.parallel_each((band, edit baton) => {
      turn = leg - band
      if 0 <= turn < baths.size {
        baton = absorb(sums[turn], stripes_in(baths[turn], band, bands))
      }
    })

    for band, baton in batons {
      if 0 <= leg - band < baths.size { sums[leg - band] = baton }
    }
  }

  List.filled_by(baths.size, turn => finish(sums[turn], baths[turn]))
}

// The stripes that end in a band.
fn stripes_in(bath: Bath, band: Int, bands: Bands) -> [i16] {
  end = min((band + 1) * bands.size(), bath.amounts.size)
  bath.amounts[(band * bands.size()).round_down(stripe_size)..end.round_down(stripe_size)]
}

// Words are multiplied a block at a time, this many blocks before they're added to the sums. That
// leaves the processor's one scalar multiplier free for the sums, which each wait for their last.
const block_size = 2 * stripe_size
const lead = 8

simd fn absorb(start: Sums, amounts: [i16]) -> Sums {
  require amounts.size % stripe_size == 0

  simd512.enable()
  var (a, b, c, d) = (start[0], start[1], start[2], start[3])
  var at: Size = 0
  if amounts.size >= lead * block_size {
    var products = [[u64(0); 8]; lead]
    for i in 0..lead { products[i] = products_at(amounts, i * block_size) }
    for ahead in lead..amounts.size / block_size {
      edit ready = products[ahead % lead]
      for i in [0, 4] {
        (a, b) = (mix(a, ready[i]), mix(b, ready[i + 1]))
        (c, d) = (mix(c, ready[i + 2]), mix(d, ready[i + 3]))
      }

      ready = products_at(amounts, ahead * block_size)
    }

    at = amounts.size.round_down(block_size) - lead * block_size
  }

  for stripe in at..amounts.size by stripe_size {
    (a, b) = (mix(a, product_at(amounts, stripe)), mix(b, product_at(amounts, stripe + 4)))
    (c, d) = (mix(c, product_at(amounts, stripe + 8)), mix(d, product_at(amounts, stripe + 12)))
  }

  [a, b, c, d]
}

inline fn mix(sum: u64, product: u64) -> u64 { (sum +% product).rotate_left(31) *% prime1 }

inline fn products_at(amounts: [i16], at: Int) -> [u64; 8] {
  block = amounts[at..][..block_size]
  var bytes = [u8(0); 2 * block_size], products = [u64(0); 8]
  for k in 0..block_size { bytes.store_le16(2 * k, u16.wrap(block[k])) }
  for k in 0..8 { products[k] = bytes.load_le64(8 * k) *% prime2 }
  products
}

inline fn product_at(amounts: [i16], at: Int) -> u64 {
  var word: u64 = 0
  for k in 0..word_size { word |= u64(u16.wrap(amounts[at + k])) << (16 * k) }
  word *% prime2
}

// `sums` has had all the bath's whole stripes. There's always one, and what's left is whole words.
fn finish(sums: Sums, bath: Bath) -> u64 {
  var hash: u64 = 0
  for i, turn in [1, 7, 12, 18] { hash +%= sums[i].rotate_left(turn) }
  for sum in sums { hash = (hash ^ mix(0, sum *% prime2)) *% prime1 +% prime4 }

  size = bath.amounts.size
  hash +%= u64(2 * size)
  for at in size.round_down(stripe_size)..size by word_size {
    hash = (hash ^ mix(0, product_at(bath.amounts, at))).rotate_left(27) *% prime1 +% prime4
  }

  hash = (hash ^ (hash >> 33)) *% prime2
  hash = (hash ^ (hash >> 29)) *% prime3
  hash ^ (hash >> 32)
}

// The arithmetic of a step, on 32 cells at once. It's all 16-bit fixed point, which runs in vectors
// and gives the same bits every time.
//
// Each cell takes what was just upstream of it, from a quartic through its five nearest cells.
// Straight lines between two cells would turn the bath to mud within a stroke or two, so the blur
// is mixed in separately.
part proofs/blend

import ./bath { Ink, full, ink_count }
import ./model { is_ink, moved, product, weight }

// A number between -1 and 1, in units of 2^-15.
pub type Fraction = i16 where it > -32768

// The share of each neighbor that bleeds into a cell in every step, even in still water. The
// quartic gets what's left after twice that goes to each side, so that no ripple can grow.
pub const blur: i16 = 128
const quartic_share = 32768 - 4 * Int(blur)
pub const sixth = i16(quartic_share / 6)
pub const twenty_fourth = i16(quartic_share / 24)

// Up to this speed, the outer two cells' weights are too small to change any amount.
pub const slow_speed = 18

pub const lanes = 32

pub type Lanes = [i16; lanes]
pub type Inks = [Lanes; ink_count]

// How far each cell moves toward the amounts two before it, one before it, one after it and two
// after it. All the inks share these.
type Weights = [Lanes; 4]

// Some columns' entries in one current, and their weights in the row that's being moved that way.
pub data Stream { by_column: Lanes, weights: Weights }

pub spec fn Stream.speed(self, k: Int, factor: Int) -> Int {
  require 0 <= k < lanes

  product(@by_column[k], factor)
}

// Whether each entry is a Fraction, and is no larger than `most`, whatever its sign.
pub spec fn is_within(entries: Lanes, most: u16) -> Bool {
  every k in 0..lanes { entries[k] > -32768 and -Int(most) <= entries[k] <= most }
}

// Whether it's ready to move a row whose entry is `factor`. Slow water needs no outer weights.
pub spec fn Stream.is_weighed(self, most: u16, factor: Fraction) -> Bool {
  opaque

  every k in 0..lanes {
    speed = @speed(k, factor)
    -32767 <= speed <= 32767
      and @weights[1][k] == weight(speed, -1)
      and @weights[2][k] == weight(speed, 1)
      and if is_slow(most, factor) {
        -slow_speed <= speed <= slow_speed
      } else {
        @weights[0][k] == weight(speed, -2) and @weights[3][k] == weight(speed, 2)
      }
  }
}

pub inline fn peak(entries: Lanes) -> u16 {
  proved require every k in 0..lanes { entries[k] > -32768 }
  claim is_within(entries, result)

  var most: u16 = 0
  for k in 0..lanes { most = max(most, entries[k].abs()) }
  most
}

// Multiplies by a fraction, and rounds. Only -1 times -1 would wrap.
inline fn times(a: i16, b: i16) -> i16 {
  claim if a > -32768 or b > -32768 { result == product(a, b) }

  i16.wrap((i32(a) * i32(b) + (1 << 14)) >> 15)
}

inline fn is_slow(most: u16, factor: Fraction) -> Bool {
  Int(most) * factor.abs() <= slow_speed << 15
}

pub inline fn Stream.weigh(edit self, most: u16, factor: Fraction) {
  proved require is_within(@by_column, most)
  claim @by_column == old @by_column and @is_weighed(most, factor)

  if is_slow(most, factor) {
    for k in 0..lanes {
      invariant every j in 0..k {
        speed = @speed(j, factor)
        -slow_speed <= speed <= slow_speed
          and @weights[1][j] == weight(speed, -1)
          and @weights[2][j] == weight(speed, 1)
      }

      proof slow_water_is_slow(@by_column[k], most, factor)
      (@weights[1][k], @weights[2][k]) = slow_weights_at(times(@by_column[k], factor))
    }

    return
  }

  for k in 0..lanes {
    (@weights[0][k], @weights[1][k], @weights[2][k], @weights[3][k]) =
      weights_at(times(@by_column[k], factor))
  }
}

// These are Lagrange's weights for the point `speed` cells upstream.
inline fn weights_at(speed: i16) -> (i16, i16, i16, i16) {
  proved require speed > -32768
  claim result.0 == weight(speed, -2) and result.1 == weight(speed, -1)
  claim result.2 == weight(speed, 1) and result.3 == weight(speed, 2)

  proof weights_are_small(speed)
  squared = times(speed, speed)
  inner = 4 * sixth -% times(squared, sixth)
  outer = times(squared, twenty_fourth) -% twenty_fourth
  (inner_even, inner_odd) = (times(squared, inner) +% blur, times(speed, inner))
  (outer_even, outer_odd) = (times(squared, outer), times(speed, outer +% outer))
  (
    outer_even +% outer_odd,
    inner_even +% inner_odd,
    inner_even -% inner_odd,
    outer_even -% outer_odd,
  )
}

// In slow water the speed's square rounds to 0, and only the inner two weights are used.
inline fn slow_weights_at(speed: i16) -> (i16, i16) {
  proved require -slow_speed <= speed <= slow_speed
  claim result.0 == weight(speed, -1) and result.1 == weight(speed, 1)

  inner_odd = times(speed, 4 * sixth)
  (blur +% inner_odd, blur -% inner_odd)
}

// Some cells, between those that are one and two before them and one and two after.
pub type Near = [Lanes; 5]

pub spec fn are_ink(near: Near) -> Bool {
  every i in 0..5 { is_ink(near[i]) }
}

// What the model makes of the middle cell in one lane.
pub spec fn Stream.moved_at(self, k: Int, factor: Int, near: Near) -> i16 {
  require 0 <= k < lanes

  moved(@speed(k, factor), near[0][k], near[1][k], near[2][k], near[3][k], near[4][k])
}

pub spec fn Stream.is_blend(self, blended: Lanes, factor: Int, near: Near) -> Bool {
  every k in 0..lanes { blended[k] == @moved_at(k, factor, near) }
}

// Moves each ink's cells, which `near` gives.
pub inline fn Stream.blend(self, most: u16, factor: Fraction, near: fn(Ink) -> Near) -> Inks {
  proved require @is_weighed(most, factor)
  proved require every ink in 0..ink_count { are_ink(near(ink)) }
  claim every ink in 0..ink_count { @is_blend(result[ink], factor, near(ink)) }

  var blended: Inks = [[0; lanes]; ink_count]
  if is_slow(most, factor) {
    for ink in 0..ink_count { blended[ink] = @blend_slow(most, factor, near(ink)) }
  } else {
    for ink in 0..ink_count { blended[ink] = @blend_fast(most, factor, near(ink)) }
  }

  blended
}

// It adds up differences from the middle one, so flat color stays exactly flat. Amounts have 14
// bits, which leaves room for the quartic to overshoot at a sharp edge without wrapping, and the
// overshoot is then cut off.
//
// The weights already have all that the arithmetic needs. Here and in `blend_slow`, `_most` and
// `_factor` are only for the claims, which have to say what row the stream was weighed for.
inline fn Stream.blend_fast(self, _most: u16, _factor: Fraction, near: Near) -> Lanes {
  proved require @is_weighed(_most, _factor) and not is_slow(_most, _factor) and are_ink(near)
  claim @is_blend(result, _factor, near)

  var blended: Lanes = [0; lanes]
  for k in 0..lanes {
    proof sum_fits(@speed(k, _factor), near, k)
    here = near[2][k]
    before = @pull(0, k, near[0][k], here) +% @pull(1, k, near[1][k], here)
    after = @pull(2, k, near[3][k], here) +% @pull(3, k, near[4][k], here)
    blended[k] = (here +% before +% after).clamp(0, full)
    prove blended[k] == @moved_at(k, _factor, near)
  }

  blended
}

// The two weights are small and positive, so nothing overshoots.
inline fn Stream.blend_slow(self, _most: u16, _factor: Fraction, near: Near) -> Lanes {
  proved require @is_weighed(_most, _factor) and is_slow(_most, _factor) and are_ink(near)
  claim @is_blend(result, _factor, near)

  var blended: Lanes = [0; lanes]
  for k in 0..lanes {
    proof slow_water_needs_two(@speed(k, _factor), near, k)
    here = near[2][k]
    blended[k] = here +% @pull(1, k, near[1][k], here) +% @pull(2, k, near[3][k], here)
  }

  blended
}

// How far a cell moves toward one of its four neighbors.
inline fn Stream.pull(self, which: Int, k: Int, neighbor: i16, here: i16) -> i16 {
  require 0 <= which < 4 and 0 <= k < lanes
  proved require 0 <= neighbor <= full and 0 <= here <= full
  claim result == product(neighbor - here, @weights[which][k])

  times(neighbor -% here, @weights[which][k])
}

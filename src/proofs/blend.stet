// Why the wrapping sums never wrap, and why slow water can take a shortcut.
part of blend

proof fn weights_are_small(speed: Int) {
  require -32767 <= speed <= 32767
  claim -4100 <= weight(speed, -2) <= 4100 and -4100 <= weight(speed, 2) <= 4100
  claim -22000 <= weight(speed, -1) <= 32767 and -22000 <= weight(speed, 1) <= 32767
  claim 0 <= weight(speed, -1) + weight(speed, 1) <= 34000
}

// How far a cell can move toward one neighbor.
proof fn pull_is_within(neighbor: Int, here: Int, share: Int) {
  require 0 <= neighbor <= full and 0 <= here <= full
  claim product(neighbor - here, share) * 32768 <= full * share.abs() + 16384
  claim product(neighbor - here, share) * 32768 >= -full * share.abs() - 16384
  claim product(neighbor - here, share) * 32768
    <= (full - here) * max(share, 0) + here * max(-share, 0) + 16384
}

proof fn sum_fits(speed: Int, near: Near, k: Int) {
  require -32767 <= speed <= 32767
  require are_ink(near) and 0 <= k < lanes

  spec here = near[2][k]

  spec first = product(near[0][k] - here, weight(speed, -2))
  spec second = product(near[1][k] - here, weight(speed, -1))
  spec third = product(near[3][k] - here, weight(speed, 1))
  spec fourth = product(near[4][k] - here, weight(speed, 2))
  claim -32768 <= first + second <= 32767 and -32768 <= third + fourth <= 32767
  claim -32768 <= here + first + second <= 32767
  claim -32768 <= here + first + second + third + fourth <= 32767

  weights_are_small(speed)
  pull_is_within(near[0][k], here, weight(speed, -2))
  pull_is_within(near[1][k], here, weight(speed, -1))
  pull_is_within(near[3][k], here, weight(speed, 1))
  pull_is_within(near[4][k], here, weight(speed, 2))
}

proof fn slow_water_is_slow(entry: i16, most: u16, factor: Fraction) {
  require -Int(most) <= entry <= most and is_slow(most, factor)
  claim -slow_speed <= product(entry, factor) <= slow_speed
}

proof fn slow_weights_are_small(speed: Int) {
  require -slow_speed <= speed <= slow_speed
  claim -1 <= weight(speed, -2) <= 1 and -1 <= weight(speed, 2) <= 1
  claim 0 <= weight(speed, -1) <= 140 and 0 <= weight(speed, 1) <= 140
}

proof fn slow_pull_is_small(difference: Int, share: Int) {
  require 0 <= share <= 140
  claim min(difference, 0) <= 2 * product(difference, share) <= max(difference, 0)
}

proof fn least_pull_is_none(difference: Int, share: Int) {
  require -full <= difference <= full and -1 <= share <= 1
  claim product(difference, share) == 0
}

proof fn slow_water_needs_two(speed: Int, near: Near, k: Int) {
  require -slow_speed <= speed <= slow_speed
  require are_ink(near) and 0 <= k < lanes

  spec here = near[2][k]

  spec before = product(near[1][k] - here, weight(speed, -1))
  spec after = product(near[3][k] - here, weight(speed, 1))
  claim 0 <= here + before <= full
  claim moved(speed, near[0][k], near[1][k], here, near[3][k], near[4][k]) == here + before + after

  slow_weights_are_small(speed)
  least_pull_is_none(near[0][k] - here, weight(speed, -2))
  slow_pull_is_small(near[1][k] - here, weight(speed, -1))
}

// The arithmetic of binomial checkpointing (Griewank, 1992): how few forward steps can show a
// stretch of frames last to first, and where the next snapshot has to go to get there.
//
// A stretch begins at a snapshot, and its slots include the one that holds that snapshot.
part proofs/binomial

pub const slot_count = 8

pub type Slots = Int where 1 <= it <= slot_count

// The most frames that these slots can reverse if no step is taken more than `repeats` times. It's
// the binomial coefficient C(slots + repeats, slots), by Pascal's rule.
pub spec fn reach(slots: Int, repeats: Int) -> Int {
  decreases max(slots, 0) + max(repeats + 1, 0)
  claim result >= if repeats < 0 { 0 } else { 1 }

  if repeats < 0 { return 0 }
  if slots <= 0 { return 1 }
  reach(slots - 1, repeats) + reach(slots, repeats - 1)
}

// The least `repeats` whose reach covers the frames.
pub spec fn repeats_needed(frames: Int, slots: Int) -> Int {
  decreases max(frames, 0)
  claim result >= 0

  if frames <= 1 { return 0 }
  fewer = repeats_needed(frames - 1, slots)
  if frames <= reach(slots, fewer) { fewer } else { fewer + 1 }
}

// Griewank's minimum, r * frames - C(slots + r, slots + 1), where r is the repeats needed.
pub spec fn known_minimum(frames: Int, slots: Int) -> Int {
  repeats = repeats_needed(frames, slots)
  repeats * frames - reach(slots + 1, repeats - 1)
}

// What it costs to step `distance` frames in, take a snapshot, reverse the rest with the other
// slots, and then reverse the frames that were passed over.
pub spec fn split_cost(frames: Int, slots: Int, distance: Int) -> Int {
  distance + known_minimum(frames - distance, slots - 1) + known_minimum(distance, slots)
}

// With no slot to spare, the only place to stop is the last frame, which needs no snapshot.
pub spec fn can_split(frames: Int, slots: Int, distance: Int) -> Bool {
  1 <= distance < frames and (slots > 1 or distance == frames - 1)
}

// Returns how many steps to take from the start of a stretch before the next snapshot.
pub fn best_split(frames: Int, slots: Slots) -> Int {
  require frames >= 2
  claim can_split(frames, slots, result)
  claim split_cost(frames, slots, result) == known_minimum(frames, slots)

  if slots == 1 {
    proof one_slot_splits_at_the_end(frames)
    return frames - 1
  }

  // This is one diagonal of Pascal's triangle, which moves on until the next would cover the
  // frames.
  var reaches = [1; slot_count + 1]
  spec var repeats = 0
  loop {
    decreases frames - reaches[slots]
    invariant every i in 0..=slot_count { reaches[i] == reach(i, repeats) }

    var next = reaches
    for i in 1..=slot_count {
      invariant every j in 0..i { next[j] == reach(j, repeats + 1) }

      next[i] = next[i - 1] + reaches[i]
    }

    if next[slots] >= frames { break }
    reaches = next
    spec repeats += 1
  }

  distance = min(reaches[slots], frames - reaches[slots - 1])
  proof split_is_exact(frames, slots, repeats, distance)
  distance
}

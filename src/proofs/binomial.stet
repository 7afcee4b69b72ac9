// Why the split is the best one. Each number of repeats gives a straight line in the number of
// frames. The minimum is the highest of those lines, and a split adds two of them up to a third.
part of binomial

spec fn line(frames: Int, slots: Int, repeats: Int) -> Int {
  repeats * frames - reach(slots + 1, repeats - 1)
}

// Whether there's a slot for the stretch, or it's a lone frame that needs none.
spec fn is_reversible(frames: Int, slots: Int) -> Bool {
  (frames >= 1 and slots >= 1) or (frames == 1 and slots == 0)
}

proof fn no_repeats_reach_one(slots: Int) {
  decreases max(slots, 0)
  claim reach(slots, 0) == 1

  if slots > 0 { no_repeats_reach_one(slots - 1) }
}

proof fn reach_grows(slots: Int, low: Int, high: Int) {
  require low <= high
  decreases high - low
  claim reach(slots, low) <= reach(slots, high)

  if low < high { reach_grows(slots, low, high - 1) }
}

proof fn repeats_are_just_enough(frames: Int, slots: Int) {
  require is_reversible(frames, slots)
  decreases frames
  claim reach(slots, repeats_needed(frames, slots) - 1) < frames
  claim frames <= reach(slots, repeats_needed(frames, slots))

  if frames > 1 { repeats_are_just_enough(frames - 1, slots) }
}

// A line is the highest one for the frames between its reach and the one before.
proof fn line_is_highest(frames: Int, slots: Int, best: Int, other: Int) {
  require slots >= 0 and best >= 0 and other >= 0
  require reach(slots, best - 1) <= frames <= reach(slots, best)
  decreases (best - other).abs()
  claim line(frames, slots, other) <= line(frames, slots, best)

  if other < best {
    line_is_highest(frames, slots, best, other + 1)
    reach_grows(slots, other, best - 1)
  } else if other > best {
    line_is_highest(frames, slots, best, other - 1)
    reach_grows(slots, best, other - 1)
  }
}

proof fn minimum_is_highest_line(frames: Int, slots: Int, repeats: Int) {
  require is_reversible(frames, slots) and repeats >= 0
  claim line(frames, slots, repeats) <= known_minimum(frames, slots)
  claim if reach(slots, repeats - 1) <= frames <= reach(slots, repeats) {
    line(frames, slots, repeats) == known_minimum(frames, slots)
  }

  needed = repeats_needed(frames, slots)
  repeats_are_just_enough(frames, slots)
  line_is_highest(frames, slots, needed, repeats)
  if reach(slots, repeats - 1) <= frames <= reach(slots, repeats) {
    line_is_highest(frames, slots, repeats, needed)
  }
}

// This is the heart of it, and is just Pascal's rule. A split is exact when both parts are on their
// highest lines, and otherwise it costs more.
proof fn lines_add_up(frames: Int, slots: Int, repeats: Int, distance: Int) {
  require slots >= 1 and repeats >= 0
  claim distance + line(frames - distance, slots - 1, repeats + 1) + line(distance, slots, repeats)
    == line(frames, slots, repeats + 1)
}

proof fn split_is_exact(frames: Int, slots: Int, repeats: Int, distance: Int) {
  require slots >= 1 and repeats >= 0
  require reach(slots, repeats) < frames <= reach(slots, repeats + 1)
  require distance == min(reach(slots, repeats), frames - reach(slots - 1, repeats))
  claim can_split(frames, slots, distance)
  claim split_cost(frames, slots, distance) == known_minimum(frames, slots)

  minimum_is_highest_line(frames, slots, repeats + 1)
  minimum_is_highest_line(distance, slots, repeats)
  minimum_is_highest_line(frames - distance, slots - 1, repeats + 1)
  lines_add_up(frames, slots, repeats, distance)  // This joins the two parts.
}

proof fn one_slot_splits_at_the_end(frames: Int) {
  require frames >= 2
  claim split_cost(frames, 1, frames - 1) == known_minimum(frames, 1)

  repeats_are_just_enough(frames, 1)
  repeats = repeats_needed(frames, 1) - 1
  split_is_exact(frames, 1, repeats, frames - 1)
}

// The formula really is a minimum: wherever else the snapshot went, it would cost at least as much.
pub proof fn no_split_does_better(frames: Int, slots: Int, distance: Int) {
  require slots >= 1 and can_split(frames, slots, distance)
  claim split_cost(frames, slots, distance) >= known_minimum(frames, slots)

  no_repeats_reach_one(slots)
  repeats = repeats_needed(frames, slots) - 1
  minimum_is_highest_line(distance, slots, repeats)
  minimum_is_highest_line(frames - distance, slots - 1, repeats + 1)
  lines_add_up(frames, slots, repeats, distance)  // This joins the two parts.
}

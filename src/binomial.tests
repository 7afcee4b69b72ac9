// Finds the fewest steps for each number of frames by trying every split, with no binomials.
fn cheapest_by_search(max_frames: Int, slots: Int) -> List<Int> {
  if slots == 1 {
    return List.filled_by(max_frames + 1, frames => frames * (frames - 1) / 2)
  }

  with_one_less = cheapest_by_search(max_frames, slots - 1)
  var cheapest: List<Int> = [0, 0]
  for frames in 2..=max_frames {
    var best = Int.max_value()
    for distance in 1..frames {
      best = min(best, distance + with_one_less[frames - distance] + cheapest[distance])
    }

    cheapest.push(best)
  }

  cheapest
}

test "no other split is cheaper than the one that's chosen" {
  slots = each(2..=slot_count)
  cheapest = cheapest_by_search(200, slots)
  with_one_less = cheapest_by_search(200, slots - 1)
  for frames in 2..=200 {
    distance = best_split(frames, slots)
    expect distance + with_one_less[frames - distance] + cheapest[distance] == cheapest[frames]
  }
}

test "with one slot, it steps all the way to the last frame" {
  expect best_split(2, 1) == 1 and best_split(1000, 1) == 999
}

test "a stretch that's exactly a binomial coefficient splits by Pascal's rule" {
  expect best_split(1287, 8) == 495  // C(13, 8) = C(12, 8) + C(12, 7)
}

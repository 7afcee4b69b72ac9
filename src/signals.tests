test "only its own group is interrupted, and only in the foreground of a terminal" {
  expect foreground_group("70 (main) S 60 61 50 34816 61 4194304 100\n", 70) == 61
  expect foreground_group("70 (a) S 1 2 3 4 2) S 60 61 50 34816 61 4194304\n", 70) == 61

  for stat in [
    "70 (main) S 60 61 50 34816 50 4194304\n",  // in the background
    "70 (main) S 60 61 50 0 -1 4194304\n",      // with no terminal of its own
    "70 (main) S 0 0 0 34816 0 4194304\n",      // in a group that's outside its container
    "70 (main) S 1 1 1 34816 1 4194304\n",      // To signal group 1 is to signal everything.
    "71 (main) S 60 61 50 34816 61 4194304\n",  // as another container numbers it
    "70 (main) S 60 61",
    "",
  ] {
    expect foreground_group(stat, 70) is none
  }
}

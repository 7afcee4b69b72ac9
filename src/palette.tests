fn background_of(mix: Int, support: ColorSupport) -> Text {
  colors = Palette.new(0, support)
  colors.pens[colors.pen_of_mix[mix]].background
}

test "a mix gets the nearest color that the terminal has" {
  (all_dark, mostly_dark) = (1 + 5 + 25 + 125, 5 + 25 + 125)
  expect background_of(0, :true_color) == "48;2;245;237;214"
  expect background_of(all_dark, :true_color) == "48;2;24;44;88"
  expect background_of(mostly_dark, :true_color) == "48;2;79;92;119"
  expect background_of(all_dark, :ansi256) == "48;5;17"
  expect background_of(mostly_dark, :ansi16) == "44"
}

test "the five inks can be told apart in every set, on every terminal" {
  colors = Palette.new(u64(each(0..4)), each(ColorSupport.true_color, :ansi256, :ansi16))
  expect Set.of(List.filled_by(5, ink => colors.pen_of_mix[ink * 156])).size == 5
}

test "each channel goes to the nearest level of the cube" {
  levels = [0, 95, 135, 175, 215, 255]
  for channel in 0..256 {
    error = (levels[cube_level(channel)] - channel).abs()
    expect levels.all(level => (level - channel).abs() >= error)
  }
}

// The inks' colors, and the nearest that a terminal can show. A pixel covers four cells, and takes
// the average color of their strongest inks, which keeps edges crisp and smooth as the ink blurs.
import colors { ColorSupport }
import ./bath { Ink, ink_count }
import ./png { Color }

// The strongest inks of a pixel's four cells, as the digits of a number in base five.
pub const mix_count = ink_count * ink_count * ink_count * ink_count

// Each has the paper, and then a dark, a cool, a warm and a bright ink.
const ink_sets: [[u32; ink_count]; 4] = [
  [0xf5edd6, 0x182c58, 0x268a94, 0xce4830, 0xe8ac3e],
  [0xf6efe2, 0x3a1a38, 0x4f8f78, 0xc23a5c, 0xf0b878],
  [0xeef2ee, 0x10243e, 0x2a6fb0, 0xe87a50, 0x8fd0cc],
  [0xf2ecd0, 0x22301f, 0x5c8a4a, 0x9c2f22, 0xdca83a],
]

// With sixteen colors, those are white, blue, cyan, red and yellow.
const basic_colors = [7, 4, 6, 1, 3]

// What goes between ESC [ and m to choose a color.
pub data Pen { foreground: Text, background: Text }

// Mixes that look alike share a pen, so that the painter doesn't change to it twice.
pub type Palette { pub readonly pens: List<Pen>, pub readonly pen_of_mix: List<u8> }

// There's none if the terminal has no colors.
pub fn Palette.for_terminal(seed: u64, support: ColorSupport) -> Palette? {
  if support is :no_color | :plain { none } else { Palette.new(seed, support) }
}

pub fn Palette.new(seed: u64, support: ColorSupport) -> Palette {
  ink_set = ink_set_for(seed)
  var pens = List<Pen>(), pen_of_mix = List<u8>()
  for mix in 0..mix_count {
    pen = pen_for(inks_of(mix), ink_set, support)
    pens.push_unique(pen)
    pen_of_mix.push(u8(pens.find(pen) else panic("the pen was just added")))
  }

  Palette { pens, pen_of_mix }
}

// A full-color terminal's palette, and the color of each of its pens.
pub fn in_full_color(seed: u64) -> (Palette, List<Color>) {
  palette = Palette.new(seed, :true_color)
  var colors = List.filled(palette.pens.size, [u8(0); 3])
  for mix, pen in palette.pen_of_mix { colors[pen] = color_of(inks_of(mix), ink_set_for(seed)) }
  (palette, colors)
}

fn ink_set_for(seed: u64) -> [u32; ink_count] { ink_sets[Int(seed % u64(ink_sets.size))] }

fn inks_of(mix: Int) -> [Ink; 4] {
  require mix >= 0

  n = ink_count
  [mix % n, mix / n % n, mix / (n * n) % n, mix / (n * n * n) % n]
}

fn pen_for(inks: [Ink; 4], ink_set: [u32; ink_count], support: ColorSupport) -> Pen {
  [red, green, blue] = color_of(inks, ink_set)
  match support {
    :true_color => extended_pen("2;{red};{green};{blue}")
    :ansi256 => extended_pen("5;{nearest_of_256(red, green, blue)}")
    :ansi16 | :no_color | :plain => {
      commonest = inks.max_by(ink => inks.count(other => other == ink)) else panic("there are four")
      Pen { foreground: "3{basic_colors[commonest]}", background: "4{basic_colors[commonest]}" }
    }
  }
}

fn extended_pen(color: Str) -> Pen { Pen { foreground: "38;{color}", background: "48;{color}" } }

fn color_of(inks: [Ink; 4], ink_set: [u32; ink_count]) -> Color {
  [average(inks, ink_set, 16), average(inks, ink_set, 8), average(inks, ink_set, 0)]
}

fn average(inks: [Ink; 4], ink_set: [u32; ink_count], shift: Int) -> u8 {
  u8(inks.sum(ink => Int((ink_set[ink] >> shift) & 0xff)) / inks.size)
}

// It only looks in the 6 by 6 by 6 cube, since the grays would dull the blends.
fn nearest_of_256(red: Int, green: Int, blue: Int) -> Int {
  16 + 36 * cube_level(red) + 6 * cube_level(green) + cube_level(blue)
}

// The cube's levels are 0, 95, 135, 175, 215 and 255.
fn cube_level(channel: Int) -> Int {
  if channel < 48 { 0 } else if channel < 115 { 1 } else { (channel - 35) / 40 }
}

// Turns a bath into the bytes that draw it. It goes a row at a time and keeps nothing from one
// frame to the next, so there's no further copy of the picture, and equal baths give equal bytes.
import colors { ColorSupport }
import ./bath { Bath, cells_per_column, cells_per_row, ink_count }
import ./palette { Palette }

// Without color, each ink has a character.
const ink_marks = " @+#."

pub type Painter { palette: Palette? }

pub fn Painter.new(seed: u64, support: ColorSupport) -> Painter {
  Painter { palette: if support is :no_color | :plain { none } else { Palette.new(seed, support) } }
}

// Draws this many columns and rows of the bath, at the top left of the screen.
pub fn Painter.paint(self, bath: Bath, columns: Int, rows: Int, edit out: Text) {
  require 0 <= columns <= bath.shape.columns and 0 <= rows <= bath.shape.rows

  width = columns * cells_per_column
  var inks = List.filled(cells_per_row * width, u8(0))
  for row in 0..rows {
    for line in 0..cells_per_row {
      bath.find_strongest_inks(row * cells_per_row + line, edit inks[line * width..][..width])
    }

    out.add("\x1b[{row + 1}H")
    if @palette is some(colors) {
      paint_row(inks, colors, edit out)
    } else {
      for x in 0..width by cells_per_column { out.push(ink_marks[inks[width + x]]) }
    }
  }
}

// A character is a lower half block, whose background is the upper pixel. The terminal takes longer
// to read a frame than the bath takes to stir, so a color is only sent when it changes.
fn paint_row(inks: [u8], colors: Palette, edit out: Text) {
  width = inks.size / cells_per_row
  var background = -1, foreground = -1
  for x in 0..width by cells_per_column {
    upper = Int(colors.pen_of_mix[mix_at(inks, width, x)])
    lower = Int(colors.pen_of_mix[mix_at(inks, width, 2 * width + x)])
    needs_foreground = lower != upper and lower != foreground
    if upper != background and needs_foreground {
      out.add("\x1b[{colors.pens[upper].background};{colors.pens[lower].foreground}m")
    } else if upper != background {
      out.add("\x1b[{colors.pens[upper].background}m")
    } else if needs_foreground {
      out.add("\x1b[{colors.pens[lower].foreground}m")
    }

    background = upper
    if needs_foreground { foreground = lower }
    if lower == upper { out.push(' ') } else { out.add("▄") }
  }

  out.add("\x1b[m")
}

// The mix of the two by two cells whose top left is at this position.
inline fn mix_at(inks: [u8], width: Int, at: Int) -> Int {
  var mix = 0
  for offset in [0, 1, width, width + 1] { mix = mix * ink_count + inks[at + offset] }
  mix
}

// Turns a bath into the bytes that draw it. A terminal takes longer to read a frame than the bath
// takes to stir, so it's only sent the characters that have changed, and a color only when it
// changes.
import colors { ColorSupport }
import ./bath { Bath, cells_per_column, cells_per_row, ink_count }
import ./palette { Palette, Pen }

// Without color, each ink has a character.
const ink_marks = " @+#."

// The pens of a character's two pixels. With color it's a lower half block, on the upper pixel's
// background.
data Glyph { upper: u8, lower: u8 }

// No palette has this many pens, since four cells of five inks make only 70 different mixes.
const no_pen: u8 = 255

// It draws in a window at the top left of the screen, which shows the top left of the bath.
pub type Painter {
  palette: Palette?,
  columns: Size = 0,
  rows: Size = 0,
  on_screen: List<Glyph> = [],
}

pub fn Painter.new(seed: u64, support: ColorSupport) -> Painter {
  Painter { palette: if support is :no_color | :plain { none } else { Palette.new(seed, support) } }
}

// Sets the window's size, and forgets what's in it, so that the next frame is sent whole.
pub fn Painter.reset(edit self, columns: Size, rows: Size) {
  (@columns, @rows) = (columns, rows)
  @on_screen = List.filled(columns * rows, Glyph { upper: no_pen, lower: no_pen })
}

pub fn Painter.paint(edit self, bath: Bath, edit out: Text) {
  require @columns <= bath.shape.columns and @rows <= bath.shape.rows

  width = @columns * cells_per_column
  var inks = List.filled(cells_per_row * width, u8(0))
  var brush = Brush {}
  for row in 0..@rows {
    for line in 0..cells_per_row {
      bath.find_strongest_inks(row * cells_per_row + line, edit inks[line * width..][..width])
    }

    var cursor: Int? = none
    for column, edit on_screen in @on_screen[row * @columns..][..@columns] {
      glyph = glyph_at(inks, width, column * cells_per_column, @palette)
      if glyph == on_screen { continue }

      move_cursor(cursor, column, row, edit out)
      if @palette is some(colors) {
        brush.paint(glyph, colors.pens, edit out)
      } else {
        out.push(ink_marks[glyph.upper])
      }

      (on_screen, cursor) = (glyph, column + 1)
    }
  }

  out.add("\x1b[m")
}

// `inks` has the four lines of cells under a row of characters. Without a palette, a glyph is just
// the ink of one cell near the middle.
inline fn glyph_at(inks: [u8], width: Int, x: Int, palette: Palette?) -> Glyph {
  some(colors) = palette else return Glyph { upper: inks[width + x], lower: 0 }
  Glyph {
    upper: colors.pen_of_mix[mix_at(inks, width, x)],
    lower: colors.pen_of_mix[mix_at(inks, width, 2 * width + x)],
  }
}

// The mix of the two by two cells whose top left is at this position.
inline fn mix_at(inks: [u8], width: Int, at: Int) -> Int {
  var mix = 0
  for offset in [0, 1, width, width + 1] { mix = mix * ink_count + inks[at + offset] }
  mix
}

// `from` is the cursor's column, if it's already in this row.
fn move_cursor(from: Int?, column: Int, row: Int, edit out: Text) {
  match from {
    none => out.add("\x1b[{row + 1};{column + 1}H")
    some(start) => if start < column { out.add("\x1b[{column - start}C") }
  }
}

// The pens that the terminal has been told to use.
type Brush { background: u8 = no_pen, foreground: u8 = no_pen }

fn Brush.paint(edit self, glyph: Glyph, pens: [Pen], edit out: Text) {
  is_flat = glyph.upper == glyph.lower
  needs_background = glyph.upper != @background
  needs_foreground = not is_flat and glyph.lower != @foreground
  if needs_background and needs_foreground {
    out.add("\x1b[{pens[glyph.upper].background};{pens[glyph.lower].foreground}m")
  } else if needs_background {
    out.add("\x1b[{pens[glyph.upper].background}m")
  } else if needs_foreground {
    out.add("\x1b[{pens[glyph.lower].foreground}m")
  }

  @background = glyph.upper
  if needs_foreground { @foreground = glyph.lower }
  if is_flat { out.push(' ') } else { out.add("▄") }
}

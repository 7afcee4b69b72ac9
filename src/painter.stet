// Turns a picture into the bytes that draw it. A terminal takes longer to read a frame than the
// bath takes to stir, so it's only sent the characters that have changed, and a color only when it
// changes.
import masks
import ./palette { Palette }
import ./picture { Glyph, Picture, glyph_of, lower_pen, upper_pen }

// Without color, each ink has a character. With it, a character is a lower half block on the upper
// pixel's background, or a space if the two pixels are the same.
const ink_marks = " @+#."
const half_block = "▄"

// No palette has this many pens, since four cells of five inks make only 70 different mixes.
const no_pen: u8 = 255

// Some bytes that are padded to a fixed size. Which pieces a character needs is too hard to
// predict, so each is always copied whole, and those that aren't needed are then written over.
data Piece<n> { bytes: [u8; n], size: u8 }

inline fn piece<n>(text: Str) -> Piece<n> {
  var bytes = [u8(0); n]
  bytes[..text.size].copy_from(text)
  Piece { bytes, size: u8(text.size) }
}

// Returns where the next piece goes.
inline fn put<n>(edit line: [u8], at: Size, piece: Piece<n>, is_needed: Bool) -> Size {
  line[at..][..n].copy_from(piece.bytes)
  at + Int(piece.size) * Int(is_needed)
}

// A jump, two colors and a half block take 45 bytes, and the rest is room for the last's padding.
const most_per_glyph = 48

// It draws in a window at the top left of the screen.
pub type Painter {
  pens: List<(Piece<16>, Piece<16>)>,  // each one's background and foreground, if there's color
  skips: List<Piece<8>> = [],          // what moves the cursor right, by each number of columns
  on_screen: Picture = Picture.empty(),
  line: List<u8> = [],
}

pub fn Painter.new(palette: Palette?) -> Painter {
  some(colors) = palette else return Painter { pens: [] }
  Painter { pens: colors.pens.map(pen => (piece<16>(pen.background), piece<16>(pen.foreground))) }
}

// Sets the window's size, and forgets what's in it, so that the next frame is sent whole.
pub fn Painter.reset(edit self, columns: Size, rows: Size) {
  @skips = List.filled_by(columns, count => piece<8>(if count == 0 { "" } else { "\x1b[{count}C" }))
  @on_screen = Picture {
    columns,
    rows,
    glyphs: List.filled(columns * rows, glyph_of(no_pen, no_pen)),
  }

  @line = List.filled((columns + 1) * most_per_glyph, 0)
}

pub simd fn Painter.paint(edit self, picture: Picture, edit out: List<u8>) {
  require picture.columns == @on_screen.columns and picture.rows == @on_screen.rows

  var brush = Brush {}
  edit line = @line[..]
  (pens, skips) = (@pens[..], @skips[..])
  for row in 0..picture.rows {
    glyphs = picture.glyphs.chunk(row, picture.columns)
    var cursor: Int? = none, at: Size = 0
    for_each_change(glyphs, @on_screen.glyphs.chunk(row, picture.columns), column => {
      if cursor is some(from) {
        at = put(edit line, at, skips[column - from], true)
      } else {
        move_to(column, row, edit out)
      }

      at = brush.paint(glyphs[column], pens, edit line, at)
      cursor = column + 1
    })

    out.extend(line[..at])
  }

  out.extend("\x1b[m")
  @on_screen.overwrite(picture)
}

inline fn for_each_change(glyphs: [Glyph], before: [Glyph], visit: fn(Int)) {
  require glyphs.size == before.size

  for first in 0..glyphs.size by 64 {
    var changes: u64 = 0
    if glyphs.size >= 64 {
      at = min(first, glyphs.size - 64)
      changes = masks.bitmask_x64(k => glyphs[at + k] != before[at + k]) >> (first - at)
    } else {
      for k in 0..glyphs.size { changes |= u64(glyphs[k] != before[k]) << k }
    }

    while changes != 0 {
      visit(first + masks.first_set_bit(changes))
      changes = masks.clear_first_set_bit(changes)
    }
  }
}

fn move_to(column: Int, row: Int, edit out: List<u8>) {
  out.extend("\x1b[")
  out.extend_number(row + 1, 10)
  out.push(';')
  out.extend_number(column + 1, 10)
  out.push('H')
}

// The pens that the terminal has been told to use.
type Brush { background: u8 = no_pen, foreground: u8 = no_pen }

const begin_colors = piece<2>("\x1b[")
const between_colors = piece<1>(";")
const end_colors = piece<1>("m")
const marks = [piece<4>(half_block), piece<4>(" ")]

// Writes a glyph at `start`, and returns where it ends.
inline fn Brush.paint(
  edit self,
  glyph: Glyph,
  pens: [(Piece<16>, Piece<16>)],
  edit line: [u8],
  start: Size,
) -> Size {
  (upper, lower) = (upper_pen(glyph), lower_pen(glyph))
  if pens.is_empty() {
    line[start] = ink_marks[upper]
    return start + 1
  }

  is_flat = upper == lower
  needs_background = upper != @background
  needs_foreground = (not is_flat) & (lower != @foreground)
  @background = upper
  @foreground = [lower, @foreground][Int(is_flat)]

  edit room = line[start..][..most_per_glyph]
  var at = put(edit room, 0, begin_colors, needs_background | needs_foreground)
  at = put(edit room, at, pens[upper].0, needs_background)
  at = put(edit room, at, between_colors, needs_background & needs_foreground)
  at = put(edit room, at, pens[lower].1, needs_foreground)
  at = put(edit room, at, end_colors, needs_background | needs_foreground)
  start + put(edit room, at, marks[Int(is_flat)], true)
}

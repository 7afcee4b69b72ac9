// What each character on the screen should show of a bath.
import ./bath { Bath, cells_per_column, cells_per_row, ink_count, max_side }
import ./palette { Palette, mix_count }
import ./stirrer { Bands }

// The pens of a character's two pixels, with the upper one's in the low byte. Without a palette,
// it's just the ink of one cell near the middle.
pub type Glyph = u16

pub inline fn glyph_of(upper: u8, lower: u8) -> Glyph { u16(upper) | (u16(lower) << 8) }
pub inline fn upper_pen(glyph: Glyph) -> u8 { u8(glyph & 0xff) }
pub inline fn lower_pen(glyph: Glyph) -> u8 { u8(glyph >> 8) }

// A window at the top left of the bath.
pub data Picture { columns: Size, rows: Size, glyphs: List<Glyph> }

pub fn Picture.empty() -> Picture { Picture { columns: 0, rows: 0, glyphs: [] } }

// Unlike an assignment, this reuses the memory.
pub fn Picture.overwrite(edit self, other: Picture) {
  claim self == other

  (@columns, @rows) = (other.columns, other.rows)
  @glyphs.clear()
  @glyphs.extend(other.glyphs)
}

// Each band is read by the core that stirred it.
pub fn Picture.of(
  bath: Bath,
  bands: Bands,
  palette: Palette?,
  columns: Size,
  rows: Size,
) -> Picture {
  require 1 <= columns <= bath.shape.columns and rows <= bath.shape.rows

  var glyphs = List.filled(columns * rows, Glyph(0))
  glyphs.parallel_chunks(bands.rows * columns, (start, edit part) => {
    var inks = List.filled(cells_per_row * cells_per_column * columns, u8(0))
    for row in 0..part.size / columns {
      find_glyphs(bath, start / columns + row, palette, edit inks, edit part.chunk(row, columns))
    }
  })

  Picture { columns, rows, glyphs }
}

// `inks` is scratch space for the four lines of cells under a row of characters.
simd fn find_glyphs(
  bath: Bath,
  row: Int,
  palette: Palette?,
  edit inks: [u8],
  edit glyphs: [Glyph],
) {
  require inks.size == cells_per_row * cells_per_column * glyphs.size

  width = cells_per_column * glyphs.size
  some(colors) = palette else {
    bath.find_strongest_inks(row * cells_per_row + 1, edit inks[..width])
    for column, edit glyph in glyphs { glyph = inks[cells_per_column * column] }
    return
  }

  for line in 0..cells_per_row {
    bath.find_strongest_inks(row * cells_per_row + line, edit inks.chunk(line, width))
  }

  var upper = [u16(0); max_side], lower = [u16(0); max_side]
  find_mixes(inks[..2 * width], edit upper[..glyphs.size])
  find_mixes(inks[2 * width..], edit lower[..glyphs.size])
  pens = colors.pen_of_mix[..mix_count]
  for column, edit glyph in glyphs { glyph = glyph_of(pens[upper[column]], pens[lower[column]]) }
}

// Finds the mix of each two by two cells in two lines.
inline fn find_mixes(lines: [u8], edit mixes: [u16]) {
  require lines.size == 4 * mixes.size

  (top, bottom) = (lines[..2 * mixes.size], lines[2 * mixes.size..])
  for x in 0..mixes.size {
    mixes[x] = pair_at(top, 2 * x) *% (ink_count * ink_count) +% pair_at(bottom, 2 * x)
  }
}

inline fn pair_at(inks: [u8], at: Int) -> u16 {
  both = inks.load_le16(at)
  (both & 0xff) * ink_count + (both >> 8)
}

// Takes a print of the finished marbling.
import ./bath { Bath }
import ./palette
import ./picture { Picture, lower_pen, upper_pen }
import ./png
import ./stirrer { Bands }

// What a full-color terminal would show of the whole bath. It's read as one band, so that nothing
// but the bath and the seed has a say in the file.
pub fn png_of(bath: Bath, seed: u64) -> List<u8> {
  (shape, (full_color, colors)) = (bath.shape, palette.in_full_color(seed))
  picture =
    Picture.of(bath, Bands { shape, rows: shape.rows }, full_color, shape.columns, shape.rows)
  png.encode(shape.columns, 2 * shape.rows, (x, y) => {
    glyph = picture.glyphs[y / 2 * shape.columns + x]
    colors[if y % 2 == 0 { upper_pen(glyph) } else { lower_pen(glyph) }]
  })
}

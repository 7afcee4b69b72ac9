import extra/tui
import ./bath { Shape }
import ./helpers { bath_of, paper_bath, png_pixels, screen_pixels, seeded, set_ink }
import ./painter { Painter }
import ./palette { Palette }
import ./pattern { Pattern }

type Few = Int where 1 <= it <= 20

fn on_full_color_terminal(grid: Bath, seed: u64) -> List<List<tui.Color>> {
  (shape, colors) = (grid.shape, Palette.new(seed, :true_color))
  var painter = Painter.new(colors), pane = tui.Pane.new(shape.columns, shape.rows, 0)
  var out = List<u8>()
  painter.reset(shape.columns, shape.rows)
  picture = Picture.of(grid, Bands { shape, rows: 1 }, colors, shape.columns, shape.rows)
  painter.paint(picture, edit out)
  _ = pane.push(out)
  screen_pixels(pane.frame(0))
}

test "a print has just the pixels that a full-color terminal shows" (
  seed: u64,
  columns: Few,
  rows: Few,
) {
  set_time_limit(120s)
  var grid = bath_of(Pattern.sprinkled(Shape { columns, rows }, seed))
  for step in 0..2 { helpers.stir(edit grid, seeded(seed), step) }
  pixels = png_pixels(png_of(grid, seed))
  expect pixels.size == 2 * rows and pixels.all(row => row.size == columns)
  expect pixels == on_full_color_terminal(grid, seed)
}

test "the top left of the bath is the top left of the print" {
  var grid = paper_bath(Shape { columns: 2, rows: 1 })
  for (x, y) in [(0, 0), (1, 0), (0, 1), (1, 1), (2, 2), (3, 2), (2, 3)] {
    set_ink(edit grid, x, y, 1)
  }

  paper = tui.Color.rgb(245, 237, 214)
  expect png_pixels(png_of(grid, 0)) == [[:rgb(24, 44, 88), paper], [paper, :rgb(79, 92, 119)]]
}

import colors { ColorSupport }
import random
import extra/tui
import ./bath { Bath, Shape }
import ./helpers { bath_of, looks, paper_bath, set_ink, strongest_ink }
import ./pattern { Pattern }
import ./stirrer { Bands }

const small = Shape { columns: 16, rows: 4 }

fn new_pane() -> tui.Pane { tui.Pane.new(small.columns, small.rows, 0) }

type Easel { palette: Palette?, painter: Painter }

fn new_painter(support: ColorSupport, columns: Int, rows: Int) -> Easel {
  palette = Palette.for_terminal(0, support)
  var painter = Painter.new(palette)
  painter.reset(columns, rows)
  Easel { palette, painter }
}

fn painted(edit easel: Easel, grid: Bath) -> Text {
  (columns, rows) = (easel.painter.on_screen.columns, easel.painter.on_screen.rows)
  picture = Picture.of(grid, Bands { shape: grid.shape, rows: 3 }, easel.palette, columns, rows)
  var out = List<u8>()
  easel.painter.paint(picture, edit out)
  out.into_text() else panic("it writes UTF-8")
}

// What a terminal shows once it has read the painter's bytes.
fn screen_of(grid: Bath, support: ColorSupport, columns: Int, rows: Int) -> tui.Frame {
  var painter = new_painter(support, columns, rows), pane = new_pane()
  _ = pane.push(painted(edit painter, grid))
  pane.frame(0)
}

fn plain_pixel(grid: Bath, x: Int, y: Int) -> tui.Color {
  inks = [(245, 237, 214), (24, 44, 88), (38, 138, 148), (206, 72, 48), (232, 172, 62)]
  cells = [(0, 0), (0, 1), (1, 0), (1, 1)].map(((dx, dy)) => {
    inks[strongest_ink(grid, 2 * x + dx, 2 * y + dy)]
  })

  :rgb(u8(cells.sum(c => c.0) / 4), u8(cells.sum(c => c.1) / 4), u8(cells.sum(c => c.2) / 4))
}

test "each pixel on the terminal is the average of its cells' strongest inks" {
  grid = bath_of(Pattern.sprinkled(small, u64(each(0..4))))
  for row, runs in screen_of(grid, :true_color, 16, 4).runs() {
    var column = 0
    for run in runs {
      for mark in run.text.chars {
        expect mark is ' ' | '▄'
        lower = if mark == ' ' { run.style.background } else { run.style.color }
        expect run.style.background == plain_pixel(grid, column, 2 * row)
        expect lower == plain_pixel(grid, column, 2 * row + 1)
        column += 1
      }
    }

    expect column == 16
  }
}

test "without color each ink is a character, and a small window crops the bath" {
  var grid = paper_bath(small)
  for ink in 0..5 { set_ink(edit grid, 2 * ink, 1, ink) }
  set_ink(edit grid, 2, 5, 1)
  expect screen_of(grid, :no_color, 16, 4).text().trim_end() == " @+#.\n @"
  expect screen_of(grid, :no_color, 3, 1).text().trim_end() == " @+"
}

test "a flat row sends its color once, and then only what changes" {
  var painter = new_painter(:ansi16, 4, 1), grid = paper_bath(small)
  expect painted(edit painter, grid) == "\x1b[1;1H\x1b[47m    \x1b[m"
  expect painted(edit painter, grid) == "\x1b[m"

  for x in [2, 3, 6, 7] {
    for y in [2, 3] { set_ink(edit grid, x, y, 3) }
  }

  expect painted(edit painter, grid) == "\x1b[1;2H\x1b[47;31m▄\x1b[1C▄\x1b[m"
}

test "a frame looks the same whatever was on the screen before it" {
  support = each(ColorSupport.true_color, :ansi256, :ansi16, :no_color)
  var painter = new_painter(support, 16, 4)
  var pane = new_pane()
  var grid = bath_of(Pattern.sprinkled(small, 3))
  for step in 30..50 {
    helpers.stir(edit grid, helpers.seeded(3), step)
    _ = pane.push(painted(edit painter, grid))
    expect looks(pane.frame(0)) == looks(screen_of(grid, support, 16, 4))
  }
}

fn plain_glyph(grid: Bath, palette: Palette?, column: Int, row: Int) -> (Int, Int) {
  some(colors) = palette else return (strongest_ink(grid, 2 * column, 4 * row + 1), 0)
  pens = [4 * row, 4 * row + 2].map(y => {
    var mix = 0
    for (dx, dy) in [(0, 0), (1, 0), (0, 1), (1, 1)] {
      mix = 5 * mix + strongest_ink(grid, 2 * column + dx, y + dy)
    }

    Int(colors.pen_of_mix[mix])
  })

  (pens[0], pens[1])
}

// The plain version looks at one character at a time, and asks what it needs.
fn plain_painted(grid: Bath, before: Bath?, palette: Palette?, columns: Int, rows: Int) -> Text {
  var out = "", background = -1, foreground = -1
  for row in 0..rows {
    var cursor: Int? = none
    for column in 0..columns {
      (upper, lower) = plain_glyph(grid, palette, column, row)
      if before is some(last) and plain_glyph(last, palette, column, row) == (upper, lower) {
        continue
      }

      match cursor {
        none => out.add("\x1b[{row + 1};{column + 1}H")
        some(from) => if from < column { out.add("\x1b[{column - from}C") }
      }

      cursor = column + 1
      some(colors) = palette else {
        out.push(" @+#."[upper])
        continue
      }

      var codes = List<Str>()
      if upper != background { codes.push(colors.pens[upper].background) }
      if upper != lower and lower != foreground { codes.push(colors.pens[lower].foreground) }
      if not codes.is_empty() { out.add("\x1b[{codes.join(";")}m") }
      out.add(if upper == lower { " " } else { "▄" })
      background = upper
      if upper != lower { foreground = lower }
    }
  }

  out + "\x1b[m"
}

type ManyColumns = Int where 1 <= it <= 140

test "it writes the plain version's bytes" (columns: ManyColumns, seed: u64) {
  var rng = random.new(seed), before: Bath? = none
  var grid = paper_bath(Shape { columns: columns + rng.below(2), rows: rng.between(1, 4) })
  rows = rng.between(1, grid.shape.rows)
  support = [ColorSupport.true_color, :ansi256, :ansi16, :no_color][rng.below(4)]
  var easel = new_painter(support, columns, rows)
  for changes in [grid.amounts.size / 5, 100, 3] {
    for _ in 0..changes {
      set_ink(
        edit grid,
        rng.below(grid.shape.width()),
        rng.below(grid.shape.height()),
        rng.below(5),
      )
    }

    expect painted(edit easel, grid) == plain_painted(grid, before, easel.palette, columns, rows)
    before = grid
  }
}

import extra/tui
import ./bath { Shape }
import ./helpers { looks, strongest_ink }
import ./pattern { Pattern }
import ./strokes

const small = Shape { columns: 16, rows: 4 }

fn new_pane() -> tui.Pane { tui.Pane.new(small.columns, small.rows, 0) }

fn new_painter(support: ColorSupport, columns: Int, rows: Int) -> Painter {
  var painter = Painter.new(0, support)
  painter.reset(columns, rows)
  painter
}

fn painted(edit painter: Painter, grid: Bath) -> Text {
  var out = ""
  painter.paint(grid, edit out)
  out
}

// What a terminal shows once it has read the painter's bytes.
fn screen_of(grid: Bath, support: ColorSupport, columns: Int, rows: Int) -> tui.Frame {
  var painter = new_painter(support, columns, rows), pane = new_pane()
  _ = pane.push(painted(edit painter, grid))
  pane.frame(0)
}

fn plain_pixel(grid: Bath, x: Int, y: Int) -> tui.Color {
  inks = [(245, 237, 214), (24, 44, 88), (38, 138, 148), (206, 72, 48), (232, 172, 62)]
  cells = [(0, 0), (0, 1), (1, 0), (1, 1)].map(((dx, dy)) => {
    inks[strongest_ink(grid, 2 * x + dx, 2 * y + dy)]
  })

  :rgb(u8(cells.sum(c => c.0) / 4), u8(cells.sum(c => c.1) / 4), u8(cells.sum(c => c.2) / 4))
}

test "each pixel on the terminal is the average of its cells' strongest inks" {
  grid = Pattern.sprinkled(small, u64(each(0..4))).bath()
  for row, runs in screen_of(grid, :true_color, 16, 4).runs() {
    var column = 0
    for run in runs {
      for mark in run.text.chars {
        expect mark is ' ' | '▄'
        lower = if mark == ' ' { run.style.background } else { run.style.color }
        expect run.style.background == plain_pixel(grid, column, 2 * row)
        expect lower == plain_pixel(grid, column, 2 * row + 1)
        column += 1
      }
    }

    expect column == 16
  }
}

test "without color each ink is a character, and a small window crops the bath" {
  var grid = Bath.clear(small)
  for ink in 0..5 { grid.set_ink(2 * ink, 1, ink) }
  grid.set_ink(2, 5, 1)
  expect screen_of(grid, :no_color, 16, 4).text().trim_end() == " @+#.\n @"
  expect screen_of(grid, :no_color, 3, 1).text().trim_end() == " @+"
}

test "a flat row sends its color once, and then only what changes" {
  var painter = new_painter(:ansi16, 4, 1), grid = Bath.clear(small)
  expect painted(edit painter, grid) == "\x1b[1;1H\x1b[47m    \x1b[m"
  expect painted(edit painter, grid) == "\x1b[m"

  for x in [2, 3, 6, 7] {
    for y in [2, 3] { grid.set_ink(x, y, 3) }
  }

  expect painted(edit painter, grid) == "\x1b[1;2H\x1b[47;31m▄\x1b[1C▄\x1b[m"
}

test "a frame looks the same whatever was on the screen before it" {
  support = each(ColorSupport.true_color, :ansi256, :ansi16, :no_color)
  var painter = new_painter(support, 16, 4)
  var pane = new_pane()
  var grid = Pattern.sprinkled(small, 3).bath()
  for step in 30..50 {
    strokes.stir(edit grid, 3, step)
    _ = pane.push(painted(edit painter, grid))
    expect looks(pane.frame(0)) == looks(screen_of(grid, support, 16, 4))
  }
}

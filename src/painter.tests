import extra/tui
import ./bath { Shape }
import ./helpers { strongest_ink }

const small = Shape { columns: 16, rows: 4 }

// What a terminal shows once it has read the painter's bytes.
fn screen_of(grid: Bath, support: ColorSupport, columns: Int, rows: Int) -> tui.Frame {
  var out = "", pane = tui.Pane.new(small.columns, small.rows, 0)
  Painter.new(0, support).paint(grid, columns, rows, edit out)
  _ = pane.push(out)
  pane.frame(0)
}

fn plain_pixel(grid: Bath, x: Int, y: Int) -> tui.Color {
  inks = [(245, 237, 214), (24, 44, 88), (38, 138, 148), (206, 72, 48), (232, 172, 62)]
  cells = [(0, 0), (0, 1), (1, 0), (1, 1)].map(((dx, dy)) => {
    inks[strongest_ink(grid, 2 * x + dx, 2 * y + dy)]
  })

  :rgb(u8(cells.sum(c => c.0) / 4), u8(cells.sum(c => c.1) / 4), u8(cells.sum(c => c.2) / 4))
}

test "each pixel on the terminal is the average of its cells' strongest inks" {
  grid = Bath.sprinkled(small, u64(each(0..4)))
  for row, runs in screen_of(grid, :true_color, 16, 4).runs() {
    var column = 0
    for run in runs {
      for mark in run.text.chars {
        expect mark is ' ' | '▄'
        lower = if mark == ' ' { run.style.background } else { run.style.color }
        expect run.style.background == plain_pixel(grid, column, 2 * row)
        expect lower == plain_pixel(grid, column, 2 * row + 1)
        column += 1
      }
    }

    expect column == 16
  }
}

test "without color each ink is a character, and a small window crops the bath" {
  var grid = Bath.clear(small)
  for ink in 0..5 { grid.set_ink(2 * ink, 1, ink) }
  grid.set_ink(2, 5, 1)
  expect screen_of(grid, :no_color, 16, 4).text().trim_end() == " @+#.\n @"
  expect screen_of(grid, :no_color, 3, 1).text().trim_end() == " @+"
}

test "a flat row sends its color once" {
  var out = ""
  Painter.new(0, :ansi16).paint(Bath.clear(small), 4, 1, edit out)
  expect out == "\x1b[1H\x1b[47m    \x1b[m"
}

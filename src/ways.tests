// Follows a drop of ink, to see that the turn which a recipe names is the one on the screen.
import cores
import ./bath { Bath, Shape }
import ./helpers { strongest_ink }
import ./notation
import ./pattern { Pattern }
import ./reel { Reel }
import ./stirrer { Bands }
import ./strokes { Series }

// The middle of the cells that are mostly dark ink.
fn dark_middle(grid: Bath) -> (Int, Int) {
  var cells = List<(Int, Int)>()
  for y in 0..grid.shape.height() {
    for x in 0..grid.shape.width() {
      if strongest_ink(grid, x, y) == 1 { cells.push((x, y)) }
    }
  }

  (cells.sum(cell => cell.0) / cells.size, cells.sum(cell => cell.1) / cells.size)
}

// How many cells right and down the second stroke takes a drop, on bare paper.
fn drop_travel(dropper: Str, stroke: Str, seed: u64) -> (Int, Int) {
  recipe = notation.parse("{dropper} ink dark steps 10\n{stroke}")
  shape = Shape { columns: 120, rows: 38 }
  bands = Bands.for_cores(shape, cores.count())
  var reel = Reel.new(Pattern.bare(shape), Series { seed, recipe }, recipe.length(), bands)
  _ = reel.next()

  for _ in 0..10 { _ = reel.next() }
  before = dark_middle(reel.working())
  for _ in 10..recipe.length() { _ = reel.next() }
  after = dark_middle(reel.working())
  (after.0 - before.0, after.1 - before.1)
}

// Between them, these make the second stroke level and upright, and with either sense.
const turning_seeds: List<u64> = [1, 2, 4, 5]

test "a whirl takes a drop on bare paper the way that it's told" {
  set_time_limit(120s)
  (way, downward) = each(("clockwise", 1), ("counterclockwise", -1))
  whirl = "whirl {way} at 50,50 size 30 steps 60"
  (right, down) = drop_travel("dropper at 70,50 size 20", whirl, each(turning_seeds))
  expect right < -10 and down * downward > 10
}

test "an eddy takes a drop on bare paper the way that it's told" {
  set_time_limit(120s)
  (way, rightward) = each(("clockwise", 1), ("counterclockwise", -1))
  eddies = "eddies {way} at 50,50 size 20 steps 20"
  (right, _) = drop_travel("dropper at 60,52 size 5", eddies, each(turning_seeds))
  expect right * rightward > 5
}

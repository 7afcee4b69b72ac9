// The series of strokes. What a step does depends only on the recipe, the seed, the step's number
// and the bath's shape, so it can be taken again at any time.
import math { tau }
import random
import ./bath { Ink, Shape, ink_count }
import ./curves { Axis, Curve, slope_gain }
import ./disc { Disc }
import ./flow { Current, Flow }
import ./recipe { Cue, Length, Recipe, Way }

const steps_per_ring = 10

pub table Tool | verb: Str {
  rake         | "raking"    // pulls broad bands in opposite directions
  comb         | "combing"   // draws fine teeth one way, with a sway
  stylus       | "veining"   // drags one point along a curve
  whirl        | "swirling"  // turns one big spiral
  eddies       | "curling"   // turns a lattice of small ones
  dropper      | "dropping"  // adds rings of fresh ink
}

// The seed fills in whatever the recipe leaves out.
pub data Series { seed: u64, recipe: Recipe }

data Stroke {
  tool: Tool,
  x: Int,
  y: Int,
  scale: F64,  // the size of the marks that it makes, in cells
  sense: F64,  // 1 or -1, for which way it goes
  is_upright: Bool,
  ink: Ink,
  steps: Length,
}

// What one step does: it carries the ink along a flow, and then may lay a disc of fresh ink.
pub data Motion { flow: Flow, disc: Disc? }

pub spec fn Motion.fits(self, shape: Shape) -> Bool {
  @flow.fits(shape.width(), shape.height())
    and if @disc is some(disc) { disc.fits(shape) } else { true }
}

pub fn motion_at(shape: Shape, series: Series, step: Int) -> Motion {
  require step >= 0
  claim result.fits(shape) and result == motion_for(shape, series.seed, series.recipe.cue_at(step))

  motion_for(shape, series.seed, series.recipe.cue_at(step))
}

// This isn't given the recipe, so a stroke can't depend on what's said about any other.
pub fn motion_for(shape: Shape, seed: u64, cue: Cue) -> Motion {
  claim result.fits(shape)

  stroke = stroke_for(shape, seed, cue)
  Motion {
    flow: stroke.flow(shape, F64(cue.age) / F64(stroke.steps)),
    disc: if stroke.tool is :dropper { stroke.disc(cue.age) } else { none },
  }
}

pub fn tool_at(series: Series, step: Int) -> Tool {
  tool_for(series.seed, series.recipe.cue_at(step))
}

fn tool_for(seed: u64, cue: Cue) -> Tool { cue.instruction.tool else seeded_tool(seed, cue.number) }

// The tools take turns in rounds, each shuffled afresh, so that none is long out of use.
fn seeded_tool(seed: u64, number: Int) -> Tool {
  var tools = copy Tool.all[..]
  var rng = random.stream(seed, -1 - number / tools.size)
  rng.shuffle(edit tools)
  tools[number % tools.size]
}

fn stroke_for(shape: Shape, seed: u64, cue: Cue) -> Stroke {
  claim 0 <= result.x < shape.width() and 0 <= result.y < shape.height()

  // It has the tool, the length, the ink and the place that the recipe gives.
  spec given = cue.instruction
  claim result.tool == (given.tool else seeded_tool(seed, cue.number))
    and result.steps == given.steps
  claim given.ink is none or given.ink == result.ink
  claim if given.place is some(place) {
    100 * result.x <= place.x * shape.width() < 100 * (result.x + 1)
      and 100 * result.y <= place.y * shape.height() < 100 * (result.y + 1)
  }

  // Stream 0 made the starting picture, and the streams below it shuffle the tools. Every detail is
  // drawn, even one that the recipe gives, so that giving it doesn't change the others.
  var rng = random.stream(seed, 1 + cue.number)
  (width, height, asked) = (shape.width(), shape.height(), cue.instruction)
  side = F64(width * height).sqrt()
  var stroke = Stroke {
    tool: tool_for(seed, cue),
    x: rng.between(width / 8, width * 7 / 8),
    y: rng.between(height / 8, height * 7 / 8),
    scale: side * (0.12 + 0.05 * rng.float()),
    sense: if rng.chance(0.5) { 1.0 } else { -1.0 },
    is_upright: rng.chance(0.5),
    ink: rng.below(ink_count),
    steps: asked.steps,
  }

  if asked.place is some(place) {
    (stroke.x, stroke.y) = (width * place.x / 100, height * place.y / 100)
  }

  if asked.size is some(size) { stroke.scale = side * (F64(size) / 100.0) }
  if asked.ink is some(ink) { stroke.ink = ink }
  if asked.way is some(way) {
    (stroke.sense, stroke.is_upright) = heading(way, stroke.tool, stroke.is_upright)
  }

  stroke
}

// The sense and the uprightness that send a stroke this way. A turn keeps the seed's uprightness,
// which mirrors it. A level whirl's sense is counterclockwise, but a level eddy's is clockwise.
fn heading(way: Way, tool: Tool, is_upright: Bool) -> (F64, Bool) {
  clockwise = if (tool is :whirl) == is_upright { 1.0 } else { -1.0 }
  match way {
    :right => (1.0, false)
    :left => (-1.0, false)
    :down => (1.0, true)
    :up => (-1.0, true)
    :clockwise => (clockwise, is_upright)
    :counterclockwise => (-clockwise, is_upright)
  }
}

// `progress` goes from 0 to 1 over the stroke.
fn Stroke.flow(self, shape: Shape, progress: F64) -> Flow {
  claim result.fits(shape.width(), shape.height())

  columns = Axis { cells: shape.width(), center: F64(@x), scale: @scale }
  rows = Axis { cells: shape.height(), center: F64(@y), scale: @scale }
  if not @is_upright { return @level_flow(columns, rows, progress) }

  level = @level_flow(rows, columns, progress)
  Flow { across: transposed(level.down), down: transposed(level.across) }
}

fn transposed(current: Current) -> Current {
  Current { by_column: current.by_row, by_row: current.by_column }
}

// The flow as if the stroke ran from side to side. Every tool but the dropper moves the ink without
// squeezing it.
fn Stroke.level_flow(self, xs: Axis, ys: Axis, progress: F64) -> Flow {
  claim result.fits(xs.cells, ys.cells)

  speed = @sense * min(1.0, 0.2 + 8.0 * progress * (1.0 - progress))  // It eases in and out.
  sway = (tau * progress).sin() * @scale
  match @tool {
    :rake => Flow {
      across: current(xs.curve(:flat, 0.5 * speed), ys.curve(:sine(ys.frequency(3.0)))),
      down: still(xs, ys),
    }
    :comb => {
      teeth = ys.moved(0.1 * sway).curve(:teeth(ys.frequency(1.3)))
      Flow { across: current(xs.curve(:flat, 0.35 * speed), teeth), down: still(xs, ys) }
    }
    :stylus => {
      tip_xs = xs.moved(@sense * F64(@steps) * (progress - 0.5))
      tip_ys = ys.moved(0.3 * sway)
      Flow {
        across: current(tip_xs.curve(:bell, speed), tip_ys.curve(:bend)),
        down: current(tip_xs.curve(:slope, speed, slope_gain * slope_gain), tip_ys.curve(:slope)),
      }
    }
    :whirl => Flow {
      across: current(xs.curve(:bell, speed), ys.curve(:slope)),
      down: current(xs.curve(:slope, -speed), ys.curve(:bell)),
    }
    :eddies => {
      (a, b) = (xs.frequency(4.0), ys.frequency(4.0))
      gain = 0.7 * speed / max(a, b)
      Flow {
        across: current(xs.curve(:sine(a), gain * b), ys.curve(:cosine(b))),
        down: current(xs.curve(:cosine(a), -gain * a), ys.curve(:sine(b))),
      }
    }
    :dropper => Flow {
      across: current(xs.curve(:slope, 0.7), ys.curve(:bell)),
      down: current(xs.curve(:bell), ys.curve(:slope, 0.7)),
    }
  }
}

fn still(xs: Axis, ys: Axis) -> Current { current(xs.curve(:flat, 0.0), ys.curve(:flat, 0.0)) }

// A disc grows under the dropper, and the flow pushes the earlier ones out into rings.
fn Stroke.disc(self, age: Int) -> Disc {
  ink = (@ink + 2 * (age / steps_per_ring)) % ink_count
  radius = 0.4 * @scale * (F64(age % steps_per_ring + 1) / F64(steps_per_ring)).sqrt()
  radius_squared = (radius * radius).to_int() else panic("a drop is smaller than its bath")
  Disc { x: @x, y: @y, radius_squared, ink }
}

fn current(by_column: Curve, by_row: Curve) -> Current {
  Current { by_column: by_column.sample(), by_row: by_row.sample() }
}

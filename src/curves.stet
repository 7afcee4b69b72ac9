// The curves that strokes are made of, and their values at each cell along one side of the bath.
//
// A step needs one for every row and column, twice, which `sin` and `exp` would take a long time
// over. So each is estimated in vectors. That settles which Fraction it rounds to, except for the
// few that come close to a boundary, and those are worked out exactly.
import math { tau }
import cpu/simd512
import ./blend { Fraction }

// These all stay between -1 and 1. A wave holds its frequency.
pub type Form = flat | sine(F64) | cosine(F64) | teeth(F64) | bell | slope | bend

pub const slope_gain = 1.64

// One direction through the bath. Curves measure it from the center, in units of `scale` cells.
pub data Axis { cells: Size, center: F64, scale: F64 }

pub fn Axis.moved(self, cells: F64) -> Axis { Axis { ..self, center: @center + cells } }

// Returns the radians per unit of the wave that's nearest this length and joins up at the edges.
pub fn Axis.frequency(self, wavelength: F64) -> F64 {
  length = F64(@cells) / @scale
  tau * max((length / wavelength).round(), 1.0) / length
}

pub data Curve { axis: Axis, form: Form, gain: F64, divisor: F64 }

pub fn Axis.curve(self, form: Form, gain: F64 = 1.0, divisor: F64 = 1.0) -> Curve {
  Curve { axis: self, form, gain, divisor }
}

const units_in_one = 32767.0

fn Curve.exact_at(self, cell: Int) -> Fraction {
  units = @gain * @height_at(cell) / @divisor * units_in_one
  Fraction(units.to_int(-32767, 32767) else panic("no stroke moves ink over a cell in a step"))
}

fn Curve.height_at(self, cell: Int) -> F64 {
  length = F64(@axis.cells)
  distance = F64(cell) - @axis.center
  shorter_way_round = distance - length * (distance / length).round()
  x = shorter_way_round / @axis.scale
  match @form {
    :flat => 1.0
    :sine(frequency) => (x * frequency).sin()
    :cosine(frequency) => (x * frequency).cos()
    :teeth(frequency) => 1.0 - 1.5 * (0.5 * (x * frequency)).sin().abs()
    :bell => bell(x)
    :slope => slope_gain * x * bell(x)
    :bend => (1.0 - x * x) * bell(x)
  }
}

fn bell(x: F64) -> F64 { (-0.5 * x * x).exp() }

// Gives `exact_at` for every cell.
pub simd fn Curve.sample(self) -> List<Fraction> {
  claim result.size == @axis.cells

  simd512.enable()
  match @form {
    :flat => List.filled(@axis.cells, @exact_at(0))
    :sine(frequency) => @sample_by(x => sine_of_turns(x * (frequency / tau)))
    :cosine(frequency) => @sample_by(x => sine_of_turns(x * (frequency / tau) + 0.25))
    :teeth(frequency) =>
      @sample_by(x => 1.0 - 1.5 * sine_of_turns(x * (0.5 * frequency / tau)).abs())
    :bell => @sample_by(near_bell)
    :slope => @sample_by(x => slope_gain * x * near_bell(x))
    :bend => @sample_by(x => (1.0 - x * x) * near_bell(x))
  }
}

// An estimate is trusted if it's this many units from a boundary. That's a hundred times its error.
const margin = 0.0001

// No Fraction has this value.
const unsure: i16 = -32768

inline fn Curve.sample_by(self, estimate: fn(F64) -> F64) -> List<Fraction> {
  (length, center) = (F64(@axis.cells), @axis.center)
  (per_length, units_in_length) = (1.0 / length, length / @axis.scale)
  gain = @gain / @divisor * units_in_one
  var estimates = List.filled(@axis.cells.round_up(32), i16(0))
  for cell, edit entry in estimates {
    lengths = (F64(i32.wrap(cell)) - center) * per_length
    offset = lengths - nearest_whole(lengths)
    units = gain * estimate(offset * units_in_length)
    whole = nearest_whole(units)

    // A curve may jump where the two ways round are equal. Rounding is toward 0, so 0 is no
    // boundary.
    is_clear = (units - whole).abs() > margin or whole == 0.0
    is_sure = is_clear and offset.abs() < 0.499999 and units.abs() < units_in_one
    entry = if is_sure { i16(units.to_int_clamped(-32767, 32767)) } else { unsure }
  }

  estimates.truncate(@axis.cells)
  var from = 0
  while estimates[from..].find_where(entry => entry == unsure) is some(skipped) {
    decreases estimates.size - from

    estimates[from + skipped] = @exact_at(from + skipped)
    from += skipped + 1
  }

  estimates.map(entry => Fraction(entry))
}

// Past 2^52 a float has no bits for a fraction.
inline fn nearest_whole(x: F64) -> F64 { x + 6755399441055744.0 - 6755399441055744.0 }

// One over each factorial.
const series: List<F64> = List.filled_by(24, n => {
  var term = 1.0
  for factor in 1..=n { term /= F64(factor) }
  term
})

inline fn sine_of_turns(turns: F64) -> F64 {
  angle = tau * (turns - nearest_whole(turns))
  var sum = series[23]
  for n in reverse 0..11 { sum = sum.mul_add(-angle * angle, series[2 * n + 1]) }
  angle * sum
}

// This takes a 64th of the exponent, and squares the answer six times. Past 8, the bell is far less
// than a unit.
inline fn near_bell(x: F64) -> F64 {
  exponent = x * x * (-0.5 / 64.0)
  var power = series[7]
  for n in reverse 0..7 { power = power.mul_add(exponent, series[n]) }
  for _ in 0..6 { power *= power }
  if x * x < 64.0 { power } else { 0.0 }
}

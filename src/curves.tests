import random

fn plain_sample(curve: Curve) -> List<Fraction> {
  List.filled_by(curve.axis.cells, cell => curve.exact_at(cell))
}

type Cells = Int where 2 <= it <= 4000

test "sampling gives each cell's exact value" (cells: Cells, seed: u64) {
  var rng = random.new(seed)

  // A whole center or a full gain puts some cells right on a boundary.
  center = F64(rng.between(-20, cells + 20)) + [0.0, 0.5, rng.float()][rng.below(3)]
  axis = Axis { cells, center, scale: 0.12 * F64(cells * rng.between(2, 4000)).sqrt() }
  gain = [1.0, -1.0, 0.5, 0.0, rng.float()][rng.below(5)]
  frequency = axis.frequency(1.3)
  forms: [Form; 7] = [
    :flat,
    :sine(frequency),
    :cosine(frequency),
    :teeth(frequency),
    :bell,
    :slope,
    :bend,
  ]
  for form in forms {
    curve = axis.curve(form, gain, [1.0, slope_gain][rng.below(2)])
    expect curve.sample() == plain_sample(curve)
  }
}

// No cell is more than 190 units of scale from the center.
test "the estimates are a hundred times closer than the margin" {
  for i in -20_000..=20_000 {
    x = if i % 10 == 0 { F64(i) / 99.7 } else { F64(i) / 2003.0 }
    bell_error = (near_bell(x) - bell(x)).abs() * max(slope_gain * x.abs(), 1.0 + x * x)
    sine_error = 1.5 * (sine_of_turns(x) - (tau * x).sin()).abs()
    expect max(bell_error, sine_error) * units_in_one < margin / 100.0
  }
}

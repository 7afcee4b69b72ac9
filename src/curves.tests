import random

fn plain_sample(curve: Curve) -> List<Fraction> {
  List.filled_by(curve.axis.cells, cell => curve.exact_at(cell))
}

type Cells = Int where 2 <= it <= 4000

test "sampling gives each cell's exact value" (cells: Cells, seed: u64) {
  var rng = random.new(seed)

  // A whole center or a full gain puts some cells right on a boundary.
  center = F64(rng.between(-20, cells + 20)) + [0.0, 0.5, rng.float()][rng.below(3)]
  axis = Axis { cells, center, scale: 0.12 * F64(cells * rng.between(2, 4000)).sqrt() }
  gain = [1.0, -1.0, 0.5, 0.0, rng.float()][rng.below(5)]
  frequency = axis.frequency(1.3)
  forms: [Form; 7] = [
    :flat,
    :sine(frequency),
    :cosine(frequency),
    :teeth(frequency),
    :bell,
    :slope,
    :bend,
  ]
  for form in forms {
    curve = axis.curve(form, gain, [1.0, slope_gain][rng.below(2)])
    expect curve.sample() == plain_sample(curve)
  }
}

// No cell is more than 750 units of scale from the center.
test "the estimates are a hundred times closer than the margin" {
  for i in -20_000..=20_000 {
    x = if i % 10 == 0 { F64(i) / 26.3 } else { F64(i) / 2003.0 }
    bell_error = (near_bell(x) - bell(x)).abs() * max(slope_gain * x.abs(), 1.0 + x * x)
    sine_error = 1.5 * (sine_of_turns(x) - (tau * x).sin()).abs()
    expect max(bell_error, sine_error) * units_in_one < margin / 100.0
  }
}

// An estimate that's outside its margin only gives a wrong answer near a boundary, where few cells
// fall by chance. So this sets the gain to put a cell just under one, and then just over it.
fn expect_exact_at_a_boundary(axis: Axis, form: Form, cell: Int) {
  full_gain = axis.curve(form).height_at(cell) * units_in_one
  if full_gain.abs() < 2.0 { return }

  boundary = full_gain.abs().floor() - 1.0
  for nudge in [-margin / 1000.0, margin / 1000.0] {
    curve = axis.curve(form, (boundary + nudge) / full_gain.abs())
    exact = curve.exact_at(cell)
    expect F64(exact.abs()) == if nudge < 0.0 { boundary - 1.0 } else { boundary }
    expect curve.sample()[cell] == exact
  }
}

// Its scale, its center and its waves are any that a stroke could have.
fn expect_exact_in_a_stroke(cells: Size, other_side: Size, edit rng: random.Rng) {
  scale = F64(cells * other_side).sqrt() * (0.03 + 0.47 * rng.float())
  reach = [20.0, 5000.0, 0.3 * scale][rng.below(3)]
  center = F64(rng.below(cells)) + (2.0 * rng.float() - 1.0) * reach
  axis = Axis { cells, center, scale }
  frequency = axis.frequency([1.3, 3.0, 4.0][rng.below(3)])
  for form in [Form.sine(frequency), :cosine(frequency), :teeth(frequency)] {
    expect_exact_at_a_boundary(axis, form, rng.below(cells))
  }

  // These are all but 0 beyond five units.
  for form in [Form.bell, :slope, :bend] {
    near = (center + scale * (10.0 * rng.float() - 5.0)).to_int_clamped(-100_000, 100_000)
    expect_exact_at_a_boundary(axis, form, near.floor_mod(cells))
  }
}

test "a cell that's a hair from a boundary is rounded the exact way" (
  cells: Cells,
  other_side: Cells,
  seed: u64,
) {
  var rng = random.new(seed)
  expect_exact_in_a_stroke(cells, other_side, edit rng)
}

test "so is one in the longest, thinnest or smallest bath" {
  (cells, other_side) = each((4000, 2), (2000, 4), (4000, 2000), (2, 4000), (2, 4))
  var rng = random.new(1)
  for _ in 0..3 { expect_exact_in_a_stroke(cells, other_side, edit rng) }
}

import random

test "the last coordinate is the one that goes across a thin, slanted strip" {
  // In a square that's 5,000 wide, 29 x - 70 y varies by a hundredth.
  var basis = Basis(2)
  basis.fit([[0.0002, 0.0], [0.0, 0.0002], [2900.0, -7000.0]])
  expect basis.axes[0] == [70, 29] or basis.axes[0] == [-70, -29]
  expect basis.gauges[1] == [29, -70] or basis.gauges[1] == [-29, 70]
}

test "the gauges undo the axes, whatever the measures are" (seed: u64, odd: F64) {
  var rng = random.new(seed)
  size = rng.between(1, 12)
  var measures = List.filled_by(rng.below(20), _ => {
    scale = 10.0.powi(rng.between(-6, 12))
    List.filled_by(size, _ => scale * (rng.float() - 0.5))
  })

  if each(false, true) { measures.push(List.filled(size, odd)) }
  var basis = Basis(size)
  basis.fit(measures)
  for c, gauge in basis.gauges {
    for a, axis in basis.axes {
      expect List.filled_by(size, i => gauge[i] * axis[i]).sum() == if a == c { 1 } else { 0 }
    }
  }
}

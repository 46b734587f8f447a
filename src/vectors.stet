// Arithmetic on lists of floats.

pub fn dot(a: [F64], b: [F64]) -> F64 {
  require a.size == b.size

  var total = 0.0
  for i, x in a { total += x * b[i] }
  total
}

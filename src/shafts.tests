import ./samples { bar }

test "the least recently used shaft is forgotten, and keeps its id" with Shafts = new(2) {
  first = define(bar(1000, [0, 1000])).id
  second = define(bar(2000, [0, 2000])).id
  _ = find(first)
  _ = define(bar(3000, [0, 3000]))

  expect find(first).shaft.length_mm() == 1000
  expect find(second) fails Refusal { code: :unknown_shaft, .. }
  expect define(bar(2000, [0, 2000])).id == second
}

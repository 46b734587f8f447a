import ./samples { bar }
import ./shaft { Body, Load }

test "the least recently used shaft is forgotten, and keeps its id" with Shafts = new(2) {
  first = define(bar(1000, [0, 1000])).id
  second = define(bar(2000, [0, 2000])).id
  _ = find(first)
  _ = define(bar(3000, [0, 3000]))

  expect find(first).shaft.length_mm() == 1000
  expect find(second) fails Refusal { code: :unknown_shaft, .. }
  expect define(bar(2000, [0, 2000])).id == second
}

test "shafts that differ in any one field are kept apart" with Shafts = new() {
  var plain = bar(4000, [100, 3900])
  plain.weights.push(Load { at_mm: 50 })
  var all = List.filled(13, plain)
  all[1].segments[0].length_mm += 1
  all[2].segments[0].diameter_mm += 1e-9
  all[3].segments[0].bore_mm += 1e-9
  all[4].segments[0].modulus_gpa += 1e-9
  all[5].segments[0].density_kg_m3 += 1e-9
  all[6].bearings[1].name = "other"
  all[7].bearings[1].at_mm += 1
  all[8].bearings[1].height_um += 1
  all[9].bearings[1].stiffness_n_per_um = 1e9
  all[10].weights[0].at_mm += 1
  all[11].weights[0].down_n += 1e-9
  all[12].weights[0].moment_nm += 1e-9

  ids = all.map(each => define(each).id)
  for i, id in ids { expect find(id).shaft == all[i] }
}

test "shafts whose bodies differ in any one field are kept apart" with Shafts = new() {
  var plain = bar(4000, [100, 3900])
  plain.bodies.push(Body { name: "gear", bearings: ["at 100"], feet_mm: [0, 3000], flange_mm: 50 })
  var all = List.filled(7, plain)
  all[1].bodies.clear()
  all[2].bodies[0].name = "other"
  all[3].bodies[0].bearings.push("at 3900")
  all[4].bodies[0].feet_mm[0] += 1
  all[5].bodies[0].feet_mm[1] += 1
  all[6].bodies[0].flange_mm += 1

  ids = all.map(each => define(each).id)
  for i, id in ids { expect find(id).shaft == all[i] }
}

test "the last 1,000 shafts are remembered" with Shafts = new() {
  ids = List.filled_by(1001, i => define(bar(1000 + i, [0, 1000])).id)
  expect find(ids[0]) fails Refusal { code: :unknown_shaft, .. }
  for i in 1..ids.size { expect find(ids[i]).shaft.length_mm() == 1000 + i }
}

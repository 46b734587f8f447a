import ./refusal { Refusal }

fn tube() -> Shaft {
  Shaft {
    segments: [Segment { length_mm: 2000, diameter_mm: 200.0, bore_mm: 100.0 }],
    bearings: [Bearing { name: "aft", at_mm: 0 }, Bearing { name: "forward", at_mm: 2000 }],
    weights: [Load { at_mm: 2000, down_n: 1000.0 }],
  }
}

fn complaint(shaft: Shaft) -> Text {
  shaft.validate() catch Refusal(refusal) { return refusal.message }
  "none"
}

test "a steel tube weighs what a handbook says" {
  // A tube of 200 by 50 mm has 184.96 kg in each meter.
  expect (tube().weight_n() - (2.0 * 184.96 * 9.80665 + 1000.0)).abs() < 0.1
}

test "parts that don't fit together are refused" {
  expect complaint(tube()) == "none"

  var hollow = tube(), long = tube(), stacked = tube(), twins = tube(), adrift = tube()
  var endless = tube()
  endless.segments.push(Segment { length_mm: 998_001, diameter_mm: 200.0 })
  hollow.segments[0].bore_mm = 200.0
  long.bearings[1].at_mm = 2001
  stacked.bearings[1].at_mm = 0
  twins.bearings[1].name = "aft"
  adrift.weights[0].at_mm = 2001

  expect complaint(hollow) == "segments[0] has a bore that isn't smaller than its diameter"
  expect complaint(long) == "bearings[1] is past the end of the shaft"
  expect complaint(stacked) == "bearings[1] isn't forward of the one before it"
  expect complaint(twins) == "bearings[1] has the name of an earlier one"
  expect complaint(endless) == "the shaft is over a kilometer long"
  expect complaint(adrift) == "weights[0] is past the end of the shaft"
}

test "stations divide each overhang and span into eighths, with none repeated" {
  var shaft = tube()
  shaft.bearings[0].at_mm = 2
  shaft.bearings[1].at_mm = 802
  shaft.segments[0].length_mm = 802
  expect shaft.stations_mm() == [0, 1, 2, 102, 202, 302, 402, 502, 602, 702, 802]
}

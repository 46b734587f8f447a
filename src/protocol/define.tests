import json
import tasks
import server/scenarios
import ../main { with_server }
import ./client { call, define, error_of, request, send }
import ./requests { Body, Segment, Shaft, engine, plain_shaft, ship_with, with_json }

fn plain_shaft_of(segment: Segment) -> Shaft { Shaft { ..plain_shaft, segments: [segment] } }

test "define gives a shaft's weight, length and influence numbers" with scenarios {
  with_server(() => {
    plain = call("define", plain_shaft)
    expect plain.at("result").at("weight_n").int() == 19_348
    middle = plain.at("result").at("influence_n_per_um").item(1).item(1).float()
    expect (middle - 1.5168).abs() < 1e-4

    overhung = call("define", plain_shaft_of(Segment { length_mm: 8500, diameter_mm: 200 }))
    expect overhung.at("result").at("length_mm").int() == 8500
  })
}

test "a shaft's id depends on what it is, and not on how it's written" with scenarios {
  with_server(() => {
    id = define(plain_shaft)
    reworded = `{"segments":[{"length_mm":8000,"diameter_mm": 200.0, "bore_mm": 0}],`
      + "\"bearings\":{json.encode(plain_shaft.bearings)}}"
    expect define(json.parse(reworded).root().raw(), "b") == id
    expect define(plain_shaft_of(Segment { length_mm: 8000, diameter_mm: 201 }), "b") != id
  })
}

test "a shaft with no bodies has the id that it always had" with scenarios {
  with_server(() => {
    for shaft in [plain_shaft, Shaft { ..plain_shaft, bodies: some([]) }] {
      expect define(shaft) == "46491962853faed4bd99bbbb45ff5f49"
    }

    expect define(ship_with([engine])) != define(ship_with([]))
  })
}

test "of the clients that define a shaft at once, only one finds it new" with scenarios {
  with_server(() => {
    replies = simulate(only: [], () => {
      tasks.map_index(3, i => send("client-{i}", request(1, "define", plain_shaft)))
    })

    expect replies.count(reply => reply.contains(`"is_new":true`)) == 1
    expect replies.count(reply => reply.contains(`"is_new":false`)) == 2
  })
}

const gear = Body { name: "gear", bearings: ["line"], feet_mm: [4000, 4500], flange_mm: 0 }

fn expect_refused(bodies: List<Body>, complaint: Str) {
  expect error_of(call("define", ship_with(bodies))).starts_with("invalid: {complaint}")
}

test "a body has to suit its shaft" with scenarios {
  with_server(() => {
    unknown = "bodies[0].bearings[2] isn't the name of a bearing"
    repeated = "bodies[0].bearings[1] is already on a body"
    out_of_order = "bodies[0].feet_mm needs two different positions, aft first"
    too_far = "is further outside the feet than they are apart"
    for (body, complaint) in [
      (Body { ..engine, bearings: ["m1", "m2", "m4"] }, unknown),
      (Body { ..engine, bearings: [] }, `"bodies[0].bearings"`),
      (Body { ..engine, bearings: ["m1", "m1", "m3"] }, repeated),
      (Body { ..engine, feet_mm: [9000, 9000] }, out_of_order),
      (Body { ..engine, feet_mm: [12_000, 9000] }, out_of_order),
      (Body { ..engine, feet_mm: [9000] }, `"bodies[0].feet_mm"`),
      (Body { ..engine, feet_mm: [9000, 12_000, 13_000] }, `"bodies[0].feet_mm`),
      (Body { ..engine, feet_mm: [9601, 10_601] }, "bodies[0].bearings[0] {too_far}"),
      (Body { ..engine, flange_mm: 11_001 }, "bodies[0].flange_mm is past the end of the shaft"),
    ] {
      expect_refused([body, gear], complaint)
    }

    low_gear = Body { ..gear, feet_mm: [3999, 4499] }
    expect_refused([engine, low_gear], "bodies[1].bearings[0] {too_far}")

    for body in [Body { ..engine, feet_mm: [9600, 10_600] }, Body { ..engine, flange_mm: 11_000 }] {
      expect call("define", ship_with([body, gear])).at("result").at("is_new").bool()
    }
  })
}

test "bodies can't share a bearing or a name, and there can't be nine" with scenarios {
  with_server(() => {
    sharing = Body { ..gear, bearings: ["m3"] }
    expect_refused([engine, sharing], "bodies[1].bearings[0] is already on a body")
    namesake = Body { ..gear, name: "engine" }
    expect_refused([engine, namesake], "bodies[1] has the name of an earlier one")
    expect_refused(List.filled(9, engine), `"bodies"`)
  })
}

test "a bad call or a bad shaft is refused, and the connection carries on" with scenarios {
  with_server(() => {
    expect error_of(call("polish", json.from_members([]))) == "invalid: there's no such call"

    var adrift = plain_shaft
    adrift.bearings[1].at_mm = 9000
    expect error_of(call("define", adrift)) == "invalid: bearings[1] is past the end of the shaft"

    for bad in ["0", "1e999", `"NaN"`] {
      reply = call("define", with_json(plain_shaft, "segments", 0, "diameter_mm", bad))
      expect error_of(reply).starts_with(`invalid: "segments[0].diameter_mm"`)
    }

    misspelled = call("define", with_json(plain_shaft, "segments", 0, "bore", "5"))
    expect error_of(misspelled).contains("Did you mean bore_mm?")
    expect call("define", plain_shaft).at("result").at("is_new").bool()
  })
}

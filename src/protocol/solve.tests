import tasks
import server/scenarios
import ../main { with_server }
import ./client { call, define, error_of, loads_in, request, send, solve }
import ./requests { Bearing, Body, Condition, Segment, Shaft, Solve }
import ./requests { cold, engine, plain_shaft, plain_solve, pushed, ship_conditions, ship_with }

test "solve reports each condition, and flags a bearing that would pull down" with scenarios {
  with_server(() => {
    [first, second] = solve(plain_solve(define(plain_shaft, "b"), 3000)) else panic("not two")
    expect first.at("condition").text() == "cold"
    expect first.at("total_weight_n").int() == 19_348 and first.at("tolerance_n").int() == 3
    expect loads_in(first) == [1353, 16_643, 1353]
    expect loads_in(second) == [-164, 19_676, -164]
    expect second.at("bearings").items().map(each => each.at("pulls_down").bool())
      == [true, false, true]
  })
}

test "solve counts a condition's loads in that condition alone, and needs no shims" with scenarios {
  with_server(() => {
    solutions = solve(Solve { shaft: define(plain_shaft), conditions: [pushed, cold] })
    expect solutions.map(each => each.at("total_weight_n").int()) == [20_348, 19_348]
    expect solutions.map(each => loads_in(each)) == [[4128, 13_092, 3128], [3628, 12_092, 3628]]
  })
}

test "solve takes a negative height" with scenarios {
  with_server(() => {
    lowered = plain_solve(define(plain_shaft), -1000)
    solution = solve(Solve { ..lowered, sag_at_mm: [4000, 2000] })[0]
    expect loads_in(solution) == [4386, 10_576, 4386]
    expect solution.at("sag").json()
      == `[{"at_mm":4000,"sag_um":1000},{"at_mm":2000,"sag_um":886.8}]`
  })
}

test "solve gives the sag along the whole shaft, or where it's asked for" with scenarios {
  with_server(() => {
    params = plain_solve(define(plain_shaft), 100)
    whole = solve(params)[1].at("sag").json()
    expect whole.starts_with(`[{"at_mm":0,"sag_um":0},{"at_mm":500,`)
    expect whole.contains(`{"at_mm":4000,"sag_um":-2100}`)

    asked = solve(Solve { ..params, sag_at_mm: [4000] })
    expect asked[0].at("sag").json() == `[{"at_mm":4000,"sag_um":-100}]`

    past = call("solve", Solve { ..params, sag_at_mm: [8001] })
    expect error_of(past) == "invalid: sag_at_mm[0] is past the end of the shaft"
  })
}

test "solve gives the sag at 1,000 positions, and no more" with scenarios {
  with_server(() => {
    params = Solve { shaft: define(plain_shaft), conditions: [cold] }
    most = solve(Solve { ..params, sag_at_mm: List.filled_by(1000, at_mm => at_mm) })
    expect most[0].at("sag").items().count() == 1000

    too_many = call("solve", Solve { ..params, sag_at_mm: List.filled_by(1001, at_mm => at_mm) })
    expect error_of(too_many).starts_with(`invalid: "sag_at_mm"`)
  })
}

test "solve needs a known shaft, and a height for each bearing" with scenarios {
  with_server(() => {
    expect error_of(call("solve", plain_solve("f00d", 0))).starts_with("unknown_shaft: ")
    too_many = Solve { ..plain_solve(define(plain_shaft), 0), shims_um: [0, 7, 7, 0] }
    expect error_of(call("solve", too_many))
      == "invalid: shims_um needs one item for each of the 3 bearings"
  })
}

test "clients that solve one shaft at once get what each would get alone" with scenarios {
  with_server(() => {
    id = define(plain_shaft)
    lines = List.filled_by(3, i => request(i, "solve", plain_solve(id, 500 * i)))
    alone = lines.map(line => send("a", line))
    together = simulate(only: [], () => tasks.map_index(3, i => send("client-{i}", lines[i])))
    expect together == alone
  })
}

fn ship_solve(bodies: List<Body>) -> Solve {
  Solve { shaft: define(ship_with(bodies)), conditions: ship_conditions }
}

test "shims under an engine's feet lift and tilt all of its bearings" with scenarios {
  with_server(() => {
    params = Solve { ..ship_solve([engine]), feet_um: [[100, 350]], sag_at_mm: [9700] }
    [when_cold, when_warm] = solve(params) else panic("not two")
    expect when_cold.at("total_weight_n").int() == 129_788
    expect loads_in(when_cold) == [48_184, 20_780, 26_856, 25_055, 8911]
    expect when_cold.at("sag").json() == `[{"at_mm":9700,"sag_um":-133.3}]`
    expect loads_in(when_warm) == [47_361, 21_301, 27_918, 24_187, 9021]
    expect when_cold.at("flanges").json() == `[{"name":"engine","shear_n":-4568,"moment_nm":4776}]`
    expect when_warm.at("flanges").json() == `[{"name":"engine","shear_n":-4871,"moment_nm":4244}]`
  })
}

test "a bearing outside the feet can go down" with scenarios {
  with_server(() => {
    tilted = solve(Solve { ..ship_solve([engine]), feet_um: [[0, 300]] })[0]
    expect loads_in(tilted) == [47_923, 21_612, 25_334, 26_143, 8777]
    expect tilted.at("flanges").json() == `[{"name":"engine","shear_n":-3998,"moment_nm":5335}]`

    by_hand = solve(Solve { ..ship_solve([]), shims_um: [0, 0, -40, 70, 180] })[0]
    expect loads_in(by_hand) == loads_in(tilted)
    expect by_hand.at("sag").json() == tilted.at("sag").json()
    expect by_hand.at("flanges").json() == "[]"
  })
}

test "solve takes a pair for each body, or else zeros, and won't bend one" with scenarios {
  with_server(() => {
    ship = ship_solve([engine])
    line_raised = Solve { ..ship, shims_um: [0, 70, 0, 0, 0] }
    expect solve(line_raised) == solve(Solve { ..line_raised, feet_um: [[0, 0]] })
    expect solve(Solve { ..ship, feet_um: [[-1_000_000, 1_000_000]] }).size == 2

    miscounted = "feet_um needs one item for each of the 1 bodies"
    for (params, complaint) in [
      (Solve { ..ship, shims_um: [0, 0, 50, 0, 0] }, "shims_um has to be 0 for bearings[2]"),
      (Solve { ..ship, shims_um: [0, 0, 0, 0, -1] }, "shims_um has to be 0 for bearings[4]"),
      (Solve { ..ship, feet_um: some([]) }, miscounted),
      (Solve { ..ship, feet_um: [[0, 0], [0, 0]] }, miscounted),
      (Solve { ..ship, feet_um: [[100]] }, `"feet_um[0]"`),
      (Solve { ..ship, feet_um: [[0, 1_000_001]] }, `"feet_um[0][1]"`),
    ] {
      expect error_of(call("solve", params)).starts_with("invalid: {complaint}")
    }
  })
}

// The engine is listed first, though the gear is aft of it.
fn geared_solve(engine_bearings: List<Text>) -> Solve {
  shaft = Shaft {
    segments: [Segment { length_mm: 12_000, diameter_mm: 200 }],
    bearings: List.filled_by(4, i => Bearing { name: "{i}", at_mm: 4000 * i }),
    bodies: [
      Body { name: "engine", bearings: engine_bearings, feet_mm: [8000, 12_000], flange_mm: 7000 },
      Body { name: "gear", bearings: ["1"], feet_mm: [3000, 5000], flange_mm: 2000 },
    ],
  }

  Solve {
    shaft: define(shaft),
    conditions: [Condition { name: "cold", hull_um: [0, 0, 0, 0] }],
    feet_um: [[0, 400], [100, 300]],
    sag_at_mm: [4000],
  }
}

test "bodies are answered in the order that they were given" with scenarios {
  with_server(() => {
    solution = solve(geared_solve(["2", "3"]))[0]
    expect loads_in(solution) == [3647, 11_369, 9853, 4153]
    expect solution.at("sag").json() == `[{"at_mm":4000,"sag_um":-200}]`
    expect solution.at("flanges").json()
      == `[{"name":"engine","shear_n":-1913,"moment_nm":385},`
        + `{"name":"gear","shear_n":-1190,"moment_nm":2457}]`
  })
}

test "the order of a body's bearings changes the shaft's id, but no answer" with scenarios {
  with_server(() => {
    (in_order, reversed) = (geared_solve(["2", "3"]), geared_solve(["3", "2"]))
    expect reversed.shaft != in_order.shaft
    expect solve(reversed) == solve(in_order)
  })
}

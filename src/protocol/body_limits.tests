// Searches that raise an engine by its feet, within its limits.
import server/scenarios
import ../main { with_server }
import ./client { best_of, call, define, ending, error_of, reports_in, search, solve }
import ./requests { BodyLimits, Search, Solve }
import ./requests { engine, engine_search, ship_conditions, ship_with, with_json }

const free = BodyLimits { max_shims_um: 1000 }

test "feet and bearings share one stock, and solve agrees with the choice" with scenarios {
  with_server(() => {
    ship = define(ship_with([engine]))
    best = best_of(search(engine_search(ship, [(100, 2), (300, 1)], 1000, free)))
    expect best.contains(
      `"margin_n":2312,"shims_um":[0,400,0,0,0],"shim_counts":[[0,0],[1,1],[0,0],[0,0],[0,0]],`
        + `"feet_um":[[100,0]],"foot_shim_counts":[[[1,0],[0,0]]],`
    )
    var solved = solve(Solve {
      shaft: ship,
      conditions: ship_conditions,
      shims_um: [0, 400, 0, 0, 0],
      feet_um: [[100, 0]],
      sag_at_mm: some([]),
    })

    for edit solution in solved { expect solution.remove("sag")?.json() == "[]" }
    expect reports_in(best) == solved

    scarcer = best_of(search(engine_search(ship, [(100, 1), (300, 1)], 1000, free)))
    expect scarcer.contains(`"margin_n":1669,"shims_um":[0,300,0,0,0],`)
    expect scarcer.contains(`"feet_um":[[0,0]],`)
  })
}

// Only the engine can be raised.
fn feet_search(limits: BodyLimits) -> Search {
  engine_search(define(ship_with([engine])), [(100, 1), (300, 1), (500, 1)], 0, limits)
}

test "an engine may be tilted as far as its limit, and no further" with scenarios {
  with_server(() => {
    reply = search(feet_search(BodyLimits { ..free, max_tilt_um_per_m: 100 }))
    expect reply.ends_with(ending("best", 1))
    expect reply.contains(`"margin_n":1604,`) and reply.contains(`"feet_um":[[0,300]]`)
    expect search(feet_search(BodyLimits { ..free, max_tilt_um_per_m: 99 }))
      == ending("impossible", 0)
  })
}

test "a flange may reach its limits, but not pass them in any condition" with scenarios {
  with_server(() => {
    best = best_of(search(feet_search(BodyLimits { ..free, max_shear_n: 4301 })))
    expect best.contains(`"feet_um":[[0,300]]`)
    expect reports_in(best)[1].at("flanges").json().contains(`"shear_n":-4301,`)

    tighter = BodyLimits { ..free, max_shear_n: 4300 }
    lighter = best_of(search(feet_search(tighter)))
    expect lighter.contains(`"margin_n":1094,`) and lighter.contains(`"feet_um":[[0,400]]`)
    expect best_of(search(feet_search(BodyLimits { ..tighter, max_moment_nm: 5810 }))) == lighter
    expect search(feet_search(BodyLimits { ..tighter, max_moment_nm: 5809 }))
      == ending("impossible", 0)
  })
}

test "a body's limits are whole numbers from 0 to a billion" with scenarios {
  with_server(() => {
    params = feet_search(free)
    for field in ["max_tilt_um_per_m", "max_shear_n", "max_moment_nm"] {
      expect search(with_json(params, "body_limits", 0, field, "1000000000")) == search(params)
      expect search(with_json(params, "body_limits", 0, field, "0")) == ending("impossible", 0)
      for bad in ["-1", "0.5", "1000000001"] {
        expect error_of(call("search", with_json(params, "body_limits", 0, field, bad)))
          .starts_with("invalid: \"body_limits[0].{field}\"")
      }
    }
  })
}

test "a search needs limits for each body, and none that would bend it" with scenarios {
  with_server(() => {
    good = engine_search(define(ship_with([engine])), [(100, 1)], 0, free)
    too_tall = BodyLimits { max_shims_um: 20_001 }
    var bending = copy good
    bending.limits[2].max_shims_um = 100
    for (params, complaint) in [
      (Search { ..good, body_limits: none }, "body_limits needs one item for each"),
      (
        Search { ..good, body_limits: [free, BodyLimits {}] },
        "body_limits needs one item for each",
      ),
      (Search { ..good, body_limits: [too_tall] }, `"body_limits[0].max_shims_um"`),
      (bending, "max_shims_um has to be 0 for bearings[2]"),
    ] {
      expect error_of(call("search", params)).starts_with("invalid: {complaint}")
    }
  })
}

// Pick lists, stacks that stand side by side, and a thickness that's listed twice.
import server/scenarios
import ../main { with_server }
import ./client { best_of, call, define, ending, error_of, search }
import ./requests { BodyLimits, Limits, Search }
import ./requests { engine, engine_search, plain_search, plain_shaft, ship_with, with_json }

const hundred_of_each: List<(Int, Int)> = [(300, 100), (500, 100)]

fn ship_search(line_um: Int, feet_um: Int, stock: [(Int, Int)] = hundred_of_each) -> Search {
  engine_search(define(ship_with([engine])), stock, line_um, BodyLimits { max_shims_um: feet_um })
}

fn Search.with_stacks(take self, line: Int, each_foot: Int) -> Search {
  @limits[1].stacks = line
  edit body_limits = @body_limits else panic("the ship has an engine")
  body_limits[0].stacks = each_foot
  self
}

test "a choice's pick list adds up the plates under its bearings and feet" with scenarios {
  with_server(() => {
    expect best_of(search(ship_search(900, 900))).contains(
      `"margin_n":2593,"shims_um":[0,800,0,0,0],"shim_counts":[[0,0],[1,1],[0,0],[0,0],[0,0]],`
        + `"feet_um":[[500,300]],"foot_shim_counts":[[[0,1],[1,0]]],"pick_list":[2,2],`
    )
  })
}

test "a pick list counts every stack, and the rest of a choice is about one" with scenarios {
  with_server(() => {
    single = search(ship_search(900, 900))
    expect search(ship_search(900, 900).with_stacks(line: 1, each_foot: 1)) == single

    var params = ship_search(900, 900).with_stacks(line: 4, each_foot: 2)
    reply = search(params)
    (before, after) = best_of(single).cut_text(`"pick_list":[2,2]`)
    expect best_of(reply) == before + `"pick_list":[6,6]` + (after else panic("no pick list"))

    // Neither "stern" nor "m1" can be raised.
    params.limits[0].stacks = 8
    params.limits[2].stacks = 8
    expect search(params) == reply
  })
}

test "a pick list is in the order of the shims, with 0 for a kind that isn't used" with scenarios {
  with_server(() => {
    params = ship_search(1000, 1000).with_stacks(line: 4, each_foot: 2)
    best = best_of(search(params))
    expect best.contains(`"margin_n":2906,"shims_um":[0,1000,0,0,0],`)
    expect best.contains(`"feet_um":[[500,0]],`) and best.contains(`"pick_list":[0,10],`)

    reversed = Search { ..params, shims: params.shims.reversed() }
    expect best_of(search(reversed)).contains(`"pick_list":[10,0],`)
  })
}

test "the stacks of a bearing that can't be raised take nothing" with scenarios {
  with_server(() => {
    best = best_of(search(ship_search(line_um: 0, feet_um: 900).with_stacks(line: 8, each_foot: 3)))
    expect best.contains(`"margin_n":1604,`) and best.contains(`"feet_um":[[0,300]],`)
    expect best.contains(`"pick_list":[3,0],`)
  })
}

test "stacks are a whole number from 1 to 8" with scenarios {
  with_server(() => {
    params = ship_search(900, 900).with_stacks(line: 1, each_foot: 1)
    for bad in ["0", "9", "-1", "1.5", `"2"`, "null"] {
      expect error_of(call("search", with_json(params, "limits", 1, "stacks", bad)))
        .starts_with(`invalid: "limits[1].stacks"`)
      expect error_of(call("search", with_json(params, "body_limits", 0, "stacks", bad)))
        .starts_with(`invalid: "body_limits[0].stacks"`)
    }
  })
}

// The aft bearing has two stacks, and the forward one has eight.
fn ends_search(stock: [(Int, Int)]) -> Search {
  var params = plain_search(define(plain_shaft), stock)
  params.limits[0] = Limits { max_load_n: 20_000, max_shims_um: 800, stacks: 2 }
  params.limits[2] = Limits { max_load_n: 20_000, max_shims_um: 500, stacks: 8 }
  params
}

test "each choice has its own pick list, which is empty if there are no shims" with scenarios {
  with_server(() => {
    reply = search(ends_search(hundred_of_each))
    first = reply.lines()[0]
    expect first.contains(`"margin_n":3628,"shims_um":[0,0,0],`)
    expect first.contains(`"pick_list":[0,0],`)
    expect best_of(reply).contains(`"margin_n":4121,"shims_um":[800,0,500],`)
    expect best_of(reply).contains(`"pick_list":[2,10],`)

    bare = search(ends_search([]))
    expect bare.ends_with(ending("best", 1))
    expect bare.contains(`"margin_n":3628,`) and bare.contains(`"pick_list":[],`)
  })
}

test "a pick list may take the whole stock, but no more" with scenarios {
  with_server(() => {
    all = search(ends_search([(300, 2), (500, 10)]))
    expect best_of(all).contains(`"shims_um":[800,0,500],`)
    expect best_of(all).contains(`"pick_list":[2,10],`)

    short = search(ends_search([(300, 3), (500, 7)]))
    expect best_of(short).contains(`"shims_um":[800,0,0],`)
    expect best_of(short).contains(`"pick_list":[2,2],`)

    // The engine can only meet its limits with 300 µm under its forward foot.
    var params = ship_search(0, 1000, [(300, 3)]).with_stacks(line: 1, each_foot: 3)
    expect best_of(search(params)).contains(`"pick_list":[3],`)
    params.shims[0].count = 2
    expect search(params) == ending("impossible", 0)
  })
}

// Aft only meets its limits with one 500 µm plate in each of its stacks.
fn pedestal_search(counts: [Int], aft_stacks: Int, middle_stacks: Int = 1) -> Search {
  var params = plain_search(define(plain_shaft), counts.map(count => (500, count)))
  params.limits[0] = Limits {
    min_load_n: 3700,
    max_load_n: 20_000,
    max_shims_um: 800,
    stacks: aft_stacks,
  }

  params.limits[1].stacks = middle_stacks
  params
}

const listed_twice =
  "invalid: shims repeats the thickness 500 µm, so list it once, with all of its plates"

test "a thickness may only be listed once, if stacks stand side by side" with scenarios {
  with_server(() => {
    best = best_of(search(pedestal_search([4], 4)))
    expect best.contains(`"margin_n":117,"shims_um":[500,0,0],`)
    expect best.contains(`"pick_list":[4],`)
    expect error_of(call("search", pedestal_search([2, 2], 4))) == listed_twice
    expect error_of(call("search", pedestal_search([4, 0], 4))) == listed_twice

    feet = ship_search(0, 1000, [(500, 9), (300, 9), (500, 9)]).with_stacks(line: 1, each_foot: 2)
    expect error_of(call("search", feet)) == listed_twice
  })
}

test "a thickness may be repeated, if only single stacks can be raised" with scenarios {
  with_server(() => {
    expect best_of(search(pedestal_search([2, 2], 1))).contains(`"margin_n":117,`)
    expect best_of(search(pedestal_search([2, 2], 1, middle_stacks: 4))).contains(`"margin_n":117,`)

    fixed = BodyLimits { max_shims_um: 0, stacks: 2 }
    params = engine_search(define(ship_with([engine])), [(300, 1), (300, 1)], 1000, fixed)
    expect best_of(search(params)).contains(`"feet_um":[[0,0]],`)
  })
}

test "a repeated thickness keeps its separate items in a choice" with scenarios {
  with_server(() => {
    var params = plain_search(define(plain_shaft), [(500, 1), (300, 0), (500, 1)])
    params.limits[0] = Limits { min_load_n: 3900, max_load_n: 20_000, max_shims_um: 1000 }
    reply = search(params)
    expect reply.ends_with(ending("best", 1))
    expect reply.contains(`"margin_n":107,"shims_um":[1000,0,0],"shim_counts":[[1,0,1],`)
    expect reply.contains(`"pick_list":[1,0,1],`)

    params.limits[0].min_load_n = 4007
    expect best_of(search(params)).contains(`"margin_n":0,`)
    params.limits[0].min_load_n = 4008
    expect search(params) == ending("impossible", 0)
  })
}

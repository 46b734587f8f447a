import server/scenarios
import ../main { with_server }
import ./client { best_of, call, define, ending, error_of, loads_in, reports_in, search, solve }
import ./requests { Search, loaded, middle_search, plain_search, plain_shaft, plain_solve, pushed }

test "a search streams better and better choices, and solve agrees with them" with scenarios {
  with_server(() => {
    id = define(plain_shaft)
    reply = search(middle_search(id, 12_000))
    expect reply.ends_with(ending("best", 2))
    [first, second, _] = reply.lines() else panic("not three lines")
    expect first.starts_with(`{"id":7,"choice":{"margin_n":92,"shims_um":[0,0,0],`)
    expect second.contains(`"margin_n":692,"shims_um":[0,450,0],"shim_counts":[[0,0],[2,1],[0,0]]`)

    solved = solve(plain_solve(id, 450), "b")
    expect reports_in(second).map(each => loads_in(each)) == solved.map(each => loads_in(each))
  })
}

test "a search counts a condition's loads" with scenarios {
  with_server(() => {
    // The middle bearing only reaches 13,000 N without shims because it's pushed.
    params = Search { ..middle_search(define(plain_shaft), 13_000), conditions: [pushed, loaded] }
    reply = search(params)
    expect reply.ends_with(ending("best", 2))
    [first, second, _] = reply.lines() else panic("not three lines")
    expect first.contains(`"margin_n":92,"shims_um":[0,0,0],`)
    expect loads_in(reports_in(first)[0]) == [4128, 13_092, 3128]
    expect second.contains(`"margin_n":692,"shims_um":[0,450,0],`)
  })
}

test "limits that each condition could meet alone may be impossible together" with scenarios {
  with_server(() => {
    expect search(middle_search(define(plain_shaft), 13_500)) == ending("impossible", 0)
  })
}

test "with no bodies, a choice's lists for them are empty" with scenarios {
  with_server(() => {
    best = best_of(search(middle_search(define(plain_shaft), 12_000)))
    expect best.contains(`"feet_um":[],"foot_shim_counts":[],`)
    expect best.count(`"flanges":[]`) == 2
  })
}

test "a search with bad limits is refused" with scenarios {
  with_server(() => {
    id = define(plain_shaft)
    expect error_of(call("search", middle_search(id, -1)))
      .starts_with(`invalid: "limits[1].min_load_n"`)
    expect error_of(call("search", middle_search(id, 17_000)))
      == "invalid: limits[1] has a min_load_n that's over its max_load_n"
  })
}

test "a search takes the largest stock and time limit, and nothing past them" with scenarios {
  with_server(() => {
    id = define(plain_shaft)
    stock = List.filled_by(12, kind => (kind + 1, 1000))
    largest = Search { ..plain_search(id, stock), time_limit_s: 3600 }
    reply = search(largest)
    expect reply.ends_with(ending("best", 1)) and best_of(reply).contains(`"margin_n":3628,`)

    for (params, field) in [
      (plain_search(id, stock + [(13, 1000)]), "shims"),
      (plain_search(id, [(1, 1001)]), "shims[0].count"),
      (Search { ..largest, time_limit_s: 0 }, "time_limit_s"),
      (Search { ..largest, time_limit_s: 3601 }, "time_limit_s"),
    ] {
      expect error_of(call("search", params)).starts_with("invalid: \"{field}\"")
    }
  })
}

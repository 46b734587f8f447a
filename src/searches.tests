import tasks
import ./choice { Limits }
import ./loading { Condition }
import ./samples { bar }
import ./search { Effort }
import ./stiffness { Stiffness }
import ./stock { Shim }

// A search for this finds one choice, and ends on its second turn.
fn easy_goal() -> Goal {
  stiffness = Frozen.of(Stiffness(bar(4000, [0, 4000])))
  Goal {
    loadings: loading.in_conditions(stiffness, [Condition { name: "cold", hull_um: [0, 0] }]),
    limits: List.filled(2, Limits { max_load_n: 10_000 }),
    shims: [],
  }
}

test "searches take turns, and each has its own time limit" {
  var searches = Searches()
  searches.start(1, easy_goal(), 5s)
  searches.start(2, easy_goal(), 60s)
  expect searches.advance().lines().starts_with(`{"id":1,"choice":`)
  expect searches.advance().lines().starts_with(`{"id":2,"choice":`)

  _ = tasks.sleep(5s)
  expect searches.advance().lines().trim()
    == `{"id":1,"result":{"outcome":"timed_out","choices":1}}`
  expect searches.advance().lines().trim() == `{"id":2,"result":{"outcome":"best","choices":1}}`
  expect searches.is_empty()
}

test "a search that passed over heights ends as inconclusive" {
  stiffness = Frozen.of(Stiffness(bar(4000, [0, 2000, 4000])))
  end = Limits { max_load_n: 10_000 }
  goal = Goal {
    loadings: loading.in_conditions(stiffness, [Condition { name: "cold", hull_um: [0, 0, 0] }]),
    limits: [end, Limits { min_load_n: 6000, max_load_n: 7300, max_shims_um: 1000 }, end],
    shims: [Shim { thickness_um: 50, count: 9 }],
  }

  // The shaft will do as it stands. One shim would be better, but there's no time to share it out.
  search = Search(goal, Effort { steps_per_sharing: 1 })
  var searches = Searches { running: [Running { id: 1, search, deadline: Clock.monotonic() + 1m }] }
  expect searches.advance().lines().starts_with(`{"id":1,"choice":{"margin_n":46,`)
  expect searches.advance().lines().trim()
    == `{"id":1,"result":{"outcome":"inconclusive","choices":1}}`
  expect searches.is_empty()
}

test "a connection has room for eight searches" {
  var searches = Searches()
  for id in 0..8 { searches.start(id, easy_goal(), 60s) }
  expect searches.start(8, easy_goal(), 60s) fails Refusal { code: :busy, .. }

  expect searches.cancel(3) is not none
  searches.start(8, easy_goal(), 60s)
  expect searches.has(8) and not searches.has(3)
}

import tasks
import ./choice { Limits }
import ./samples { bar, kit, on_level_hull, short_spans_goal }
import ./search { Effort }

// A search for this finds one choice, and ends on its second turn.
fn easy_goal() -> Goal {
  Goal {
    loadings: on_level_hull(bar(4000, [0, 4000])),
    limits: List.filled(2, Limits { max_load_n: 10_000 }),
    shims: [],
  }
}

test "searches take turns, and each has its own time limit" {
  var searches = Searches()
  searches.start(1, easy_goal(), 5s)
  searches.start(2, easy_goal(), 60s)
  expect searches.advance().lines().starts_with(`{"id":1,"choice":`)
  expect searches.advance().lines().starts_with(`{"id":2,"choice":`)

  _ = tasks.sleep(5s)
  expect searches.advance().lines().trim()
    == `{"id":1,"result":{"outcome":"timed_out","choices":1}}`
  expect searches.advance().lines().trim() == `{"id":2,"result":{"outcome":"best","choices":1}}`
  expect searches.is_empty()
}

test "a search that passed over heights ends as inconclusive" {
  goal = short_spans_goal(6000, 7300, kit([50], 9))

  // The shaft will do as it stands. One shim would be better, but there's no time to share it out.
  search = Search(goal, Effort { steps_per_sharing: 1 })
  var searches = Searches { running: [Running { id: 1, search, deadline: Clock.monotonic() + 1m }] }
  expect searches.advance().lines().starts_with(`{"id":1,"choice":{"margin_n":46,`)
  expect searches.advance().lines().trim()
    == `{"id":1,"result":{"outcome":"inconclusive","choices":1}}`
  expect searches.is_empty()
}

test "a connection has room for eight searches" {
  var searches = Searches()
  for id in 0..8 { searches.start(id, easy_goal(), 60s) }
  expect searches.start(8, easy_goal(), 60s) fails Refusal { code: :busy, .. }

  expect searches.cancel(3) is not none
  searches.start(8, easy_goal(), 60s)
  expect searches.has(8) and not searches.has(3)
}

// Each request gets one ending, whatever else is running, refused or canceled.
import json
import tasks
import server/scenarios
import ../main { with_server }
import ./client { define, ending, request, send }
import ./requests { Cancel, Condition, Search, Segment, Shaft }
import ./requests { cold, middle_search, plain_shaft, plain_solve }

const drum = Shaft {
  ..plain_shaft,
  segments: [Segment { length_mm: 8000, diameter_mm: 10_000, modulus_gpa: 10_000 }],
}

// The drum is so stiff that this hull puts over 10^12 N on its middle bearing.
fn imprecise_search(drum_id: Str) -> Search {
  hogged = Condition { name: "hogged", hull_um: [0, 9999, 0] }
  Search { ..middle_search(drum_id, 0), conditions: [cold, hogged] }
}

// This search has the id 7, and sends two choices if it's left to run.
fn search_line() -> Text {
  request(7, "search", middle_search(define(plain_shaft), 12_000))
}

test "a search that's refused partway gets an error, and the others carry on" with scenarios {
  with_server(() => {
    refused = request(6, "search", imprecise_search(define(drum)))
    search = search_line()
    alone = send("a", search)
    error = `{"id":6,"error":{"code":"imprecise","message":"a load is over 1000000000000 N"}}`
    expect send("a", refused + search) == "{error}\n{alone}"
    expect send("a", request(8, "cancel", Cancel { search: 6 })).contains(`"was_running":false`)
  })
}

test "a canceled search sends nothing after its last line" with scenarios {
  with_server(() => {
    cancel = request(8, "cancel", Cancel { search: 7 })
    reply = send("a", search_line() + cancel)
    expect reply.ends_with(ending("canceled", 1) + `{"id":8,"result":{"was_running":true}}` + "\n")
    expect send("a", "") == ""
    expect send("a", cancel) == `{"id":8,"result":{"was_running":false}}` + "\n"
  })
}

test "clients that search at once with one id can't disturb each other" with scenarios {
  with_server(() => {
    search = search_line()
    alone = send("a", search)
    scripts = [search, search + request(8, "cancel", Cancel { search: 7 }), search]
    replies = simulate(only: [], () => tasks.map_index(3, i => send("client-{i}", scripts[i])))
    expect replies[0] == alone and replies[2] == alone
    expect replies[1].count(`"outcome"`) == 1
  })
}

type Earlier = Int where 1 <= it <= 3
type Action = solve | search | hopeless | refused | bad_limits | bad_call | cancel(Earlier)
type Script = List<Action> where it.size <= 8

// Each request's id is its place in the script.
fn Action.request(self, id: Int, shaft_id: Str, drum_id: Str) -> Text {
  match self {
    :solve => request(id, "solve", plain_solve(shaft_id, 100 * id))
    :search => request(id, "search", middle_search(shaft_id, 12_000 - 100 * id))
    :hopeless => request(id, "search", middle_search(shaft_id, 13_500))
    :refused => request(id, "search", imprecise_search(drum_id))
    :bad_limits => request(id, "search", middle_search(shaft_id, 17_000))
    :bad_call => request(id, "polish", json.from_members([]))
    :cancel(earlier) => request(id, "cancel", Cancel { search: id - earlier })
  }
}

fn lines_about(id: Int, reply: Str) -> List<Text> {
  reply.lines().filter(line => line.starts_with("\{\"id\":{id},")).map(line => "{line}\n")
}

test "each request gets one ending, and what it would get alone unless its client cancels it" (
  scripts: [Script; 2],
) with scenarios {
  set_time_limit(120s)
  with_server(() => {
    (shaft_id, drum_id) = (define(plain_shaft), define(drum))
    sent = scripts.map(script => {
      List.filled_by(script.size, id => script[id].request(id, shaft_id, drum_id))
    })

    replies = tasks.map_index(2, client => send("client-{client}", sent[client].join("")))
    for client, script in scripts {
      heard = List.filled_by(script.size, id => lines_about(id, replies[client]))
      expect heard.sum(lines => lines.size) == replies[client].count("\n")
      for id, lines in heard {
        expect lines.find_where(line => not line.contains(`"choice":`)) == lines.size - 1
        if script[id] is :cancel(_) { continue }

        alone = lines_about(id, send("a", sent[client][id]))
        stops = List.filled_by(script.size, by => by).count(by => {
          script[by] is :cancel(earlier) and by - earlier == id and heard[by][0].contains("true")
        })

        choices = lines.size - 1
        expect stops <= 1
        expect lines
          == if stops == 0 { alone } else { alone[..choices] + [ending("canceled", choices, id)] }
      }
    }
  })
}

// These tests run the real main on a simulated network and clock.
import json
import tasks
import server/scenarios { checkpoint, send_sigterm, wait, write_bytes }

// Two spans of 4 m, in a bar that weighs 2,418.5 N for each meter.
const two_spans = `{"segments":[{"length_mm":8000,"diameter_mm":200}],"bearings":[`
  + `{"name":"aft","at_mm":0},{"name":"middle","at_mm":4000},{"name":"forward","at_mm":8000}]}`

pub fn with_server(scenario: fn()) {
  scenarios.run(main, settings: ["--listen", "127.0.0.1:8090"], scenario)
}

fn request(id: Int, call: Str, params: Str) -> Text {
  "\{\"id\":{id},\"call\":\"{call}\",\"params\":{params}}\n"
}

// Sends text on the named connection, which stays open, and returns what arrives within a second.
fn send(connection: Str, text: Str) -> Text {
  write_bytes(connection, text, 1s).bytes().utf8_lossy()
}

fn call(connection: Str, name: Str, params: Str) -> json.Doc {
  json.parse(send(connection, request(1, name, params)))
}

fn is_closed(connection: Str) -> Bool { write_bytes(connection, "", 1s).is_closed() }

fn error_of(reply: json.Doc) -> Text {
  "{reply.at("error").at("code").text()}: {reply.at("error").at("message").text()}"
}

fn define(connection: Str, shaft: Str) -> Text {
  call(connection, "define", shaft).at("result").at("shaft").text()
}

fn solve_params(shaft_id: Str, middle_um: Int) -> Text {
  conditions = `[{"name":"cold","hull_um":[0,0,0]},{"name":"loaded","hull_um":[0,2000,0]}]`
  "\{\"shaft\":\"{shaft_id}\",\"conditions\":{conditions},\"shims_um\":[0,{middle_um},0]}"
}

// With no shims, the middle bearing has 12,092 N when cold and 15,126 N when loaded.
fn search_params(shaft_id: Str, middle_min_n: Int) -> Text {
  end = `{"max_load_n":9000}`
  middle = "\{\"min_load_n\":{middle_min_n},\"max_load_n\":16500,\"max_shims_um\":2000}"
  json.object()
    .put("shaft", shaft_id)
    .raw("conditions", `[{"name":"cold","hull_um":[0,0,0]},{"name":"loaded","hull_um":[0,2000,0]}]`)
    .raw("limits", "[{end},{middle},{end}]")
    .raw("shims", `[{"thickness_um":100,"count":2},{"thickness_um":250,"count":4}]`)
    .finish()
}

fn ending(id: Int, outcome: Str, choices: Int) -> Text {
  "\{\"id\":{id},\"result\":\{\"outcome\":\"{outcome}\",\"choices\":{choices}}}\n"
}

// This is so stiff that the loaded hull puts over 10^12 N on its middle bearing.
fn drum() -> Text { two_spans.replace(":200", `:10000,"modulus_gpa":10000`) }

test "a search that's refused partway gets an error, and the others carry on" with scenarios {
  with_server(() => {
    refused =
      request(6, "search", search_params(define("a", drum()), 0).replace("2000,0", "9999,0"))
    search = request(7, "search", search_params(define("a", two_spans), 12_000))
    alone = send("a", search)
    error = `{"id":6,"error":{"code":"imprecise","message":"a load is over 1000000000000 N"}}`
    expect send("a", refused + search) == "{error}\n{alone}"
    expect send("a", request(8, "cancel", `{"search":6}`)).contains(`"was_running":false`)
  })
}

type Earlier = Int where 1 <= it <= 3
type Action = solve | search | hopeless | refused | bad_limits | bad_call | cancel(Earlier)
type Script = List<Action> where it.size <= 8

// Each request's id is its place in the script.
fn Action.request(self, id: Int, shaft_id: Str, drum_id: Str) -> Text {
  match self {
    :solve => request(id, "solve", solve_params(shaft_id, 100 * id))
    :search => request(id, "search", search_params(shaft_id, 12_000 - 100 * id))
    :hopeless => request(id, "search", search_params(shaft_id, 13_500))
    :refused => request(id, "search", search_params(drum_id, 0).replace("2000,0", "9999,0"))
    :bad_limits => request(id, "search", search_params(shaft_id, 17_000))
    :bad_call => request(id, "polish", "\{}")
    :cancel(earlier) => request(id, "cancel", "\{\"search\":{id - earlier}}")
  }
}

fn lines_about(id: Int, reply: Str) -> List<Text> {
  reply.lines().filter(line => line.starts_with("\{\"id\":{id},")).map(line => "{line}\n")
}

test "each request gets one ending, and what it would get alone unless its client cancels it" (
  scripts: [Script; 2],
) with scenarios {
  set_time_limit(120s)
  with_server(() => {
    (shaft_id, drum_id) = (define("a", two_spans), define("a", drum()))
    requests = scripts.map(script => {
      List.filled_by(script.size, id => script[id].request(id, shaft_id, drum_id))
    })

    replies = tasks.map_index(2, client => send("client-{client}", requests[client].join("")))
    for client, script in scripts {
      heard = List.filled_by(script.size, id => lines_about(id, replies[client]))
      expect heard.sum(lines => lines.size) == replies[client].count("\n")
      for id, lines in heard {
        expect lines.find_where(line => not line.contains(`"choice":`)) == lines.size - 1
        if script[id] is :cancel(_) { continue }

        alone = lines_about(id, send("a", requests[client][id]))
        stops = List.filled_by(script.size, by => by).count(by => {
          script[by] is :cancel(earlier) and by - earlier == id and heard[by][0].contains("true")
        })

        choices = lines.size - 1
        expect stops <= 1
        expect lines
          == if stops == 0 { alone } else { alone[..choices] + [ending(id, "canceled", choices)] }
      }
    }
  })
}

test "a canceled search sends nothing after its last line" with scenarios {
  with_server(() => {
    search = request(7, "search", search_params(define("a", two_spans), 12_000))
    cancel = request(8, "cancel", `{"search":7}`)
    reply = send("a", search + cancel)
    expect reply.ends_with(
      ending(7, "canceled", 1) + `{"id":8,"result":{"was_running":true}}` + "\n"
    )
    expect send("a", "") == ""
    expect send("a", cancel) == `{"id":8,"result":{"was_running":false}}` + "\n"
  })
}

test "clients that search at once with one id can't disturb each other" with scenarios {
  with_server(() => {
    search = request(7, "search", search_params(define("a", two_spans), 12_000))
    alone = send("a", search)
    scripts = [search, search + request(8, "cancel", `{"search":7}`), search]
    replies = simulate(only: [], () => tasks.map_index(3, i => send("client-{i}", scripts[i])))
    expect replies[0] == alone and replies[2] == alone
    expect replies[1].count(`"outcome"`) == 1
  })
}

test "reusing a running search's id closes the connection" with scenarios {
  with_server(() => {
    search = request(7, "search", search_params(define("a", two_spans), 12_000))
    reply = write_bytes("a", search + search, 1s)
    expect reply.bytes().contains("id 7 belongs to a running search") and reply.is_closed()
  })
}

test "a line that isn't a request closes the connection" with scenarios {
  with_server(() => {
    reply = write_bytes("a", "hello\n" + request(1, "define", two_spans), 1s)
    expect reply.bytes().starts_with(`{"id":null,"error":{"code":"invalid",`)
    expect reply.bytes().count(byte => byte == '\n') == 1
    expect reply.is_closed()
  })
}

test "a silent client has ten minutes between lines, and one minute within a line" with scenarios {
  with_server(() => {
    _ = send("idle", request(7, "search", search_params(define("idle", two_spans), 12_000)))
    _ = send("partway", `{"id":`)
    wait(50s)
    expect not is_closed("partway")
    wait(15s)
    expect is_closed("partway")
    wait(520s)
    expect not is_closed("idle")
    wait(20s)
    expect is_closed("idle")
  })
}

test "a shutdown doesn't wait for an idle client" with scenarios {
  with_server(() => {
    _ = call("a", "define", two_spans)
    since = checkpoint()
    send_sigterm()
    expect since.exit_codes() == [0]
    expect checkpoint().at - since.at < 1000
    expect error_of(json.parse(send("a", ""))) == "shutting_down: the server is shutting down"
  })
}

// These tests run the real main on a simulated network and clock.
import json
import tasks
import server/scenarios { checkpoint, send_sigterm, write_bytes }

// Two spans of 4 m, in a bar that weighs 2,418.5 N for each meter.
const two_spans = `{"segments":[{"length_mm":8000,"diameter_mm":200}],"bearings":[`
  + `{"name":"aft","at_mm":0},{"name":"middle","at_mm":4000},{"name":"forward","at_mm":8000}]}`

fn with_server(scenario: fn()) {
  scenarios.run(main, settings: ["--listen", "127.0.0.1:8090"], scenario)
}

fn request(id: Int, call: Str, params: Str) -> Text {
  "\{\"id\":{id},\"call\":\"{call}\",\"params\":{params}}\n"
}

// Sends text on the named connection, which stays open, and returns what arrives within a second.
fn send(connection: Str, text: Str) -> Text {
  write_bytes(connection, text, 1s).bytes().utf8_lossy()
}

fn call(connection: Str, name: Str, params: Str) -> json.Doc {
  json.parse(send(connection, request(1, name, params)))
}

fn error_of(reply: json.Doc) -> Text {
  "{reply.at("error").at("code").text()}: {reply.at("error").at("message").text()}"
}

test "a shaft's id depends on what it is, and not on how it's written" with scenarios {
  with_server(() => {
    first = call("a", "define", two_spans)
    expect first.at("result").at("weight_n").int() == 19_348
    middle = first.at("result").at("influence_n_per_um").item(1).item(1).float()
    expect (middle - 1.5168).abs() < 1e-4
    id = first.at("result").at("shaft").text()

    same = call("b", "define", two_spans.replace(":200", `: 200.0, "bore_mm": 0`))
    expect same.at("result").at("shaft").text() == id

    other = call("b", "define", two_spans.replace(":200", ":201"))
    expect other.at("result").at("shaft").text() != id
  })
}

test "of the clients that define a shaft at once, only one finds it new" with scenarios {
  with_server(() => {
    replies = simulate(only: [], () => {
      tasks.map_index(3, i => send("client-{i}", request(1, "define", two_spans)))
    })

    expect replies.count(reply => reply.contains(`"is_new":true`)) == 1
    expect replies.count(reply => reply.contains(`"is_new":false`)) == 2
  })
}

fn define(connection: Str, shaft: Str) -> Text {
  call(connection, "define", shaft).at("result").at("shaft").text()
}

fn solve_params(shaft_id: Str, middle_um: Int) -> Text {
  conditions = `[{"name":"cold","hull_um":[0,0,0]},{"name":"loaded","hull_um":[0,2000,0]}]`
  "\{\"shaft\":\"{shaft_id}\",\"conditions\":{conditions},\"shims_um\":[0,{middle_um},0]}"
}

fn loads_in(report: json.Node) -> List<Int> {
  report.at("bearings").items().map(bearing => bearing.at("load_n").int())
}

test "solve reports each condition, and flags a bearing that would pull down" with scenarios {
  with_server(() => {
    reply = call("b", "solve", solve_params(define("a", two_spans), 3000))
    [cold, loaded] = reply.at("result").at("conditions").items().list() else panic("not two")
    expect cold.at("condition").text() == "cold"
    expect cold.at("total_weight_n").int() == 19_348 and cold.at("tolerance_n").int() == 3
    expect loads_in(cold) == [1353, 16_643, 1353]
    expect loads_in(loaded) == [-164, 19_676, -164]
    expect loaded.at("bearings").items().map(each => each.at("pulls_down").bool())
      == [true, false, true]
  })
}

test "solve gives the sag along the whole shaft, or where it's asked for" with scenarios {
  with_server(() => {
    params = solve_params(define("a", two_spans), 100)
    whole = call("a", "solve", params).at("result").at("conditions").item(1).at("sag").json()
    expect whole.starts_with(`[{"at_mm":0,"sag_um":0},{"at_mm":500,`)
    expect whole.contains(`{"at_mm":4000,"sag_um":-2100}`)

    asked = call("a", "solve", params.replace(`"shims_um"`, `"sag_at_mm":[4000],"shims_um"`))
    expect asked.at("result").at("conditions").item(0).at("sag").json()
      == `[{"at_mm":4000,"sag_um":-100}]`

    past = call("a", "solve", params.replace(`"shims_um"`, `"sag_at_mm":[8001],"shims_um"`))
    expect error_of(past) == "invalid: sag_at_mm[0] is past the end of the shaft"
  })
}

test "clients that solve one shaft at once get what each would get alone" with scenarios {
  with_server(() => {
    id = define("a", two_spans)
    requests = List.filled_by(3, i => request(i, "solve", solve_params(id, 500 * i)))
    alone = requests.map(each => send("a", each))
    together = simulate(only: [], () => tasks.map_index(3, i => send("client-{i}", requests[i])))
    expect together == alone
  })
}

test "solve needs a known shaft, and a height for each bearing" with scenarios {
  with_server(() => {
    expect error_of(call("a", "solve", solve_params("f00d", 0))).starts_with("unknown_shaft: ")
    too_many = solve_params(define("a", two_spans), 7).replace(",7,", ",7,7,")
    expect error_of(call("a", "solve", too_many))
      == "invalid: shims_um needs one item for each of the 3 bearings"
  })
}

test "a bad call is refused, and the connection carries on" with scenarios {
  with_server(() => {
    expect error_of(call("a", "polish", "\{}")) == "invalid: there's no such call"
    expect error_of(call("a", "define", two_spans.replace(":4000", ":9000")))
      == "invalid: bearings[1] is past the end of the shaft"

    for bad in [`:0`, `:1e999`, `:"NaN"`] {
      reply = call("a", "define", two_spans.replace(":200", bad))
      expect error_of(reply).starts_with(`invalid: "segments[0].diameter_mm"`)
    }

    misspelled = call("a", "define", two_spans.replace(":200", `:200,"bore":5`))
    expect error_of(misspelled).contains("Did you mean bore_mm?")
    expect call("a", "define", two_spans).at("result").at("is_new").bool()
  })
}

test "a line that isn't a request closes the connection" with scenarios {
  with_server(() => {
    reply = write_bytes("a", "hello\n" + request(1, "define", two_spans), 1s)
    expect reply.bytes().starts_with(`{"id":null,"error":{"code":"invalid",`)
    expect reply.bytes().count(byte => byte == '\n') == 1
    expect reply.is_closed()
  })
}

test "a shutdown doesn't wait for an idle client" with scenarios {
  with_server(() => {
    _ = call("a", "define", two_spans)
    since = checkpoint()
    send_sigterm()
    expect since.exit_codes() == [0]
    expect checkpoint().at - since.at < 1000
    expect error_of(json.parse(send("a", ""))) == "shutting_down: the server is shutting down"
  })
}

// These tests run the real main on a simulated network and clock.
import json
import tasks
import server/scenarios { checkpoint, send_sigterm, wait, write_bytes }

// Two spans of 4 m, in a bar that weighs 2,418.5 N for each meter.
const two_spans = `{"segments":[{"length_mm":8000,"diameter_mm":200}],"bearings":[`
  + `{"name":"aft","at_mm":0},{"name":"middle","at_mm":4000},{"name":"forward","at_mm":8000}]}`

pub fn with_server(scenario: fn()) {
  scenarios.run(main, settings: ["--listen", "127.0.0.1:8090"], scenario)
}

fn request(id: Int, call: Str, params: Str) -> Text {
  "\{\"id\":{id},\"call\":\"{call}\",\"params\":{params}}\n"
}

// Sends text on the named connection, which stays open, and returns what arrives within a second.
fn send(connection: Str, text: Str) -> Text {
  write_bytes(connection, text, 1s).bytes().utf8_lossy()
}

fn call(connection: Str, name: Str, params: Str) -> json.Doc {
  json.parse(send(connection, request(1, name, params)))
}

fn is_closed(connection: Str) -> Bool { write_bytes(connection, "", 1s).is_closed() }

fn error_of(reply: json.Doc) -> Text {
  "{reply.at("error").at("code").text()}: {reply.at("error").at("message").text()}"
}

fn define(connection: Str, shaft: Str) -> Text {
  call(connection, "define", shaft).at("result").at("shaft").text()
}

fn solve_params(shaft_id: Str, middle_um: Int) -> Text {
  conditions = `[{"name":"cold","hull_um":[0,0,0]},{"name":"loaded","hull_um":[0,2000,0]}]`
  "\{\"shaft\":\"{shaft_id}\",\"conditions\":{conditions},\"shims_um\":[0,{middle_um},0]}"
}

// With no shims, the middle bearing has 12,092 N when cold and 15,126 N when loaded.
fn search_params(shaft_id: Str, middle_min_n: Int) -> Text {
  end = `{"max_load_n":9000}`
  middle = "\{\"min_load_n\":{middle_min_n},\"max_load_n\":16500,\"max_shims_um\":2000}"
  json.object()
    .put("shaft", shaft_id)
    .raw("conditions", `[{"name":"cold","hull_um":[0,0,0]},{"name":"loaded","hull_um":[0,2000,0]}]`)
    .raw("limits", "[{end},{middle},{end}]")
    .raw("shims", `[{"thickness_um":100,"count":2},{"thickness_um":250,"count":4}]`)
    .finish()
}

fn ending(id: Int, outcome: Str, choices: Int) -> Text {
  "\{\"id\":{id},\"result\":\{\"outcome\":\"{outcome}\",\"choices\":{choices}}}\n"
}

// This is so stiff that the loaded hull puts over 10^12 N on its middle bearing.
fn drum() -> Text { two_spans.replace(":200", `:10000,"modulus_gpa":10000`) }

test "a search that's refused partway gets an error, and the others carry on" with scenarios {
  with_server(() => {
    refused =
      request(6, "search", search_params(define("a", drum()), 0).replace("2000,0", "9999,0"))
    search = request(7, "search", search_params(define("a", two_spans), 12_000))
    alone = send("a", search)
    error = `{"id":6,"error":{"code":"imprecise","message":"a load is over 1000000000000 N"}}`
    expect send("a", refused + search) == "{error}\n{alone}"
    expect send("a", request(8, "cancel", `{"search":6}`)).contains(`"was_running":false`)
  })
}

type Earlier = Int where 1 <= it <= 3
type Action = solve | search | hopeless | refused | bad_limits | bad_call | cancel(Earlier)
type Script = List<Action> where it.size <= 8

// Each request's id is its place in the script.
fn Action.request(self, id: Int, shaft_id: Str, drum_id: Str) -> Text {
  match self {
    :solve => request(id, "solve", solve_params(shaft_id, 100 * id))
    :search => request(id, "search", search_params(shaft_id, 12_000 - 100 * id))
    :hopeless => request(id, "search", search_params(shaft_id, 13_500))
    :refused => request(id, "search", search_params(drum_id, 0).replace("2000,0", "9999,0"))
    :bad_limits => request(id, "search", search_params(shaft_id, 17_000))
    :bad_call => request(id, "polish", "\{}")
    :cancel(earlier) => request(id, "cancel", "\{\"search\":{id - earlier}}")
  }
}

fn lines_about(id: Int, reply: Str) -> List<Text> {
  reply.lines().filter(line => line.starts_with("\{\"id\":{id},")).map(line => "{line}\n")
}

test "each request gets one ending, and what it would get alone unless its client cancels it" (
  scripts: [Script; 2],
) with scenarios {
  set_time_limit(120s)
  with_server(() => {
    (shaft_id, drum_id) = (define("a", two_spans), define("a", drum()))
    requests = scripts.map(script => {
      List.filled_by(script.size, id => script[id].request(id, shaft_id, drum_id))
    })

    replies = tasks.map_index(2, client => send("client-{client}", requests[client].join("")))
    for client, script in scripts {
      heard = List.filled_by(script.size, id => lines_about(id, replies[client]))
      expect heard.sum(lines => lines.size) == replies[client].count("\n")
      for id, lines in heard {
        expect lines.find_where(line => not line.contains(`"choice":`)) == lines.size - 1
        if script[id] is :cancel(_) { continue }

        alone = lines_about(id, send("a", requests[client][id]))
        stops = List.filled_by(script.size, by => by).count(by => {
          script[by] is :cancel(earlier) and by - earlier == id and heard[by][0].contains("true")
        })

        choices = lines.size - 1
        expect stops <= 1
        expect lines
          == if stops == 0 { alone } else { alone[..choices] + [ending(id, "canceled", choices)] }
      }
    }
  })
}

test "a canceled search sends nothing after its last line" with scenarios {
  with_server(() => {
    search = request(7, "search", search_params(define("a", two_spans), 12_000))
    cancel = request(8, "cancel", `{"search":7}`)
    reply = send("a", search + cancel)
    expect reply.ends_with(
      ending(7, "canceled", 1) + `{"id":8,"result":{"was_running":true}}` + "\n"
    )
    expect send("a", "") == ""
    expect send("a", cancel) == `{"id":8,"result":{"was_running":false}}` + "\n"
  })
}

test "clients that search at once with one id can't disturb each other" with scenarios {
  with_server(() => {
    search = request(7, "search", search_params(define("a", two_spans), 12_000))
    alone = send("a", search)
    scripts = [search, search + request(8, "cancel", `{"search":7}`), search]
    replies = simulate(only: [], () => tasks.map_index(3, i => send("client-{i}", scripts[i])))
    expect replies[0] == alone and replies[2] == alone
    expect replies[1].count(`"outcome"`) == 1
  })
}

test "reusing a running search's id closes the connection" with scenarios {
  with_server(() => {
    search = request(7, "search", search_params(define("a", two_spans), 12_000))
    reply = write_bytes("a", search + search, 1s)
    expect reply.bytes().contains("id 7 belongs to a running search") and reply.is_closed()
  })
}

const engine =
  `{"name":"engine","bearings":["m1","m2","m3"],` + `"feet_mm":[9000,12000],"flange_mm":8000}`

// A shaft whose last three bearings suit `engine`.
fn shaft_with(bodies: Str) -> Text {
  `{"segments":[{"length_mm":8000,"diameter_mm":300},{"length_mm":3000,"diameter_mm":200}],`
    + `"bearings":[{"name":"stern","at_mm":600},{"name":"line","at_mm":5000},`
    + `{"name":"m1","at_mm":8600,"stiffness_n_per_um":1000},`
    + `{"name":"m2","at_mm":9700,"stiffness_n_per_um":1000},`
    + `{"name":"m3","at_mm":10800,"stiffness_n_per_um":1000}],`
    + `"weights":[{"at_mm":0,"down_n":30000},{"at_mm":8000,"down_n":9000},`
    + `{"at_mm":9150,"down_n":20000},{"at_mm":10250,"down_n":20000}],`
    + "\"bodies\":[{bodies}]}"
}

// The parameters of a call about that shaft when cold and warm, with `rest` as its other fields.
fn engine_params(shaft_id: Str, rest: Str) -> Text {
  conditions = `[{"name":"cold","hull_um":[0,0,0,0,0]},`
    + `{"name":"warm","hull_um":[0,0,150,150,150],"loads":[{"at_mm":0,"moment_nm":-4000}]}]`
  "\{\"shaft\":\"{shaft_id}\",\"conditions\":{conditions},{rest}}"
}

// The stock is a list of thicknesses and counts.
fn engine_goal(line_um: Int, stock: [(Int, Int)], engine_limits: Str) -> Text {
  main = `{"min_load_n":5000,"max_load_n":28000}`
  line = "\{\"min_load_n\":5000,\"max_load_n\":40000,\"max_shims_um\":{line_um}}"
  shims = stock.map(((um, count)) => "\{\"thickness_um\":{um},\"count\":{count}}").join(",")
  `"limits":[{"min_load_n":20000,"max_load_n":80000},`
    + "{line},{main},{main},{main}],"
    + "\"shims\":[{shims}],\"body_limits\":[\{\"max_shims_um\":1000{engine_limits}}]"
}

fn search_engine(goal: Str) -> Text {
  send("a", request(7, "search", engine_params(define("a", shaft_with(engine)), goal)))
}

// Returns the last choice of a search that ended `best`.
fn best_of(reply: Str) -> Text {
  lines = reply.lines()
  expect reply.ends_with(ending(7, "best", lines.size - 1))
  lines[lines.size - 2]
}

const hundred_of_each: List<(Int, Int)> = [(300, 100), (500, 100)]

// Line and the engine may both be raised by `most_um`.
fn pick_goal(most_um: Int, stock: [(Int, Int)] = hundred_of_each) -> Text {
  engine_goal(most_um, stock, "").replace(`:1000}]`, ":{most_um}}]")
}

test "a choice's pick list adds up the plates under its bearings and feet" with scenarios {
  with_server(() => {
    expect best_of(search_engine(pick_goal(900))).contains(
      `"margin_n":2593,"shims_um":[0,800,0,0,0],"shim_counts":[[0,0],[1,1],[0,0],[0,0],[0,0]],`
        + `"feet_um":[[500,300]],"foot_shim_counts":[[[0,1],[1,0]]],"pick_list":[2,2],`
    )
  })
}

// Gives `stacks` to the first item that has this text.
fn stacked(goal: Str, item: Str, stacks: Str) -> Text {
  (before, after) = goal.cut_text(item)
  "{before}\"stacks\":{stacks},{item}{after else panic("no such item")}"
}

const stern_item = `"min_load_n":20000`
const line_item = `"max_load_n":40000`
const m1_item = `"max_load_n":28000`

fn with_stacks(goal: Str, line: Str, each_foot: Str) -> Text {
  stacked(goal, line_item, line)
    .replace(`"body_limits":[{`, `"body_limits":[{"stacks":` + "{each_foot},")
}

test "a pick list counts every stack, and the rest of a choice is about one" with scenarios {
  with_server(() => {
    single = search_engine(pick_goal(900))
    expect search_engine(with_stacks(pick_goal(900), "1", "1")) == single

    goal = with_stacks(pick_goal(900), "4", "2")
    reply = search_engine(goal)
    expect best_of(reply) == best_of(single).replace(`"pick_list":[2,2]`, `"pick_list":[6,6]`)
    expect search_engine(stacked(stacked(goal, stern_item, "8"), m1_item, "8")) == reply
  })
}

test "a pick list is in the order of the shims, with 0 for a kind that isn't used" with scenarios {
  with_server(() => {
    best = best_of(search_engine(with_stacks(pick_goal(1000), "4", "2")))
    expect best.contains(`"margin_n":2906,"shims_um":[0,1000,0,0,0],`)
    expect best.contains(`"feet_um":[[500,0]],`) and best.contains(`"pick_list":[0,10],`)

    reversed = with_stacks(pick_goal(1000, hundred_of_each.reversed()), "4", "2")
    expect best_of(search_engine(reversed)).contains(`"pick_list":[10,0],`)
  })
}

test "the stacks of a bearing that can't be raised take nothing" with scenarios {
  with_server(() => {
    goal = pick_goal(900).replace(`40000,"max_shims_um":900`, `40000,"max_shims_um":0`)
    best = best_of(search_engine(with_stacks(goal, "8", "3")))
    expect best.contains(`"margin_n":1604,`) and best.contains(`"feet_um":[[0,300]],`)
    expect best.contains(`"pick_list":[3,0],`)
  })
}

test "stacks are a whole number from 1 to 8" with scenarios {
  with_server(() => {
    for bad in ["0", "9", "-1", "1.5", `"2"`, "null"] {
      expect error_of(json.parse(search_engine(with_stacks(pick_goal(900), bad, "1"))))
        .starts_with(`invalid: "limits[1].stacks"`)
      expect error_of(json.parse(search_engine(with_stacks(pick_goal(900), "1", bad))))
        .starts_with(`invalid: "body_limits[0].stacks"`)
    }
  })
}

// The aft bearing has two stacks, and the forward one has eight.
fn search_ends(shims: Str) -> Text {
  limits = `[{"max_load_n":20000,"max_shims_um":800,"stacks":2},{"max_load_n":20000},`
    + `{"max_load_n":20000,"max_shims_um":500,"stacks":8}]`
  params = json.object()
    .put("shaft", define("a", two_spans))
    .raw("conditions", `[{"name":"cold","hull_um":[0,0,0]}]`)
    .raw("limits", limits)
    .raw("shims", shims)
  send("a", request(7, "search", params.finish()))
}

test "each choice has its own pick list, which is empty if there are no shims" with scenarios {
  with_server(() => {
    reply = search_ends(`[{"thickness_um":300,"count":100},{"thickness_um":500,"count":100}]`)
    first = reply.lines()[0]
    expect first.contains(`"margin_n":3628,"shims_um":[0,0,0],`)
    expect first.contains(`"pick_list":[0,0],`)
    expect best_of(reply).contains(`"margin_n":4121,"shims_um":[800,0,500],`)
    expect best_of(reply).contains(`"pick_list":[2,10],`)

    bare = search_ends("[]")
    expect bare.ends_with(ending(7, "best", 1))
    expect bare.contains(`"margin_n":3628,`) and bare.contains(`"pick_list":[],`)
  })
}

test "a pick list may take the whole stock, but no more" with scenarios {
  with_server(() => {
    all = search_ends(`[{"thickness_um":300,"count":2},{"thickness_um":500,"count":10}]`)
    expect best_of(all).contains(`"shims_um":[800,0,500],`)
    expect best_of(all).contains(`"pick_list":[2,10],`)

    short = search_ends(`[{"thickness_um":300,"count":3},{"thickness_um":500,"count":7}]`)
    expect best_of(short).contains(`"shims_um":[800,0,0],`)
    expect best_of(short).contains(`"pick_list":[2,2],`)

    // The engine can only meet its limits with 300 µm under its forward foot.
    enough = with_stacks(engine_goal(0, [(300, 3)], ""), "1", "3")
    expect best_of(search_engine(enough)).contains(`"pick_list":[3],`)
    expect search_engine(enough.replace(`"count":3`, `"count":2`)) == ending(7, "impossible", 0)
  })
}

// Aft only meets its limits with one 500 µm plate in each of its stacks.
fn search_pedestal(counts: [Int], aft_stacks: Int, middle_stacks: Int = 1) -> Text {
  aft = `{"min_load_n":3700,"max_load_n":20000,"max_shims_um":800,"stacks":` + "{aft_stacks}}"
  middle = `{"max_load_n":20000,"stacks":` + "{middle_stacks}}"
  shims = counts.map(count => "\{\"thickness_um\":500,\"count\":{count}}").join(",")
  params = json.object()
    .put("shaft", define("a", two_spans))
    .raw("conditions", `[{"name":"cold","hull_um":[0,0,0]}]`)
    .raw("limits", "[{aft},{middle},\{\"max_load_n\":20000}]")
    .raw("shims", "[{shims}]")
  send("a", request(7, "search", params.finish()))
}

const listed_twice =
  "invalid: shims repeats the thickness 500 µm, so list it once, with all of its plates"

test "a thickness may only be listed once, if stacks stand side by side" with scenarios {
  with_server(() => {
    best = best_of(search_pedestal([4], 4))
    expect best.contains(`"margin_n":117,"shims_um":[500,0,0],`)
    expect best.contains(`"pick_list":[4],`)
    expect error_of(json.parse(search_pedestal([2, 2], 4))) == listed_twice
    expect error_of(json.parse(search_pedestal([4, 0], 4))) == listed_twice

    feet = with_stacks(engine_goal(0, [(500, 9), (300, 9), (500, 9)], ""), "1", "2")
    expect error_of(json.parse(search_engine(feet))) == listed_twice
  })
}

test "a thickness may be repeated, if only single stacks can be raised" with scenarios {
  with_server(() => {
    expect best_of(search_pedestal([2, 2], 1)).contains(`"margin_n":117,`)
    expect best_of(search_pedestal([2, 2], 1, middle_stacks: 4)).contains(`"margin_n":117,`)

    fixed_feet = engine_goal(1000, [(300, 1), (300, 1)], `,"stacks":2`).replace(":1000,", ":0,")
    expect best_of(search_engine(fixed_feet)).contains(`"feet_um":[[0,0]],`)
  })
}

test "a line that isn't a request closes the connection" with scenarios {
  with_server(() => {
    reply = write_bytes("a", "hello\n" + request(1, "define", two_spans), 1s)
    expect reply.bytes().starts_with(`{"id":null,"error":{"code":"invalid",`)
    expect reply.bytes().count(byte => byte == '\n') == 1
    expect reply.is_closed()
  })
}

test "a silent client has ten minutes between lines, and one minute within a line" with scenarios {
  with_server(() => {
    _ = send("idle", request(7, "search", search_params(define("idle", two_spans), 12_000)))
    _ = send("partway", `{"id":`)
    wait(50s)
    expect not is_closed("partway")
    wait(15s)
    expect is_closed("partway")
    wait(520s)
    expect not is_closed("idle")
    wait(20s)
    expect is_closed("idle")
  })
}

test "a shutdown doesn't wait for an idle client" with scenarios {
  with_server(() => {
    _ = call("a", "define", two_spans)
    since = checkpoint()
    send_sigterm()
    expect since.exit_codes() == [0]
    expect checkpoint().at - since.at < 1000
    expect error_of(json.parse(send("a", ""))) == "shutting_down: the server is shutting down"
  })
}

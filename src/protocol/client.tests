// How the tests in this folder, and those in src/main.tests, talk to the server.
import json { Json }
import server/scenarios { write_bytes }
import ./requests { Solve }

pub fn request<T: Json>(id: Int, call: Str, params: T) -> Text {
  json.object().put("id", id).put("call", call).put("params", params).finish() + "\n"
}

// Sends text on the named connection, which stays open, and returns what arrives within a second.
pub fn send(connection: Str, text: Str) -> Text {
  write_bytes(connection, text, 1s).bytes().utf8_lossy()
}

// This is for a call that gets just one line in reply.
pub fn call<T: Json>(name: Str, params: T, connection: Str = "a") -> json.Doc {
  json.parse(send(connection, request(1, name, params)))
}

pub fn error_of(reply: json.Doc) -> Text {
  "{reply.at("error").at("code").text()}: {reply.at("error").at("message").text()}"
}

// Returns the shaft's id.
pub fn define<T: Json>(shaft: T, connection: Str = "a") -> Text {
  call("define", shaft, connection).at("result").at("shaft").text()
}

// Returns the solution for each condition.
pub fn solve(params: Solve, connection: Str = "a") -> List<json.Tree> {
  call("solve", params, connection).at("result").at("conditions").items().map(each => each.tree())
}

pub fn loads_in(report: json.Tree) -> List<Int> {
  report.at("bearings").items().map(bearing => bearing.at("load_n").int())
}

// Runs a search with the id 7, and returns all of its lines.
pub fn search<T: Json>(params: T) -> Text { send("a", request(7, "search", params)) }

// The line that ends a search.
pub fn ending(outcome: Str, choices: Int, id: Int = 7) -> Text {
  "\{\"id\":{id},\"result\":\{\"outcome\":\"{outcome}\",\"choices\":{choices}}}\n"
}

// Returns the last choice of a search that ended `best`.
pub fn best_of(reply: Str) -> Text {
  lines = reply.lines()
  expect reply.ends_with(ending("best", lines.size - 1))
  lines[lines.size - 2]
}

// Returns a choice's report for each condition.
pub fn reports_in(choice_line: Str) -> List<json.Tree> {
  json.parse(choice_line).at("choice").at("conditions").items().map(each => each.tree())
}

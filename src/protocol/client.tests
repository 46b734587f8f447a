// How the tests in this folder, and those in src/main.tests, talk to the server.
import json { Json }
import server/scenarios { write_bytes }

pub fn request<T: Json>(id: Int, call: Str, params: T) -> Text {
  json.object().put("id", id).put("call", call).put("params", params).finish() + "\n"
}

// Sends text on the named connection, which stays open, and returns what arrives within a second.
pub fn send(connection: Str, text: Str) -> Text {
  write_bytes(connection, text, 1s).bytes().utf8_lossy()
}

// This is for a call that gets just one line in reply.
pub fn call<T: Json>(name: Str, params: T, connection: Str = "a") -> json.Doc {
  json.parse(send(connection, request(1, name, params)))
}

pub fn error_of(reply: json.Doc) -> Text {
  "{reply.at("error").at("code").text()}: {reply.at("error").at("message").text()}"
}

// Returns the shaft's id.
pub fn define<T: Json>(shaft: T, connection: Str = "a") -> Text {
  call("define", shaft, connection).at("result").at("shaft").text()
}

pub fn loads_in(report: json.Tree) -> List<Int> {
  report.at("bearings").items().map(bearing => bearing.at("load_n").int())
}

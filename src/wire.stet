// The envelope of each message, which is one line of JSON.
import json { Json, RawJson }
import ./choice { Choice }
import ./refusal { Refusal, invalid }

// The client picks `id`, and every message about that call carries it.
pub data Request is Json { id: Int, call: Text, params: RawJson }

pub fn parse_request(line: [u8]) -> Request { parse<Request>(line) }

pub fn Request.read<T: Json + Owned>(self) -> T { parse<T>(@params.text()) }

// This is strict, since a misspelled field could otherwise drop a weight or a limit unnoticed.
fn parse<T: Json + Owned>(source: [u8]) -> T {
  json.decode_strict<T>(source, accepts_non_finite: false) catch e { fail invalid("{e}") }
}

pub fn result_line<T: Json>(id: Int, value: T) -> Text { line(id, "result", value) }

pub fn choice_line(id: Int, choice: Choice) -> Text { line(id, "choice", choice) }

// With no id, the error is about the whole connection, which then closes.
pub fn error_line(id: Int?, refusal: Refusal) -> Text { line(id, "error", refusal) }

fn line<T: Json>(id: Int?, kind: Str, value: T) -> Text {
  json.object().put("id", id).put(kind, value).finish() + "\n"
}

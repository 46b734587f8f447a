// These tests run the real main on a simulated network and clock. They cover how long a connection
// lasts, and those in src/protocol cover the calls.
import json
import server/scenarios { checkpoint, send_sigterm, wait, write_bytes }
import ./protocol/client { define, ending, error_of, request, send }
import ./protocol/requests { Search, middle_search, plain_search, plain_shaft }

pub fn with_server(scenario: fn()) {
  scenarios.run(main, settings: ["--listen", "127.0.0.1:8090"], scenario)
}

fn is_closed(connection: Str) -> Bool { write_bytes(connection, "", 1s).is_closed() }

test "a line that isn't a request closes the connection" with scenarios {
  with_server(() => {
    reply = write_bytes("a", "hello\n" + request(1, "define", plain_shaft), 1s)
    expect reply.bytes().starts_with(`{"id":null,"error":{"code":"invalid",`)
    expect reply.bytes().count(byte => byte == '\n') == 1
    expect reply.is_closed()
  })
}

test "reusing a running search's id closes the connection" with scenarios {
  with_server(() => {
    search = request(7, "search", middle_search(define(plain_shaft), 12_000))
    reply = write_bytes("a", search + search, 1s)
    expect reply.bytes().contains("id 7 belongs to a running search") and reply.is_closed()
  })
}

test "an ended search's id is free again, and an empty line closes the connection" with scenarios {
  with_server(() => {
    stock = List.filled_by(12, kind => (kind + 1, 1000))
    params = Search { ..plain_search(define(plain_shaft), stock), time_limit_s: 3600 }
    reply = send("a", request(-5, "search", params))
    [choice, result] = reply.lines() else panic("not two lines")
    expect choice.starts_with(`{"id":-5,"choice":`) and "{result}\n" == ending("best", 1, id: -5)

    expect send("a", `{"id":-5,"call":"cancel","params":{"search":-5}}` + "\r\n")
      == `{"id":-5,"result":{"was_running":false}}` + "\n"

    last = write_bytes("a", "\n", 1s)
    expect last.bytes().starts_with(`{"id":null,"error":{"code":"invalid",`) and last.is_closed()
  })
}

test "a silent client has ten minutes between lines, and one minute within a line" with scenarios {
  with_server(() => {
    _ = send("idle", request(7, "search", middle_search(define(plain_shaft, "idle"), 12_000)))
    _ = send("partway", `{"id":`)
    wait(50s)
    expect not is_closed("partway")
    wait(15s)
    expect is_closed("partway")
    wait(520s)
    expect not is_closed("idle")
    wait(20s)
    expect is_closed("idle")
  })
}

test "a shutdown doesn't wait for an idle client" with scenarios {
  with_server(() => {
    _ = define(plain_shaft)
    since = checkpoint()
    send_sigterm()
    expect since.exit_codes() == [0]
    expect checkpoint().at - since.at < 1000
    expect error_of(json.parse(send("a", ""))) == "shutting_down: the server is shutting down"
  })
}

// Handles one connection: it answers each request, and runs its searches between them.
import net
import tasks
import server/listener
import ./calls
import ./refusal { Refusal, invalid }
import ./searches { Searches }
import ./shaft { Shaft }
import ./wire { Request }

const max_line_size = 1 << 20
const never_woken = tasks.Notify.new()

pub const options: listener.Options = listener.Options {
  idle_timeout: 10m,
  read_timeout: 60s,
  shutdown_timeout: 4s,
  files_per_connection: 0,
  memory_per_connection: 2 * max_line_size,
  limits: tasks.Limits { cpu: :per_slice(10s), memory: 128 << 20 },
}

// This one task does all the writing, so no choice can follow the line that ends its search. While
// the client isn't reading, its searches wait too.
pub fn handle_connection(edit connection: listener.Connection) {
  // Whatever a search's turn has to say is sent, unless the connection ends first.
  claim after Searches.advance(_) returned turn { listener.Connection.send(_, turn.lines()) called }

  var searches = Searches(), next_turn_at = Clock.monotonic()
  loop {
    connection.mark_idle()  // A shutdown doesn't wait for a connection that is between messages.
    next = next_line(edit connection, searches) catch :closed {
      return finish(edit connection, searches)
    }

    if next is some(line) {
      // A bad line closes the connection, since the client may be speaking some other protocol.
      request = read_request(line, searches) catch refusal {
        return connection.send(wire.error_line(none, refusal))
      }

      connection.send(reply(request, edit searches))
      if Clock.monotonic() < next_turn_at { continue }
    }

    if not searches.is_empty() {
      connection.flush()
      began = Clock.monotonic()
      turn = searches.advance()

      // Requests that are waiting get as long as the turn took, so neither holds up the other.
      ended = Clock.monotonic()
      next_turn_at = ended + (ended - began)
      connection.send(turn.lines())
    }
  }
}

// The client has nothing more to send, but may still be reading, so every request gets its ending.
fn finish(edit connection: listener.Connection, take searches: Searches) {
  // The last request may lack its newline. Anything else that's left was cut off, and is ignored.
  last: Request? = read_request(connection.buffered(), searches) catch _ { none }
  if last is some(request) { connection.send(reply(request, edit searches)) }
  for turn in searches.cancel_all() { connection.send(turn.lines()) }
}

// Waits for a line, unless there's a search to get on with.
fn next_line(edit connection: listener.Connection, searches: Searches) -> List<u8>? {
  if searches.is_empty() {
    connection.idle_timeout = options.idle_timeout
    return connection.read_line(max_line_size)
  }

  connection.idle_timeout = forever
  connection.read_line_or(max_line_size, never_woken, () => true)
}

fn read_request(line: [u8], searches: Searches) -> Request {
  request = wire.parse_request(line)

  // Any reply with this id would look like the end of that search.
  if searches.has(request.id) { fail invalid("id {request.id} belongs to a running search") }
  request
}

fn reply(request: Request, edit searches: Searches) -> Text {
  proved require not searches.has(request.id)

  answer(request, edit searches) catch Refusal(refusal) { wire.error_line(request.id, refusal) }
}

// Returns the lines that can be sent at once.
fn answer(request: Request, edit searches: Searches) -> Text {
  proved require not searches.has(request.id)

  // A search has the goal and the time limit in this request.
  claim before Searches.start(_, id, goal, time_limit) {
    id == request.id and any calls.SearchParams.goal(params) returned asked {
      identical(goal, asked)
        and request.read<calls.SearchParams>() returns read
        and identical(params, read)
        and time_limit == Duration.from_seconds(read.time_limit_s)
    }
  }

  // A request either starts a search, which will end it later, or gets its ending now.
  claim if fails { not searches.has(request.id) }
  claim if succeeds { searches.has(request.id) == (result == "") }

  match request.call {
    "define" => wire.result_line(request.id, calls.define(request.read<Shaft>()))
    "solve" => wire.result_line(request.id, calls.solve(request.read<calls.SolveParams>()))
    "search" => {
      params = request.read<calls.SearchParams>()
      searches.start(request.id, params.goal(), Duration.from_seconds(params.time_limit_s))
      ""
    }
    "cancel" => {
      last_turn = searches.cancel(request.read<calls.CancelParams>().search)
      result = calls.CancelResult { was_running: last_turn is not none }
      (last_turn?.lines() else "") + wire.result_line(request.id, result)
    }
    else => fail invalid("there's no such call")
  }
}

// The listener calls this whenever a connection ends, unless handle_connection returned normally.
pub fn send_goodbye(socket: net.Conn, reason: listener.EndReason) {
  refusal = match reason {
    :full => Refusal { code: :busy, message: "the server is full" }
    :draining => Refusal { code: :shutting_down, message: "the server is shutting down" }
    :too_long => Refusal { code: :too_long, message: "a line may have {max_line_size} bytes" }
    :idle | :stopped(_) | :closed | :aborted => return
  }

  _ = Net.write(socket, wire.error_line(none, refusal))
}

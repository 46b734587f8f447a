// Handles one connection: it reads each request, and sends the reply.
import net
import tasks
import server/listener
import ./calls
import ./refusal { Refusal, invalid }
import ./shaft { Shaft }
import ./wire { Request }

const max_line_size = 1 << 20

pub const options: listener.Options = listener.Options {
  idle_timeout: 10m,
  read_timeout: 60s,
  shutdown_timeout: 4s,
  files_per_connection: 0,
  memory_per_connection: 2 * max_line_size,
  limits: tasks.Limits { cpu: :per_slice(10s), memory: 128 << 20 },
}

pub fn handle_connection(edit connection: listener.Connection) {
  loop {
    connection.mark_idle()  // A shutdown doesn't wait for a connection that is between requests.
    line = connection.read_line(max_line_size)

    // A bad line closes the connection, since the client may be speaking some other protocol.
    request = wire.parse_request(line) catch refusal {
      return connection.send(wire.error_line(none, refusal))
    }

    connection.send(answer(request) catch refusal { wire.error_line(request.id, refusal) })
  }
}

fn answer(request: Request) -> Text {
  match request.call {
    "define" => wire.result_line(request.id, calls.define(request.read<Shaft>()))
    "solve" => wire.result_line(request.id, calls.solve(request.read<calls.SolveParams>()))
    else => fail invalid("there's no such call")
  }
}

// The listener calls this whenever a connection ends, unless handle_connection returned normally.
pub fn send_goodbye(socket: net.Conn, reason: listener.EndReason) {
  refusal = match reason {
    :full => Refusal { code: :busy, message: "the server is full" }
    :draining => Refusal { code: :shutting_down, message: "the server is shutting down" }
    :too_long => Refusal { code: :too_long, message: "a line may have {max_line_size} bytes" }
    :idle | :stopped(_) | :closed | :aborted => return
  }

  _ = Net.write(socket, wire.error_line(none, refusal))
}

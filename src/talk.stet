// Handles one connection: it reads each line, carries it out, and sends the reply.
import error
import json { Json }
import net
import server/listener
import server/rules
import ./index { database }
import ./protocol { Request }
import ./refusal { Refusal }

pub const options: listener.Options = listener.Options {
  idle_timeout: 30m,
  request_read_timeout: 1m,
  shutdown_timeout: 10s,
  files_per_connection: 0,
  memory_per_connection: protocol.max_line_size,
}

data Committed is Json { version: Int }

pub fn handle_connection(edit connection: listener.Connection) {
  loop {
    connection.mark_idle()  // A shutdown doesn't wait for a connection that is between requests.
    line = connection.read_line(protocol.max_line_size)
    reply = respond(protocol.parse(line)) catch refusal {
      // The client may be speaking another protocol, so its later lines mustn't run as commands.
      if refusal is :unknown_command { return connection.send("{refusal.reply()}\n") }
      refusal.reply()
    }

    connection.send("{reply}\n")
  }
}

fn respond(request: Request) -> Text fails Refusal {
  match request {
    :put(document) => {
      version = database.change(rules.no_caller(), (index, _) => index.put(document)) catch e {
        Log.line("can't save a commit: {e}")
        fail refusal_for(e)
      }

      "OK {json.encode(Committed { version })}"
    }
  }
}

fn refusal_for(failure: error.Error) -> Refusal {
  if not failure.had_no_effect() { return :maybe_saved }
  match failure.status {
    413 => :too_large
    507 => :full
    else => :not_saved
  }
}

pub fn send_goodbye(socket: net.Conn, reason: listener.EndReason) {
  refusal: Refusal = match reason {
    :full => :full
    :too_long => :line_too_long
    :draining | :idle | :stopped(_) | :closed | :aborted => return
  }

  _ = Net.write(socket, "{refusal.reply()}\n")
}

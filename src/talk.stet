// Handles one connection: it reads each line, carries it out, and sends the reply.
import net
import server/listener
import ./protocol
import ./refusal { Refusal }
import ./session { Session }

pub const options: listener.Options = listener.Options {
  idle_timeout: 30m,
  request_read_timeout: 1m,
  shutdown_timeout: 10s,
  files_per_connection: 0,
  memory_per_connection: protocol.max_line_size,
}

pub fn handle_connection(edit connection: listener.Connection) {
  // No reply is held back while a later request runs, which may take half a minute.
  claim before Session.respond(_, _) {
    after listener.Connection.send(_, _) returned _ { listener.Connection.flush returned _ }
  }

  var session = Session()
  loop {
    connection.mark_idle()  // A shutdown doesn't wait for a connection that is between requests.
    line = connection.read_line(protocol.max_line_size)
    reply = session.respond(line) catch refusal {
      // The client may be speaking another protocol, so its later lines mustn't run as commands.
      if refusal is :unknown_command { return connection.send("{refusal.reply()}\n") }
      refusal.reply()
    }

    connection.send("{reply}\n")
    connection.flush()
  }
}

pub fn send_goodbye(socket: net.Conn, reason: listener.EndReason) {
  refusal: Refusal = match reason {
    :full => :full
    :too_long => :line_too_long
    :draining | :idle | :stopped(_) | :closed | :aborted => return
  }

  _ = Net.write(socket, "{refusal.reply()}\n")
}

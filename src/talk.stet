// Handles one connection. Each line gets one reply, in order.
import net
import server/listener
import server/rules
import ./collector
import ./protocol
import ./queries
import ./state { database }

pub const options: listener.Options = listener.Options {
  idle_timeout: 10m,
  request_read_timeout: 30s,
  shutdown_timeout: 4s,
  files_per_connection: 0,
}

pub fn handle_connection(edit connection: listener.Connection) {
  loop {
    connection.mark_idle()  // A shutdown doesn't wait for a connection that is between requests.
    match protocol.parse(connection.read_line(protocol.max_line_size)) {
      :record(id, record) => {
        database.change(
          rules.no_caller(),
          (state, _) => collector.receive(edit state, id, record),
        ) catch e {
          Log.line("can't save records: {e}")
          return connection.send(if e.had_no_effect() { "ERR down\n" } else { "ERR unsure\n" })
        }

        connection.send("OK waiting\n")
      }
      :query(query) => connection.send(queries.answer(database.state(), query))
      :invalid => connection.send("ERR invalid\n")

      // The client may be speaking another protocol, so its later lines mustn't run as commands.
      :unknown => return connection.send("ERR unknown\n")
    }
  }
}

// The protocol has no message for the end of a connection.
pub fn send_goodbye(_socket: net.Conn, _reason: listener.EndReason) {}

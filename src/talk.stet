// Handles one connection. Each line gets one reply, in order.
import net
import server/listener
import server/rules
import server/store
import ./collector
import ./protocol { Query }
import ./queries
import ./records { Record, RequestId }
import ./state { database }
import ./tuning { Tuning }

pub const options: listener.Options = listener.Options {
  idle_timeout: 10m,
  request_read_timeout: 30s,
  shutdown_timeout: 4s,
  files_per_connection: 0,
}

pub fn handle_connection(edit connection: listener.Connection, tuning: Tuning) {
  loop {
    connection.mark_idle()  // A shutdown doesn't wait for a connection that is between requests.
    match protocol.parse(connection.read_line(protocol.max_line_size)) {
      :record(id, record) => connection.send(save(tuning, id, record))
      :query(query) => connection.send(answer(query))
      :invalid => connection.send("ERR invalid\n")

      // The client may be speaking another protocol, so its later lines mustn't run as commands.
      :unknown => return connection.send("ERR unknown\n")
    }
  }
}

// Returns the reply, once whatever it promises is on disk.
fn save(tuning: Tuning, id: RequestId, record: Record) -> Text {
  receipt = database.change(rules.no_caller(), (state, tx) => {
    collector.receive(edit state, tuning, id, record, tx.now)
  }) catch e {
    Log.line("can't save records: {e}")
    return if e.had_no_effect() { "ERR down\n" } else { "ERR unsure\n" }
  }

  match receipt {
    :waiting => "OK waiting\n"
    :decided(:kept(number)) => "OK kept {number}\n"
    :decided(:dropped) => "OK dropped\n"
    :busy => "ERR busy\n"
  }
}

fn answer(query: Query) -> Text {
  store.read_state(database.state(), state => queries.answer(state, query)) catch e {
    Log.line("can't read the archive: {e}")
    "ERR down\n"
  }
}

// The protocol has no message for the end of a connection.
pub fn send_goodbye(_socket: net.Conn, _reason: listener.EndReason) {}

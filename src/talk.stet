// Handles one connection. Each line gets one reply, in order.
import backoff
import net
import server/listener
import server/rules
import server/saved_state
import server/store
import ./changes
import ./collector { Receipt }
import ./protocol { Lookup, Question }
import ./replies
import ./records { Record, RequestId }
import ./state { database }
import ./tuning { Tuning }

const max_batch_size = 1_000

pub const options: listener.Options = listener.Options {
  idle_timeout: 10m,
  request_read_timeout: 30s,
  shutdown_timeout: 4s,
  files_per_connection: 0,
  memory_per_connection: 256 << 10,

  // Questions keep the core busy, and a service that has just connected mustn't wait behind them.
  queues_new_callers: false,
}

// Records that have arrived together are saved as one change, so they share one sync of the disk.
pub fn handle_connection(edit connection: listener.Connection, tuning: Tuning) {
  var batch = List<(RequestId, Record)>()
  loop {
    // A shutdown doesn't wait for a connection that is between requests.
    if batch.is_empty() { connection.mark_idle() }

    line = read_line(edit connection)
    if line is :record(id, record) {
      batch.push((id, record))
      if batch.size < max_batch_size and connection.buffered().has('\n') { continue }
    }

    if not batch.is_empty() {
      connection.send(save(tuning, replace(edit batch, [])))
      connection.flush()
    }

    match line {
      :record(_, _) => {}
      :lookup(lookup) => {
        connection.reserve_memory(replies.memory_for(lookup))
        connection.send(look_up(lookup))
      }
      :question(question) => {
        connection.flush()  // Earlier replies shouldn't wait for this one.
        connection.send(answer_question(question))
      }
      :delete(number) => {
        connection.flush()
        connection.send(delete(number))
      }
      :invalid => connection.send("ERR invalid\n")
      :too_long => connection.send("ERR too_long\n")

      // The client may be speaking another protocol, so its later lines mustn't run as commands.
      :unknown => return connection.send("ERR unknown\n")
    }
  }
}

fn read_line(edit connection: listener.Connection) -> protocol.Line {
  line = connection.read_line(protocol.max_line_size) catch :too_long {
    if not protocol.begins_with_command(connection.buffered()) { return :unknown }
    connection.skip_line()
    return :too_long
  }

  protocol.parse(line)
}

// Returns a reply for each record, once whatever they promise is on disk.
fn save(tuning: Tuning, batch: [(RequestId, Record)]) -> Text {
  // Every other caller waits for this change, so it has to be short.
  proved require batch.size <= 1_000

  receipts = database.change(rules.no_caller(), (state, tx) => {
    spec before = state
    var receipts_so_far = List<Receipt>()
    for (id, record) in batch {
      invariant state.may_follow(before, tx.now)

      receipts_so_far.push(collector.receive(edit state, tuning, id, record, tx.now))
    }

    receipts_so_far
  }) catch e {
    Log.line("can't save records: {e}")
    return replies.to_failed_change(e).repeat(batch.size)
  }

  receipts.map(replies.to_record).join("")
}

// Returns the reply, once the deletion is on disk.
fn delete(number: Size) -> Text {
  was_stored = changes.even_when_full((state, _) => collector.delete(edit state, number)) catch e {
    Log.line("can't delete request {number}: {e}")
    return replies.to_failed_change(e)
  }

  if was_stored { "OK deleted\n" } else { "ERR missing\n" }
}

fn look_up(lookup: Lookup) -> Text {
  store.read_state(database.state(), state => replies.to_lookup(state, lookup)) catch e {
    Log.line("can't read the archive: {e}")
    "ERR down\n"
  }
}

fn answer_question(question: Question) -> Text {
  // **Questions.** None changes what's stored.
  claim never uses saved_state.Store except [saved_state.Database.state]

  // The store ends old snapshots when it rewrites its files, so a long question may start again.
  now = Clock.now()
  backoff.retry(() => replies.to_question(question, now)) catch e {
    Log.line("can't answer a question: {e}")
    "ERR down\n"
  }
}

// The protocol has no message for the end of a connection.
pub fn send_goodbye(_socket: net.Conn, _reason: listener.EndReason) {}

// A sampling collector. README.md describes its protocol and its options.
import cli
import error
import net
import runtime
import sockets
import system
import tasks
import server/listener
import server/saved_state
import server/saved_state_disk
import ./archive
import ./changes
import ./clock_watch { Reading }
import ./collector
import ./expiry
import ./housekeeping
import ./shutdown
import ./startup
import ./state { database }
import ./talk
import ./tuning { Tuning }
import ./waiting

// Holds each request's records until it ends, and keeps the interesting requests.
data Options is cli.Cli {
  listen: net.Address,  // where services and readers connect
  data: cli.File?,      // the folder for the kept requests (data by default)
  tuning: Tuning,
}

// Only the functions that are proved to follow the rules can hold, keep or remove anything.
claim never uses waiting.WaitingRoom.hold except [collector.receive]
claim never uses waiting.WaitingRoom.release except [collector.decide]
claim never uses waiting.WaitingRoom.clear except [startup.write_off_lost_records]
claim never uses archive.Archive.keep except [collector.decide]
claim never uses archive.Archive.expire except [expiry.expire_from]
claim never uses archive.Archive.delete except [collector.delete]
claim never uses collector.delete except [talk.delete]

// Only new records are refused just because the store has stopped taking new data.
claim never uses saved_state.Database.change except [talk.save, changes.even_when_full]

fn main() {
  system.private_file_modes()  // so that this machine's other users can't read what it saves
  options = cli.read<Options>("collector")
  check_memory(options.tuning)

  // Closing the terminal mustn't lose what's waiting, even partway through a shutdown.
  sockets.ignore_signals([:hup], () => run(options))
}

fn run(options: Options) {
  data: Path = options.data?.path() else "data"

  // One change has to be able to keep all that's waiting, which --memory-kb already limits.
  store_options = saved_state.Options { max_change_bytes: system.no_limit }
  with saved_state.Store = saved_state_disk.open_in(database, data, store_options) {
    database.upkeep().run(() => {
      startup.write_off_lost_records()
      startup.survey_archive()
      serve(options.listen, options.tuning)
      unsaved = shutdown.store_waiting(options.tuning, data)
      if unsaved > 0 {
        fail error.new(507, "couldn't store {unsaved} waiting records")
      }
    })
  }
}

// With too little, a large request could never be saved, and would hold up all that came after it.
fn check_memory(tuning: Tuning) {
  if runtime.read(:memory_limit) is some(limit) and limit < tuning.memory_needed() {
    needed_mb = tuning.memory_needed().ceil_div(1 << 20)
    fail cli.invalid("collector", "--memory-kb and --max-requests need {needed_mb} MB of memory")
  }
}

fn serve(address: net.Address, tuning: Tuning) {
  started = Reading.now()
  has_listened = listener.serve(
    address.host,
    address.port,
    talk.options,
    port => Console.line("listening on {address.line_with_port(port)}"),
    connection => talk.handle_connection(edit connection, tuning),
    talk.send_goodbye,
    background: () => housekeeping.run(tuning, started),
  )
  if not has_listened { tasks.quit(1) }
}

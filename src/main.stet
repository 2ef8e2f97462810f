// replay --port N [--data DIR]
//
// Replays economic statistics to forecasting clients as they became known. README.md has the
// protocol.
import cli
import net
import runtime
import system
import tasks
import server/listener
import server/mailbox
import server/saved_state
import ./endings
import ./removals
import ./runs { Runs }
import ./state { database }
import ./talk
import ./wire

data Options is cli.Cli {
  port: net.Port,   // where to listen, on this machine
  data: cli.File?,  // the folder that holds the releases and runs (data by default)
}

// The proofs about runs begin with sound data, which is only sure of what this version wrote
// itself.
fn check_runs() {
  state = database.state()
  spare_memory = (runtime.read(:memory_limit) else Int.max_value()) / 8
  if state.runs.is_sound(state.archive, spare_memory) { return }

  Log.line(
    "the data is damaged: some run's steps are missing, out of order or mixed with another's"
  )
  tasks.quit(4)
}

fn serve(port: net.Port) {
  // Nothing is changed or served until the stored runs have been found sound.
  claim before removals.sweep() { Runs.is_sound returned true }
  claim before listener.serve(_, _, _, _, _, _, _) { Runs.is_sound returned true }

  check_runs()
  removals.sweep()
  has_listened = listener.serve(
    "127.0.0.1",
    port,
    wire.options,
    number => Console.line("listening on 127.0.0.1:{number}"),
    connection => talk.handle_connection(edit connection),
    endings.send_goodbye,
  )
  if not has_listened { tasks.quit(1) }
}

// The exit code is 2 for a bad option, 3 if the data is in use, 4 if it's damaged, and 1 for any
// other failure.
fn main() {
  system.private_file_modes()  // so that this machine's other users can't read what it saves
  options = cli.read<Options>("replay")
  folder: Path = options.data?.path() else "data"
  with saved_state.Store = database.open_in(folder), removals.Jobs = mailbox.new() {
    database.upkeep().run(() => tasks.cancel_when(() => serve(options.port), removals.serve))
  }
}

// bulkfix --port N [--data DIR]
//
// A table server whose mass updates are previewed, committed and undone. README.md has the
// protocol.
import cli
import net
import system
import tasks
import server/listener
import server/saved_state
import server/saved_state_disk
import ./state { database }
import ./talk

data Options is cli.Cli {
  port: net.Port,   // where to listen, on this machine
  data: cli.File?,  // the folder that holds the tables (data by default)
}

// A fix's size is limited when it's previewed, so that what was reviewed can be committed.
const store_options: saved_state.Options = saved_state.Options { max_change_bytes: system.no_limit }

fn run_listener(port: net.Port) {
  has_listened = listener.serve(
    "127.0.0.1",
    port,
    talk.options,
    number => Console.line("listening on 127.0.0.1:{number}"),
    connection => talk.handle_connection(edit connection),
    talk.send_goodbye,
  )
  if not has_listened { tasks.quit(1) }
}

// The exit code is 2 for a bad option, 3 if the data is in use, 4 if it's damaged, and 1 for any
// other failure.
fn main() {
  system.private_file_modes()  // so that this machine's other users can't read what it saves
  options = cli.read<Options>("bulkfix")
  data: Path = options.data?.path() else "data"
  with saved_state.Store = saved_state_disk.open_in(database, data, store_options) {
    database.upkeep().run(() => run_listener(options.port))
  }
}

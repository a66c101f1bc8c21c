// signposts --port N [--data DIR]
//
// A TCP console that works out the wording of every signpost in a trail network.
import cli
import net
import system
import tasks
import server/listener
import server/saved_state
import ./state { database }
import ./talk

data Options is cli.Cli {
  port: net.Port,   // where to listen, on this machine only
  data: cli.File?,  // the folder that holds the network (data by default)
}

fn run_listener(port: net.Port) {
  has_listened = listener.serve(
    "127.0.0.1",
    port,
    talk.options,
    number => Console.line("listening on 127.0.0.1:{number}"),
    connection => talk.handle_connection(edit connection),
    talk.send_goodbye,
  )
  if not has_listened { tasks.quit(1) }
}

fn main() {
  system.private_file_modes()
  options = cli.read<Options>("signposts")
  data: Path = options.data?.path() else "data"
  with saved_state.Store = database.open_in(data) {
    database.upkeep().run(() => run_listener(options.port))
  }
}

// search --listen HOST:PORT [--data DIR]
//
// A full-text search server whose results hold still for a session. README.md has the protocol.
import cli
import net
import system
import tasks
import server/listener
import server/saved_state
import ./index { database }
import ./open_views { OpenViews, ViewCounts }
import ./room { Credit, WriterCredit }
import ./talk
import ./tokens { Tokens, TokenTable }
import ./upgrade

data Options is cli.Cli {
  listen: net.Address,  // where clients connect
  data: cli.File?,      // the folder that holds the index (data by default)
}

// A transaction's own limits bound what it writes, which can be twice the store's usual limit.
const store_options = saved_state.Options { max_change_bytes: system.no_limit }

fn run_listener(address: net.Address) {
  has_listened = listener.serve(
    address.host,
    address.port,
    talk.options,
    port => Console.line("listening on {address.line_with_port(port)}"),
    connection => talk.handle_connection(edit connection),
    talk.send_goodbye,
    background: tokens.sweep,
  )
  if not has_listened { tasks.quit(1) }
}

// The exit code is 2 for a bad option, 3 if the data is in use, 4 if it's damaged, and 1 for any
// other failure.
fn main() {
  // No client is served until the index is by this build's word rules.
  claim before run_listener(_) { upgrade.finish returned _ }

  system.private_file_modes()  // so that this machine's other users can't read what it saves
  options = cli.read<Options>("search")
  data: Path = options.data?.path() else "data"
  with saved_state.Store = database.open_in(data, store_options) {
    database.upkeep().run(() => {
      upgrade.finish()
      with Tokens = TokenTable(), OpenViews = ViewCounts(), WriterCredit = Credit() {
        run_listener(options.listen)
      }
    })
  }
}

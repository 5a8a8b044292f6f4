// TOKENS=plant:TOKEN,NAME:TOKEN,… curing --listen HOST:PORT [--data DIR]
//
// Tells a girder plant when its concrete is ready. README.md describes the protocol.
import cli
import net
import system
import tasks
import server/config { Tokens }
import server/listener
import server/saved_state
import server/saved_state_disk
import ./messages
import ./state { database }
import ./talk
import ./updates

// READY is only ever worded for a completion that `send_news_of` has judged.
claim never uses messages.ready except [updates.send_completion]
claim never uses updates.send_completion except [updates.send_news_of]

// No write goes round `save_change`, which waits for memory and lives to tell the plant of a
// failure.
claim never uses saved_state.Database.change except [talk.save_change]

data Options is cli.Cli {
  listen: net.Address,  // where clients connect
  data: cli.File?,      // the folder that holds the plant's records (data by default)
}

fn serve(address: net.Address, tokens: Tokens) {
  has_listened = listener.serve(
    address.host,
    address.port,
    talk.options,
    port => Console.line("listening on {address.line_with_port(port)}"),
    connection => talk.handle_connection(edit connection, tokens),
    talk.send_goodbye,
  )
  if not has_listened { tasks.quit(1) }
}

// The exit code is 2 for a bad setting, 3 if the data is in use, 4 if it's damaged, and 1 for any
// other failure.
fn main() {
  system.private_file_modes()  // so that this machine's other users can't read what it saves
  options = cli.read<Options>("curing")
  tokens = config.tokens_from_env("TOKENS")
  data: Path = options.data?.path() else "data"
  with saved_state.Store = saved_state_disk.open_in(database, data) {
    database.upkeep().run(() => serve(options.listen, tokens))
  }
}

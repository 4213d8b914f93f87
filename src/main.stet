// OFFICE_PASSWORD=… signoff --listen HOST:PORT [--data DIR]
//
// Keeps a film crew's out times, and checks their rest. README.md lists the commands.
import cli
import logging
import net
import settings
import system
import tasks
import zone
import server/account
import server/listener
import server/saved_state
import ./state { database }
import ./talk { Setup }

data Options is cli.Cli {
  listen: net.Address,  // where clients connect
  data: cli.File?,      // the folder that holds the records (data by default)
}

fn serve(address: net.Address, setup: Setup) {
  has_listened = listener.serve(
    address.host,
    address.port,
    talk.options,
    port => Console.line("listening on {address.line_with_port(port)}"),
    connection => talk.handle_connection(edit connection, setup),
    talk.send_goodbye,
  )
  if not has_listened { tasks.quit(1) }
}

fn hash_office_password() -> Text {
  if settings.secret("OFFICE_PASSWORD") is some(secret) and not talk.can_be_typed(secret.expose()) {
    fail settings.invalid("OFFICE_PASSWORD", "has a space at one end, or is too long for a line")
  }

  account.hash_env_password("OFFICE_PASSWORD", account.PasswordRules {})
}

// The exit code is 2 for a bad setting, 3 if the data is in use, 4 if it's damaged, and 1 for any
// other failure.
fn main() {
  system.private_file_modes()  // so that this machine's other users can't read what it saves
  options = cli.read<Options>("signoff")
  folder: Path = options.data?.path() else "data"
  with Log = logging.JsonLogger.new(), account.LoginCache = account.MemoryLoginCache.new() {
    account.reserve_hash_memory()
    setup = Setup { office_hash: hash_office_password(), time_zone: zone.local(system.time_zone()) }
    with saved_state.Store = database.open_in(folder) {
      database.upkeep().run(() => serve(options.listen, setup))
    }
  }
}

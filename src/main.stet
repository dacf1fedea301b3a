// message-desk --listen HOST:PORT [--data DIR] [--languages FILE]
//
// Serves a portal's messages in the reader's language. README.md describes the protocol.
// EDITORS has the editors' tokens, as "name:token,name:token". Without it, nobody can edit.
import cli
import io
import net
import settings
import system
import tasks
import server/config
import server/listener
import server/saved_state
import ./languages { Language }
import ./session { Desk }
import ./state { database }
import ./talk

// **Examples first.** Every earlier reply is sent before anything is saved.
claim before saved_state.Database.change inside talk.answer {
  listener.Connection.flush returned _ and listener.Connection.send never called
}

data Options is cli.Cli {
  listen: net.Address,   // where clients connect
  data: cli.File?,       // the folder that holds the messages (data by default)
  languages: cli.File?,  // the languages and their rules, in place of the twelve built in
}

fn read_languages(file: cli.File?) -> List<Language> {
  var source = copy languages.built_in
  if file is some(given) {
    source = io.read(given.path()) catch e { fail config.exit_error(2, "--languages: {e}") }
  }

  languages.parse(source) catch e { fail config.exit_error(2, "--languages: {e.explanation}") }
}

fn read_editors() -> config.Tokens {
  if settings.has("EDITORS") { config.tokens_from_env("EDITORS") } else { config.empty_tokens() }
}

fn serve(address: net.Address, desk: Desk) {
  has_listened = listener.serve(
    address.host,
    address.port,
    talk.options,
    port => Console.line("listening on {address.line_with_port(port)}"),
    connection => talk.handle_connection(edit connection, desk),
    talk.send_goodbye,
  )
  if not has_listened { tasks.quit(1) }
}

// The exit code is 2 for a bad setting, 3 if the data is in use, 4 if it's damaged, and 1 for any
// other failure.
fn main() {
  system.private_file_modes()  // so that this machine's other users can't read what it saves
  options = cli.read<Options>("message-desk")
  desk = Desk { offered: read_languages(options.languages), editors: read_editors() }
  data: Path = options.data?.path() else "data"
  with saved_state.Store = database.open_in(data, saved_state.Options {}) {
    database.upkeep().run(() => serve(options.listen, desk))
  }
}

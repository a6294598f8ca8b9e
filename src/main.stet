// ADMIN_TOKENS=NAME:TOKEN,… patch-server --listen HOST:PORT [--admin-listen HOST:PORT] [--data DIR]
//
// Tells hosts which patches to install. README.md describes the protocol.
import cli
import net
import system
import tasks
import server/auth_throttle
import server/config
import server/listener
import server/state_machine
import ./audience { Audience }
import ./audit { AuditLog, WholeLog }
import ./catalog { Catalog }
import ./engine { Command, Engine, Query }
import ./log_quota { LimitedLog }
import ./memory
import ./talk
import ./turns { Line, Turns }

// A change waits for no more than this many hosts' questions.
const max_asks_ahead = 32

// Whether the library has accepted a token. Which tokens it accepts is only tested.
spec fn has_signed_in() -> Bool { auth_throttle.verify_token_text returned :valid(_) }

// A connection can make no change until it has signed in, and can only ask what to install.
claim before state_machine.execute inside talk.handle_connection { has_signed_in() }

claim before state_machine.look_up<Catalog, Command, Query>(
  _, query,
) inside talk.handle_connection {
  query is :ask(_, _) or has_signed_in()
}

// Every change goes through the function that logs its author first.
claim never uses state_machine.execute except [talk.change]

// This is the one other call that runs commands, and the rules above would miss it.
claim never uses state_machine.call_all except [state_machine.execute, state_machine.look_up]

// No reply is held back behind later requests.
claim never uses listener.Connection.send except [listener.Connection.send_while_reading]

data Options is cli.Cli {
  listen: net.Address,         // where hosts and admin consoles connect
  admin_listen: net.Address?,  // a second address, with places of its own, to keep for consoles
  data: cli.File?,             // the folder that holds the saved changes (data by default)
}

fn listen(address: net.Address, audience: Audience, banner: LogLine, tokens: config.Tokens) {
  has_listened = listener.serve(
    address.host,
    address.port,
    audience.options(),
    port => Console.line("{banner} {address.line_with_port(port)}"),
    connection => talk.handle_connection(edit connection, audience, tokens),
    talk.send_goodbye,
  )
  if not has_listened { tasks.quit(1) }
}

fn serve(options: Options, tokens: config.Tokens) {
  // These start from last to first, so the hosts' address is printed first.
  _ = tasks.all(
    () => if options.admin_listen is some(address) {
      listen(address, :consoles, "listening for consoles on", tokens)
    },
    () => listen(options.listen, :hosts, "listening on", tokens),
  )
}

fn main() {
  system.private_file_modes()  // so that this machine's other users can't read what it saves
  options = cli.read<Options>("patch-server")
  tokens = config.tokens_from_env("ADMIN_TOKENS")
  memory.check_limit()
  folder: Path = options.data?.path() else "data"
  max_turns = min(max_asks_ahead, memory.max_large_users())

  // AuditLog has to be provided outside the `with Log`. It then writes to the real log, and the
  // limit on other lines can't leave out the author of a change.
  with Engine = state_machine.new(), Turns = Line.new(max_turns), AuditLog = WholeLog {} {
    engine.run(folder, () => with Log = LimitedLog.new() { serve(options, tokens) })
  }
}

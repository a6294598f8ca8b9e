// ADMIN_TOKENS=NAME:TOKEN,… patch-server --listen HOST:PORT [--data DIR]
//
// Tells hosts which patches to install. README.md describes the protocol.
import cli
import net
import system
import tasks
import server/config
import server/listener
import server/state_machine
import ./engine { Engine }
import ./talk

data Options is cli.Cli {
  listen: net.Address,  // where hosts and admin consoles connect
  data: cli.File?,      // the folder that holds the saved changes (data by default)
}

fn serve(address: net.Address, tokens: config.Tokens) {
  has_listened = listener.serve(
    address.host,
    address.port,
    talk.options,
    port => Console.line("listening on {address.line_with_port(port)}"),
    connection => talk.handle_connection(edit connection, tokens),
    talk.send_goodbye,
  )
  if not has_listened { tasks.quit(1) }
}

fn main() {
  system.private_file_modes()  // so that this machine's other users can't read what it saves
  options = cli.read<Options>("patch-server")
  tokens = config.tokens_from_env("ADMIN_TOKENS")
  folder: Path = options.data?.path() else "data"
  with Engine = state_machine.new() { engine.run(folder, () => serve(options.listen, tokens)) }
}

// GM_TOKENS=NAME:TOKEN combat --listen HOST:PORT
//
// Runs the turns of one tabletop fight. README.md lists the commands.
import cli
import net
import tasks
import server/config
import server/listener
import ./room { Shared }
import ./talk

data Options is cli.Cli {
  listen: net.Address,  // where the game master and the players connect
}

// The exit code is 2 for a bad setting, and 1 for any other failure.
fn main() {
  Options { listen: address } = cli.read<Options>("combat")
  gm_tokens = config.tokens_from_env("GM_TOKENS")
  with Shared = room.new() {
    has_listened = listener.serve(
      address.host,
      address.port,
      talk.options,
      port => Console.line("listening on {address.line_with_port(port)}"),
      connection => talk.handle_connection(edit connection, gm_tokens),
      talk.send_goodbye,
    )
    if not has_listened { tasks.quit(1) }
  }
}

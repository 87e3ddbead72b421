// GM_TOKENS=NAME:TOKEN combat --listen HOST:PORT [--reaction-time 30s]
//
// Runs the turns of one tabletop fight. README.md lists the commands.
import cli
import net
import tasks
import server/config
import server/listener
import ./room { Shared }
import ./talk
import ./timer

data Options is cli.Cli {
  listen: net.Address,            // where the game master and the players connect
  reaction_time: Duration = 30s,  // how long a player has to answer an offer
}

// The exit code is 2 for a bad setting, and 1 for any other failure.
fn main() {
  Options { listen: address, reaction_time } = cli.read<Options>("combat")
  if reaction_time <= 0s {
    fail cli.invalid("combat", "--reaction-time has to be above zero")
  }

  gm_tokens = config.tokens_from_env("GM_TOKENS")
  with Shared = room.new(reaction_time) {
    has_listened = listener.serve(
      address.host,
      address.port,
      talk.options,
      port => Console.line("listening on {address.line_with_port(port)}"),
      connection => talk.handle_connection(edit connection, gm_tokens),
      talk.send_goodbye,
      background: timer.run,
    )
    if not has_listened { tasks.quit(1) }
  }
}

// OPERATORS=NAME:TOKEN thinking-time --listen HOST:PORT [--manual-clock]
//
// Keeps two curling teams' thinking time. README.md describes the protocol.
import cli
import net
import shared_state
import tasks
import server/listener
import ./seats { Seats }
import ./state { Shared, State }
import ./talk
import ./tokens

data Options is cli.Cli {
  listen: net.Address,  // where the operator and the scoreboards connect
  manual_clock: Bool,   // for tests: time stands still until the operator sends `advance`
}

// The only way to change the state is by a line on a connection, so the claims in talk.stet cover
// every change.
claim never uses Shared except [talk.respond]
claim never uses talk.respond except [talk.handle_connection]

// The clock is read while the state is held, so nobody acts on a time from before another's
// command.
claim before State.run(_, _, time) inside shared_state.change {
  last state.real_time returned reading and time == reading
}

claim before State.current_game(_, time) inside shared_state.read {
  last state.real_time returned reading and time == reading
}

// The exit code is 2 for a bad option or setting, and 1 for any other failure.
fn main() { serve(talk.options) }

// A test can pass options with room for just a few connections.
pub fn serve(listener_options: listener.Options) {
  // It doesn't listen until the tokens have been checked.
  claim before listener.serve { tokens.from_env returned _ }

  Options { listen: address, manual_clock } = cli.read<Options>("thinking-time")
  operators = tokens.from_env()
  with Shared = state.new(has_manual_clock: manual_clock),
      Seats = seats.new(listener_options.effective_max_connections()),
      talk.Turns = talk.new_turns() {
    has_listened = listener.serve(
      address.host,
      address.port,
      listener_options,
      port => Console.line("listening on {address.line_with_port(port)}"),
      connection => talk.handle_connection(edit connection, operators),
      talk.send_goodbye,
    )
    if not has_listened { tasks.quit(1) }
  }
}

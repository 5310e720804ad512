// Handles one connection: it reads each line, carries it out, and sends the reply.
import net
import shared_state
import tasks
import server/listener
import ./protocol { Command }
import ./state { Shared, State }

const max_line_size = 1_024

pub const options: listener.Options = listener.Options {
  files_per_connection: 0,
  shutdown_timeout: 4s,
  limits: tasks.Limits { cpu: :per_slice(10s), memory: 8 << 20 },
}

pub fn handle_connection(edit connection: listener.Connection) {
  loop {
    connection.mark_idle()  // A shutdown doesn't wait for a connection that is between requests.
    line = connection.read_line(max_line_size)
    reply = respond(line) catch refusal {
      // The client may be speaking another protocol, so its later lines mustn't run as commands.
      if refusal is :unknown_command { return connection.send("error {refusal.name}\n") }
      "error {refusal.name}"
    }

    connection.send("{reply}\n")
  }
}

fn respond(line: [u8]) -> Text {
  match protocol.parse(line) {
    :status => shared_state.read(Shared, state => protocol.status_line(state.current_game()))
    :command(command) => shared_state.change(Shared, (state, _) => run(edit state, command))
  }
}

// Returns the reply, which is made in the same change so that it shows just this command's effect.
fn run(edit state: State, command: Command) -> Text {
  match command {
    :new(rules) => state.start_game(rules)
    :clear => {
      state.clear_game()
      return "ok"
    }
    :think(team) => state.game_to_edit().think(team)
    :throw => state.game_to_edit().throw()
  }

  protocol.status_line(state.current_game())
}

// The listener calls this whenever a connection ends, unless handle_connection returned normally.
pub fn send_goodbye(socket: net.Conn, reason: listener.EndReason) {
  match reason {
    :full => _ = Net.write(socket, "error server_full\n")
    :too_long => _ = Net.write(socket, "error line_too_long\n")
    :draining | :idle | :stopped(_) | :closed | :aborted => {}
  }
}

// Handles one connection: it reads each line, carries it out, and sends the reply.
import net
import rate_limit
import shared_state
import tasks
import server/auth_throttle
import server/config
import server/listener
import ./protocol { Command }
import ./refusal { Refusal }
import ./seats { Seat, Seats }
import ./state { Shared, State, real_time }

pub const max_line_size = 1_024

pub const options: listener.Options = listener.Options {
  files_per_connection: 0,
  memory_per_connection: 40 << 10,  // One with a backlog of the longest lines holds about 33 KB.
  evict_when_full: :any_idle,       // Idle clients mustn't keep the operator from connecting.
  request_read_timeout: 30s,
  shutdown_timeout: 4s,
  limits: tasks.Limits { cpu: :per_slice(10s), memory: 8 << 20 },

  // There's no proxy. This turns off the limit for each address, which scoreboards could use up for
  // an operator who shares theirs.
  behind_proxy: true,

  // The listener has room for only so many connections that are closing, and past that it turns
  // away even a login. So it reads what a client has sent, and doesn't wait for it to hang up.
  close_wait: 1ms,
}

// Connections that haven't logged in share 10,000 turns a second, in the order that they ask.
pub shared port Turns = rate_limit.Limiter

pub fn new_turns() -> rate_limit.Limiter {
  rate_limit.Limiter.new(rate_limit.WindowLimit { n: 100, per: 10ms }, margin: 0s)
}

type Role = scoreboard | operator

pub fn handle_connection(edit connection: listener.Connection, operators: config.Tokens) {
  // The state is never changed for a connection that hasn't shown an operator's token.
  claim before shared_state.change { auth_throttle.verify_token_text returned :valid(_) }

  // Nor is such a connection sent the log.
  claim before protocol.log_lines { auth_throttle.verify_token_text returned :valid(_) }

  // However its lines arrive, it has to wait for a turn between one and the next. So it can't keep
  // the server busy while an operator's command is waiting to be read.
  claim before respond {
    auth_throttle.verify_token_text returned :valid(_)
      or respond.calls.size == rate_limit.wait_for_turn.calls.size
  }

  // What's answered is the line that was just read, whole.
  claim before respond(_, _, asked, _) {
    last listener.Connection.read_line returned received and asked == received
  }

  // A connection is only kept after a reply if it has logged in or been given a seat.
  claim before wait_for_turn { Seats.take_seat returned some(_) }

  // Without either, it gets no line answered but a login.
  claim before respond(_, _, asked, _) {
    auth_throttle.verify_token_text returned :valid(_)
      or Seats.take_seat returned some(_)
      or protocol.parse(asked) returns :login(_)
  }

  // A scoreboard keeps its one seat for as long as it's served.
  claim Seats.take_seat.calls.size <= 1
  claim before listener.Connection.read_line {
    auth_throttle.verify_token_text returned :valid(_) or Seats.release never called
  }

  // Neither an operator nor a login is ever turned away for want of a seat.
  claim before Seats.take_seat {
    auth_throttle.verify_token_text never called
      and last listener.Connection.read_line returned received
      and not (protocol.parse(received) returns :login(_))
  }

  var role = Role.scoreboard
  var seat: Seat? = none
  loop {
    invariant if role is :operator {
      auth_throttle.verify_token_text returned :valid(_)
    } else {
      respond.calls.size == rate_limit.wait_for_turn.calls.size
    }

    invariant if role is :scoreboard {
      if seat is none {
        Seats.take_seat never called and auth_throttle.verify_token_text never called
      } else {
        Seats.take_seat returned some(_)
      }
    }

    connection.mark_idle()  // A shutdown doesn't wait for a connection that is between requests.
    line = connection.read_line(max_line_size)
    if role is :scoreboard and seat is none and not is_login(line) {
      seat = Seats.take_seat() else fail listener.EndReason.full
    }

    reply = respond(edit connection, edit role, line, operators) catch refusal {
      if ends_connection(refusal, role) { return connection.send("error {refusal.name}\n") }
      "error {refusal.name}"
    }

    if role is :operator { seat = none }
    connection.send("{reply}\n")
    if role is :scoreboard { wait_for_turn(edit connection) }
  }
}

// A login needs no seat, since it either makes its connection an operator's or ends it.
fn is_login(line: [u8]) -> Bool {
  request = protocol.parse(line) catch _ { return false }
  request is :login(_)
}

// The wait follows the reply, so a connection's first line, which may be a login, never has one.
fn wait_for_turn(edit connection: listener.Connection) {
  connection.flush()  // Replies that were held back would pile up in memory.
  connection.mark_idle()
  rate_limit.wait_for_turn(Turns) catch _ { fail listener.EndReason.draining }
}

// A stranger who sends nonsense may be speaking another protocol. An operator has just mistyped,
// and has no time to log in again.
table ends_connection(refusal: Refusal, role: Role) -> Bool {
  :bad_token or :try_later | _           => true
  :unknown_command         | :scoreboard => true
  _                        | _           => false
}

fn respond(
  edit connection: listener.Connection,
  edit role: Role,
  line: [u8],
  operators: config.Tokens,
) -> Text {
  // What's carried out is the command on this line, for an operator.
  claim before State.run(_, command, _) {
    old role is :operator
      and last protocol.parse(line) returned :command(asked)
      and asked == command
  }

  // An operator's command always gets as far as the state, which decides whether it's accepted.
  claim if old role is :operator and protocol.parse(line) returns :command(_) {
    shared_state.change called and succeeds == (shared_state.change returned _)
  }

  // The token that's checked is the one on this line, whole.
  claim before auth_throttle.verify_token_text(_, checked, _) {
    last protocol.parse(line) returned :login(given) and checked == given
  }

  // A login gets one of three fixed replies, so none can name a token or an operator.
  claim if protocol.parse(line) returns :login(_) {
    if succeeds { result == "ok" } else { fails :bad_token | :try_later }
  }

  // A line makes at most one change, and a refused line makes none.
  claim shared_state.change.calls.size <= 1
  claim if fails { shared_state.change never returned _ and role == old role }

  match protocol.parse(line) {
    :status =>
      shared_state.read(Shared, state => protocol.status_line(state.current_game(real_time())))
    :log => {
      // This is the one reply that can be large, so strangers can't ask for it.
      if role is not :operator { fail Refusal.not_operator }
      shared_state.read(Shared, state => protocol.log_lines(state.current_game(real_time())))
    }
    :login(token) => {
      log_in(edit connection, token, operators)
      role = :operator
      "ok"
    }
    :command(command) => {
      if role is not :operator { fail Refusal.not_operator }
      shared_state.change(Shared, (state, _) => {
        claim State.run.calls.size == 1
        claim succeeds == (State.run returned _)

        // That call is all that happens to the state, so its claims describe what's committed.
        claim before State.run(given, _, _) { identical(given, old state) }
        claim if succeeds {
          every State.run(left, _, _) returned _ { identical(left, state) }
        }

        run(edit state, command)
      })
    }
  }
}

fn log_in(edit connection: listener.Connection, token: Str, operators: config.Tokens) {
  match auth_throttle.verify_token_text(connection.socket, token, operators) {
    :valid(name) => Log.line("operator {name} logged in")
    :invalid => fail Refusal.bad_token
    :try_later => fail Refusal.try_later
  }

  // An operator is silent for minutes during a break, and has to be heard at once when it ends.
  connection.idle_timeout = forever
  connection.evict_when_full = :never
}

// Returns the reply, which is made in the same change so that it shows just this command's effect.
fn run(edit state: State, command: Command) -> Text {
  state.run(command, real_time())
  if state.game is some(game) { protocol.status_line(game) } else { "ok" }
}

// The listener calls this whenever a connection ends, unless handle_connection returned normally.
pub fn send_goodbye(socket: net.Conn, reason: listener.EndReason) {
  match reason {
    :full => _ = Net.write(socket, "error server_full\n")
    :too_long => _ = Net.write(socket, "error line_too_long\n")
    :draining | :idle | :stopped(_) | :closed | :aborted => {}
  }
}

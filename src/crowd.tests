// Generated clients come, ask, log in and go. Who is served has to match a plain head count.
import fake_net
import net
import sim
import tasks
import server/scenarios { close, wait }
import ./scene { ask, connect, expect_last_reply, token, with_places }

with scenarios

type Places = Int where 1 <= it <= 48

fn most_scoreboards(places: Int) -> Int { max(places - 16, places / 2) }

type Outcome = stays | logs_in | is_closed

// What a line gets while there's room, and no game.
type Exchange { line: Text, reply: Text, outcome: Outcome, needs_room: Bool = true }

const exchanges: List<Exchange> = [
  Exchange { line: "status", reply: "error no_game", outcome: :stays },
  Exchange { line: "log", reply: "error not_operator", outcome: :stays },
  Exchange { line: "throw", reply: "error not_operator", outcome: :stays },
  Exchange { line: "login", reply: "error bad_arguments", outcome: :stays },
  Exchange { line: "login {token} again", reply: "error bad_arguments", outcome: :stays },
  Exchange { line: "", reply: "error unknown_command", outcome: :is_closed },
  Exchange { line: "login {token}", reply: "ok", outcome: :logs_in, needs_room: false },
  Exchange { line: " login\t{token} \r", reply: "ok", outcome: :logs_in, needs_room: false },
  Exchange {
    line: "login {token}x",
    reply: "error bad_token",
    outcome: :is_closed,
    needs_room: false,
  },
  Exchange {
    line: "x".repeat(1_025),
    reply: "error line_too_long",
    outcome: :is_closed,
    needs_room: false,
  },
]

type Crowd { places: Int, scoreboards: List<net.Conn> = [], operators: List<net.Conn> = [] }

fn Crowd.expect_served(edit self, take client: net.Conn, exchange: Exchange) {
  expect ask(client, exchange.line) == exchange.reply
  match exchange.outcome {
    :stays => @scoreboards.push(client)
    :logs_in => @operators.push(client)
    :is_closed => expect client.next() is none
  }
}

fn Crowd.arrive(edit self, exchange: Exchange) {
  if @scoreboards.size + @operators.size == @places
      or (exchange.needs_room and @scoreboards.size == most_scoreboards(@places)) {
    expect_last_reply(connect(), exchange.line, "error server_full")
  } else {
    @expect_served(connect(), exchange)
  }
}

fn remove_any(edit clients: List<net.Conn>) -> net.Conn? {
  if clients.is_empty() { none } else { clients.remove(Sim.below(clients.size)) }
}

fn hang_up_any(edit clients: List<net.Conn>) {
  client = remove_any(edit clients) else return
  if Sim.below(2) == 0 { Net.reset_on_close(client) }
  Net.close(client)
}

fn Crowd.take_any_step(edit self) {
  exchange = exchanges[Sim.below(exchanges.size)]
  match Sim.below(8) {
    0 => hang_up_any(edit @scoreboards)
    1 => hang_up_any(edit @operators)
    2 | 3 => {
      client = remove_any(edit @scoreboards) else return
      @expect_served(client, exchange)
    }
    else => @arrive(exchange)
  }
}

// Everyone shares one address, as they do behind a rink's router.
fn with_empty_places(places: Int, is_address_public: Bool, scenario: fn()) {
  with_places(places, () => {
    fake_net.Network.set_faults(fake_net.no_faults)
    close("operator")
    wait(100ms)
    fake_net.at(fake_net.nth_address(if is_address_public { 1 } else { 2 }))
    scenario()
  })
}

test "scoreboards get exactly their share of the places, and operators any that's free" (
  places: Places,
  is_address_public: Bool,
) {
  with_empty_places(places, is_address_public, () => {
    var crowd = Crowd { places }
    for step in 0..places + 100 {
      if step < places { crowd.arrive(exchanges[0]) } else { crowd.take_any_step() }
      wait(1ms)
    }
  })
}

test "scoreboards that arrive together and never stop asking leave the operators their places" (
  places: Places,
  is_address_public: Bool,
) {
  with_empty_places(places, is_address_public, () => {
    clients = List.filled_by(places, _ => connect())
    replies = tasks.map(clients, client => ask(client, "status"))
    kept = places - most_scoreboards(places)
    expect replies.count(reply => reply == "error server_full") == kept

    // Even those that were turned away go on asking.
    var operators = List<net.Conn>()
    for i in 0..kept {
      for client in clients { _ = Net.write(client, "status\n") }
      wait(1ms)
      operators.push(connect())
      expect ask(operators[i], "login {token}") == "ok"
    }
  })
}

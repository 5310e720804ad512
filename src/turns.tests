// How clients that haven't logged in share the server.
import fake_net
import net
import sim
import tasks
import server/scenarios { checkpoint, send_sigterm, wait }
import ./scene { token, with_server }

with scenarios

// These leave the connection open, and get the same reply from anyone while there's no game.
const exchanges: List<(Text, Text)> = [
  ("status", "error no_game"),
  ("think blue", "error bad_arguments"),
  ("login", "error bad_arguments"),
]

// Sends the lines all at once on a new connection, and returns how long it took to get every reply.
fn time_batch(batch: [(Text, Text)]) -> Duration {
  started = Clock.monotonic()
  connection = net.connect("127.0.0.1", 8090)
  connection.add(batch.map(((line, _)) => "{line}\n").join(""))
  Net.shutdown(connection)
  var replies = List<u8>()
  while connection.next() is some(bytes) { replies.extend(bytes) }
  expect replies.utf8_lossy().lines() == batch.map(((_, reply)) => reply[..])
  Clock.monotonic() - started
}

fn any_batch(size: Size) -> List<(Text, Text)> {
  List.filled_by(size, _ => exchanges[Sim.below(exchanges.size)])
}

type Strangers = Int where 1 <= it <= 6
type Lines = Int where 200 <= it <= 400

test "strangers share 10,000 replies a second, and an operator never waits for them" (
  strangers: Strangers,
  lines: Lines,
) {
  with_server(() => {
    fake_net.Network.set_faults(fake_net.no_faults)
    (times, operators_time) = tasks.all(
      () => tasks.map_index(strangers, _ => time_batch(any_batch(lines))),
      () => {
        wait(5ms)
        time_batch([("login {token}", "ok")] + any_batch(lines))
      },
    )

    // The first hundred turns are to be had at once.
    due = Duration.from_ms(strangers * lines / 10)
    expect times.max() is some(longest) and due - 10ms <= longest <= due * 2
    expect operators_time == 0s
  })
}

test "a shutdown answers the lines that are waiting for their turns" {
  with_server(() => {
    since = checkpoint()
    _ = tasks.all(
      () => time_batch(List.filled(2_000, exchanges[0])),
      () => {
        wait(100ms)
        send_sigterm()
      },
    )
    expect since.exit_codes() == [0]
  })
}

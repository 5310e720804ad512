// How clients that haven't logged in share the server.
import fake_net
import sim
import tasks
import server/scenarios { checkpoint, send_sigterm, wait }
import ./scene { send_batch, token, with_server }

with scenarios

// These leave the connection open, and get the same reply from anyone while there's no game.
const exchanges: List<(Text, Text)> = [
  ("status", "error no_game"),
  ("think blue", "error bad_arguments"),
  ("login", "error bad_arguments"),
]

// Sends the lines all at once, checks each reply, and returns how long it took to get them all.
fn time_batch(batch: [(Text, Text)]) -> Duration {
  started = Clock.monotonic()
  replies = send_batch(batch.map(((line, _)) => "{line}\n").join(""))
  expect replies.lines() == batch.map(((_, reply)) => reply[..])
  Clock.monotonic() - started
}

fn any_batch(size: Size) -> List<(Text, Text)> {
  List.filled_by(size, _ => exchanges[Sim.below(exchanges.size)])
}

type Strangers = Int where 1 <= it <= 6
type Lines = Int where 200 <= it <= 400

test "strangers share 10,000 replies a second, and an operator never waits for them" (
  strangers: Strangers,
  lines: Lines,
) {
  with_server(() => {
    fake_net.Network.set_faults(fake_net.no_faults)
    (times, operators_time) = tasks.all(
      () => tasks.map_index(strangers, _ => time_batch(any_batch(lines))),
      () => {
        wait(5ms)
        time_batch([("login {token}", "ok")] + any_batch(lines))
      },
    )

    // The first hundred turns are to be had at once.
    due = Duration.from_ms(strangers * lines / 10)
    expect times.max() is some(longest) and due - 10ms <= longest <= due * 2
    expect operators_time == 0s
  })
}

test "a shutdown answers the lines that are waiting for their turns" {
  with_server(() => {
    since = checkpoint()
    _ = tasks.all(
      () => time_batch(List.filled(2_000, exchanges[0])),
      () => {
        wait(100ms)
        send_sigterm()
      },
    )
    expect since.exit_codes() == [0]
  })
}

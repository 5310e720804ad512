// The limit on scoreboards, and the places that it keeps for operators.
import fake_net
import net
import server/scenarios { close, wait }
import ./scene { ask, connect, expect_last_reply, log_in, operator, pick, play, token, with_places }

with scenarios

// Opens connections, each of which has to be served that line.
fn connect_all(count: Size, line: Str) -> List<net.Conn> {
  List.filled_by(count, _ => {
    connection = connect()
    expect ask(connection, line).starts_with("ok")
    connection
  })
}

fn keep_asking(scoreboards: [net.Conn], seconds: Int, running: Str) {
  for _ in 0..seconds {
    wait(1s)
    for scoreboard in scoreboards {
      expect pick(ask(scoreboard, "status"), "running red") == "{running} 29:50.000"
    }
  }
}

test "24 scoreboards come and go on a server of 40 places, and operators always get in" {
  with_places(40, () => {
    fake_net.Network.set_faults(fake_net.no_faults)
    _ = play([
      "new ends=8 time=30:00 extra_time=4:30 timeouts=1 extra_timeouts=1 timeout_length=1:00",
      "think red",
      "advance 0:10",
    ])
    var scoreboards = connect_all(24, "status")
    keep_asking(scoreboards, seconds: 6, running: "red")
    expect_last_reply(connect(), "status", "error server_full")

    // The operator comes back and stops the clock, and fifteen more get in.
    close("operator")
    log_in("operator")
    expect pick(operator("throw"), "phase red") == "stone 29:50.000"
    var operators = connect_all(15, "login {token}")
    keep_asking(scoreboards, seconds: 1, running: "none")
    operators.clear()
    keep_asking(scoreboards, seconds: 1, running: "none")

    // Only a well-formed login is judged.
    expect_last_reply(connect(), "login {token}x", "error bad_token")
    expect_last_reply(connect(), "login", "error server_full")
    expect_last_reply(connect(), "throw", "error server_full")

    // A scoreboard that logs in stops counting.
    operators.push(scoreboards.remove(0))
    expect ask(operators[0], "login {token}") == "ok"
    scoreboards.append(connect_all(1, "status"))
    expect_last_reply(connect(), "status", "error server_full")

    // So does one whose connection ends, for whatever reason.
    leavers = scoreboards.split_off(20)
    Net.close(leavers[0])
    Net.reset_on_close(leavers[1])
    Net.close(leavers[1])
    expect_last_reply(leavers[2], "status".pad_end(1_025), "error line_too_long")
    keep_asking(scoreboards, seconds: 61, running: "none")
    expect leavers[3].next() is none
    scoreboards.append(connect_all(4, "status"))
    expect_last_reply(connect(), "status", "error server_full")
    keep_asking(scoreboards, seconds: 1, running: "none")
  })
}

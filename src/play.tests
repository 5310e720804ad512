// Ordinary play on the whole server, as the status and the log show it.
import server/scenarios { wait }
import ./scene { operator, pick, play, status, ten_minute_game, with_manual_clock, with_server }

with scenarios

test "a scoreboard sees the game that the operator set up, until it's cleared" {
  with_server(() => {
    expect status() == "error no_game"
    reply = operator(ten_minute_game)
    expect reply
      == "ok end=1 extra=0 phase=waiting running=none stretch=0 red=10:00.000 yellow=10:00.000"
        + " timeout=0:00.000 red_timeouts=2 yellow_timeouts=2 out=none"
    expect status() == reply

    expect operator(ten_minute_game) == "error game_exists"
    expect operator("clear") == "ok"
    expect status() == "error no_game"
  })
}

test "a tie after the last end brings an extra end" {
  with_manual_clock(() => {
    shown = "end extra phase red"
    _ = play([ten_minute_game, "think red", "advance 1:00"])
    expect pick(play(["end", "advance 5:00"]), shown) == "2 0 waiting 9:00.000"
    expect pick(play(["reopen"]), shown) == "1 0 stone 9:00.000"
    expect pick(play(["end", "think red", "end"]), shown) == "2 0 over 9:00.000"
    expect pick(play(["tie"]), shown) == "3 1 waiting 2:00.000"
  })
}

test "a scoreboard sees a timeout run out, with no word from the operator" {
  with_server(() => {
    reply = play([ten_minute_game, "think yellow", "timeout yellow"])
    expect pick(reply, "phase running timeout yellow_timeouts") == "timeout none 1:00.000 1"
    wait(59s)
    expect pick(status(), "phase yellow") == "timeout {pick(reply, "yellow")}"
    wait(1s)
    expect pick(status(), "phase running stretch") == "thinking yellow 2"
  })
}

test "the log's times count from `new`, through every phase" {
  with_manual_clock(() => {
    _ = play([
      ten_minute_game,
      "advance 7:00",
      "abandon",
      ten_minute_game,
      "advance 0:05",
      "think red",
    ])
    _ = play(["timeout red", "advance 1:10", "end", "advance 2:00", "think yellow", "advance 0:01"])
    expect operator("log").lines() == [
      "ok stretches=3 now=3:16.000",
      "stretch=1 end=1 team=red length=0:00.000 start=0:05.000 stop=0:05.000",
      "stretch=2 end=1 team=red length=0:10.000 start=1:05.000 stop=1:15.000",
      "stretch=3 end=2 team=yellow length=0:01.000 start=3:15.000 stop=none",
    ]
  })
}

// These tests run the real main on a simulated network and clock, so a wait takes no time.
import server/scenarios { checkpoint, move_clock, send_sigterm, wait, write_bytes }
import ./millis
import ./scene {
  operator, pick, play, send, status, ten_minute_game, token, with_manual_clock, with_server,
}

with scenarios

test "a scoreboard sees the game that the operator set up, until it's cleared" {
  with_server(() => {
    expect status() == "error no_game"
    reply = operator(ten_minute_game)
    expect reply
      == "ok end=1 extra=0 phase=waiting running=none stretch=0 red=10:00.000 yellow=10:00.000"
        + " timeout=0:00.000 red_timeouts=2 yellow_timeouts=2 out=none"
    expect status() == reply

    expect operator(ten_minute_game) == "error game_exists"
    expect operator("clear") == "ok"
    expect status() == "error no_game"
  })
}

test "a clock follows elapsed time, and not the machine's date" {
  with_server(() => {
    _ = operator(ten_minute_game)
    think_sent = Clock.monotonic()
    expect pick(operator("think red"), "phase running stretch") == "thinking red 1"
    think_answered = Clock.monotonic()
    move_clock(each(1h, -1h))
    wait(20s)
    throw_sent = Clock.monotonic()
    expect pick(operator("throw"), "phase running") == "stone none"
    throw_answered = Clock.monotonic()

    // A command takes effect after it's sent and before it's answered.
    wait(20s)
    used = 600_000 - (millis.parse(pick(status(), "red")) else panic("red has no time"))
    expect (throw_sent - think_answered).ms() <= used <= (throw_answered - think_sent).ms()
    expect pick(status(), "yellow") == "10:00.000"
  })
}

test "a manual clock moves only when it's advanced" {
  with_manual_clock(() => {
    _ = play([ten_minute_game, "think red"])
    wait(20s)
    expect pick(status(), "red") == "10:00.000"
    expect pick(operator("advance 1:02.5"), "red yellow") == "8:57.500 10:00.000"
    expect operator("advance 16666666666:40") == "error bad_arguments"
  })
}

test "the real clock can't be advanced" {
  with_server(() => {
    _ = operator(ten_minute_game)
    expect operator("advance 0:01") == "error real_clock"
  })
}

test "a tie after the last end brings an extra end" {
  with_manual_clock(() => {
    shown = "end extra phase red"
    _ = play([ten_minute_game, "think red", "advance 1:00"])
    expect pick(play(["end", "advance 5:00"]), shown) == "2 0 waiting 9:00.000"
    expect pick(play(["reopen"]), shown) == "1 0 stone 9:00.000"
    expect pick(play(["end", "think red", "end"]), shown) == "2 0 over 9:00.000"
    expect pick(play(["tie"]), shown) == "3 1 waiting 2:00.000"
  })
}

test "a scoreboard sees a timeout run out, with no word from the operator" {
  with_server(() => {
    reply = play([ten_minute_game, "think yellow", "timeout yellow"])
    expect pick(reply, "phase running timeout yellow_timeouts") == "timeout none 1:00.000 1"
    wait(59s)
    expect pick(status(), "phase yellow") == "timeout {pick(reply, "yellow")}"
    wait(1s)
    expect pick(status(), "phase running stretch") == "thinking yellow 2"
  })
}

test "the status says who has run out" {
  with_manual_clock(() => {
    first = each("red", "yellow")
    second = if first == "red" { "yellow" } else { "red" }
    expect pick(play([ten_minute_game, "think {first}", "advance 10:02"]), "{first} out")
      == "-0:02.000 {first}"
    expect pick(play(["think {second}", "advance 10:00"]), "out") == "both"
  })
}

test "the operator finds a stretch in the log, and moves it" {
  with_manual_clock(() => {
    _ = play([
      ten_minute_game,
      "think red",
      "advance 9:00",
      "throw",
      "think red",
      "advance 1:30.25",
    ])
    expect pick(play(["end"]), "red yellow out") == "-0:30.250 10:00.000 red"
    expect operator("log").lines() == [
      "ok stretches=2 now=10:30.250",
      "stretch=1 end=1 team=red length=9:00.000 start=0:00.000 stop=9:00.000",
      "stretch=2 end=1 team=red length=1:30.250 start=9:00.000 stop=10:30.250",
    ]
    expect pick(play(["move 2 yellow"]), "red yellow out") == "1:00.000 8:29.750 none"
  })
}

test "the log's times count from `new`, through every phase" {
  with_manual_clock(() => {
    _ = play([
      ten_minute_game,
      "advance 7:00",
      "abandon",
      ten_minute_game,
      "advance 0:05",
      "think red",
    ])
    _ = play(["timeout red", "advance 1:10", "end", "advance 2:00", "think yellow", "advance 0:01"])
    expect operator("log").lines() == [
      "ok stretches=3 now=3:16.000",
      "stretch=1 end=1 team=red length=0:00.000 start=0:05.000 stop=0:05.000",
      "stretch=2 end=1 team=red length=0:10.000 start=1:05.000 stop=1:15.000",
      "stretch=3 end=2 team=yellow length=0:01.000 start=3:15.000 stop=none",
    ]
  })
}

test "a scoreboard can't change anything" {
  with_server(() => {
    before = operator(ten_minute_game)
    others = "clear,advance 0:01,think red,throw,timeout red,end,tie,reopen,move 1 red,log"
      + ",retime 1 stop -0:01,insert red 0:00 0:01,move timeout red,abandon"
    for line in "{ten_minute_game},{others}".split(',') {
      expect send("scoreboard", line) == "error not_operator"
    }

    expect status() == before
  })
}

test "a wrong token closes the connection, and the lines after it aren't run" {
  with_server(() => {
    reply = write_bytes("stranger", "login {token}x\n{ten_minute_game}\n", 1s)
    expect reply.bytes() == "error bad_token\n"
    expect reply.is_closed()
    expect status() == "error no_game"
  })
}

test "an operator stays logged in through a typing mistake and a long break" {
  with_server(() => {
    expect operator("thnik red") == "error unknown_command"
    wait(15m, jumps: 10)
    expect operator(ten_minute_game).starts_with("ok")
  })
}

test "a stranger's line that isn't a command closes the connection, and no more are run" {
  with_server(() => {
    reply = write_bytes("stranger", "hello\nstatus\n", 1s)
    expect reply.bytes() == "error unknown_command\n"
    expect reply.is_closed()
  })
}

test "a line that's too long closes the connection" {
  with_server(() => {
    reply = write_bytes("stranger", "status{" ".repeat(1_019)}\n", 1s)
    expect reply.bytes() == "error line_too_long\n"
    expect reply.is_closed()
  })
}

test "a shutdown doesn't wait for an idle client" {
  with_server(() => {
    _ = status()
    since = checkpoint()
    send_sigterm()
    expect since.exit_codes() == [0]
    expect checkpoint().at - since.at < 1000
  })
}

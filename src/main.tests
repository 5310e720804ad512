// What main decides: which clock the server runs on, and how it shuts down.
import server/scenarios { checkpoint, move_clock, send_sigterm, wait }
import ./millis
import ./scene { operator, pick, play, status, ten_minute_game, with_manual_clock, with_server }

with scenarios

test "a clock follows elapsed time, and not the machine's date" {
  with_server(() => {
    _ = operator(ten_minute_game)
    think_sent = Clock.monotonic()
    expect pick(operator("think red"), "phase running stretch") == "thinking red 1"
    think_answered = Clock.monotonic()
    move_clock(each(1h, -1h))
    wait(20s)
    throw_sent = Clock.monotonic()
    expect pick(operator("throw"), "phase running") == "stone none"
    throw_answered = Clock.monotonic()

    // A command takes effect after it's sent and before it's answered.
    wait(20s)
    used = 600_000 - (millis.parse(pick(status(), "red")) else panic("red has no time"))
    expect (throw_sent - think_answered).ms() <= used <= (throw_answered - think_sent).ms()
    expect pick(status(), "yellow") == "10:00.000"
  })
}

test "a manual clock moves only when it's advanced" {
  with_manual_clock(() => {
    _ = play([ten_minute_game, "think red"])
    wait(20s)
    expect pick(status(), "red") == "10:00.000"
    expect pick(operator("advance 1:02.5"), "red yellow") == "8:57.500 10:00.000"
    expect operator("advance 16666666666:40") == "error bad_arguments"
  })
}

test "the real clock can't be advanced" {
  with_server(() => {
    _ = operator(ten_minute_game)
    expect operator("advance 0:01") == "error real_clock"
  })
}

test "a shutdown doesn't wait for an idle client" {
  with_server(() => {
    _ = status()
    since = checkpoint()
    send_sigterm()
    expect since.exit_codes() == [0]
    expect checkpoint().at - since.at < 1000
  })
}

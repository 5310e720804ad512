// An operator corrects late and missed presses, on the whole server.
import tasks
import server/scenarios
import ./scene { log_in, operator, pick, play, send, status, with_manual_clock }

with scenarios

const short_game =
  "new ends=2 time=1:00 extra_time=0:30 timeouts=1 extra_timeouts=1 timeout_length=1:00"

// An earlier game has moved the server's clock, so its time isn't game time.
fn with_game(scenario: fn()) {
  with_manual_clock(() => {
    _ = play([short_game, "advance 7:00", "clear", short_game])
    scenario()
  })
}

// Sends lines that all have to succeed, and checks these fields of the last reply.
fn expect_shown(lines: [Str], fields: Str) {
  reply = play(lines)
  for field in fields.words() {
    name = field.cut('=').0
    expect "{name}={pick(reply, name)}" == field
  }
}

fn expect_refused(lines: [Str], refusal: Str) {
  before = (status(), operator("log"))
  for line in lines { expect operator(line) == "error {refusal}" }
  expect (status(), operator("log")) == before
}

fn last_log_line() -> Text {
  operator("log").lines().last() else panic("the log is empty")
}

test "a late throw" {
  with_game(() => {
    expect_shown(["think red", "advance 1:10", "throw"], "red=-0:10.000 out=red")
    expect_shown(["retime 1 stop -0:10"], "red=0:00.000 out=red")
    expect_shown(["retime 1 stop -0:15"], "phase=stone red=0:15.000 yellow=1:00.000 out=none")
    expect operator("log").lines() == [
      "ok stretches=1 now=1:10.000",
      "stretch=1 end=1 team=red length=0:45.000 start=0:00.000 stop=0:45.000",
    ]
  })
}

test "a late think" {
  with_game(() => {
    _ = play(["think red", "advance 0:20", "throw", "advance 0:40", "think yellow", "advance 0:05"])
    expect_shown(["retime 2 start -0:15"], "running=yellow yellow=0:40.000")
    expect_refused(["retime 2 stop -0:01"], "still_running")
    expect_refused(["retime 2 start -0:25.001"], "overlap")
    expect_refused(["retime 2 start +0:20.001"], "negative_length")
    expect_shown(["retime 2 start -0:25"], "yellow=0:15.000")
    _ = play(["advance 0:01"])
    expect last_log_line() == "stretch=2 end=1 team=yellow length=0:46.000 start=0:20.000 stop=none"
  })
}

test "a timeout holds just the time that it ran" {
  with_game(() => {
    _ = play(["think red", "timeout red", "advance 0:10", each("think yellow", "think red")])
    _ = play(["advance 0:05"])
    expect_refused(["retime 1 stop +0:00.001", "retime 2 start -0:00.001"], "overlap")
    _ = play(["retime 2 start +0:05", "retime 2 start -0:05"])

    // One that's cut short at once is in nobody's way.
    _ = play(["timeout yellow", "throw", "advance 0:05", "retime 2 stop +0:05"])
  })
}

test "the largest shifts are refused like any others" {
  with_game(() => {
    _ = play(["think red", "advance 0:10", "throw"])
    most = "16666666666:40"
    expect_refused(["retime 1 start +{most}", "retime 1 stop -{most}"], "negative_length")
    expect_refused(["retime 1 start -{most}", "retime 1 stop +{most}"], "outside_end")
    expect_refused(["retime 1 stop +{most}.001"], "bad_arguments")
  })
}

test "when operators retime two stretches into one gap at once, only one gets it" {
  with_game(() => {
    _ = play(["think red", "advance 0:10", "throw", "advance 0:10", "think yellow", "advance 0:10"])
    lines = ["retime 1 stop +0:06", "retime 2 start -0:06"]
    for i in 0..2 { log_in("operator-{i}") }
    replies = simulate(only: [], () => tasks.map_index(2, i => send("operator-{i}", lines[i])))
    expect replies.count(reply => reply == "error overlap") == 1
    expect pick(status(), "red yellow") is "0:44.000 0:50.000" | "0:50.000 0:44.000"
  })
}

// Several operators send their commands at once, which have to take effect one at a time.
import tasks
import server/scenarios
import ./scene {
  log_in, one_minute_game, operator, pick, play, send, status, ten_minute_game, with_manual_clock,
  with_one_minute_game,
}

with scenarios

// Sends each line from an operator of its own, all at once, and returns their replies.
fn race(lines: [Str]) -> List<Text> {
  for i in 0..lines.size { log_in("operator-{i}") }

  // With `only: []` there are no faults, and `simulate` just tries different orders.
  simulate(only: [], () => tasks.map_index(lines.size, i => send("operator-{i}", lines[i])))
}

test "when operators start both clocks at once, only one runs" {
  with_manual_clock(() => {
    _ = operator(ten_minute_game)
    _ = race(["think red", "think yellow", "think red"])

    expect pick(operator("advance 0:10"), "running red yellow") is "red 9:50.000 10:00.000"
      | "yellow 10:00.000 9:50.000"
  })
}

test "when operators call the same timeout at once, the team pays for one" {
  with_manual_clock(() => {
    _ = play([ten_minute_game, "think red"])
    replies = race(["timeout red"; 3])
    expect replies.count(reply => reply == "error no_clock_running") == 2
    expect pick(status(), "red_timeouts") == "1"
  })
}

test "when operators make the same correction at once, the time moves once" {
  with_manual_clock(() => {
    _ = play([ten_minute_game, "think red", "advance 0:30", "throw"])
    replies = race(["move 1 yellow"; 2])
    expect replies.count(reply => reply == "error already_charged") == 1
    expect pick(status(), "red yellow") == "10:00.000 9:30.000"
  })
}

test "when operators insert the same thinking at once, it's charged once" {
  with_one_minute_game(() => {
    _ = play(["advance 0:10", "think red"])
    replies = race(["insert yellow 0:00 0:10"; 3])
    expect replies.count(reply => reply == "error overlap") == 2
    expect pick(status(), "yellow") == "0:50.000"
  })
}

test "when operators retime two stretches into one gap at once, only one gets it" {
  with_one_minute_game(() => {
    _ = play(["think red", "advance 0:10", "throw", "advance 0:10", "think yellow", "advance 0:10"])
    replies = race(["retime 1 stop +0:06", "retime 2 start -0:06"])
    expect replies.count(reply => reply == "error overlap") == 1
    expect pick(status(), "red yellow") is "0:44.000 0:50.000" | "0:50.000 0:44.000"
  })
}

test "when operators move the same timeout at once, it moves once" {
  with_one_minute_game(() => {
    _ = play(["abandon", one_minute_game.replace(" timeouts=1", " timeouts=3")])
    _ = play(["think red", "timeout yellow", "think red", "timeout yellow"])
    replies = race(["move timeout red"; 3])
    expect replies.count(reply => reply == "error already_charged") == 2
    expect pick(status(), "red_timeouts yellow_timeouts") == "2 2"
  })
}

test "when one operator moves a timeout to a team as another calls its last, only one is accepted" {
  with_one_minute_game(() => {
    _ = play(["think red", "timeout yellow", "think red"])
    replies = race(["move timeout red", "timeout red"])
    expect replies.count(reply => reply.starts_with("ok")) == 1
    expect pick(status(), "phase red_timeouts yellow_timeouts") is "thinking 0 1" | "timeout 0 0"
  })
}

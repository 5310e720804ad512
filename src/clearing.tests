// Which commands discard a game, and when.
import server/scenarios
import ./scene {
  expect_refused, expect_shown, one_minute_game, operator, pick, play, send, status,
  with_one_minute_game,
}

with scenarios

test "a game can be abandoned in every phase" {
  with_one_minute_game(() => {
    lines = ["think red", "timeout red", "throw", "end", "think yellow", "end", "tie"]
    _ = play(lines[..each(0..=lines.size)])
    expect operator("abandon") == "ok"
    expect status() == "error no_game"
    expect pick(operator(one_minute_game), "phase stretch") == "waiting 0"
  })
}

test "an abandoned timeout starts no clock" {
  with_one_minute_game(() => {
    _ = play(["think red", "timeout red", "advance 0:30", "abandon", one_minute_game])
    expect_shown(
      ["advance 1:00"],
      "phase=waiting running=none stretch=0 timeout=0:00.000 red_timeouts=1",
    )
    expect operator("log") == "ok stretches=0 now=1:00.000"
  })
}

test "a scoreboard can't discard a game, and nor can a mistyped line" {
  with_one_minute_game(() => {
    _ = play(["think red"])
    expect_refused(["abandon now"], "bad_arguments")
    for line in ["abandon", "clear"] { expect send("scoreboard", line) == "error not_operator" }
    expect pick(status(), "running") == "red"
  })
}

test "a stray `clear` leaves a live game alone" {
  with_one_minute_game(() => {
    _ = play(["think red", "advance 0:10"])
    expect_refused(["clear"], "game_in_play")
    expect pick(status(), "running stretch red") == "red 1 0:50.000"
    for line in ["timeout red", "throw", "end"] {
      _ = play([line])
      expect_refused(["clear"], "game_in_play")
    }

    expect operator("abandon") == "ok"
    expect status() == "error no_game"
  })
}

test "a game stays in play when all its thinking is refunded" {
  with_one_minute_game(() => {
    expect_shown(["think red", "advance 0:10", "retime 1 start +0:10"], "running=red red=1:00.000")
    expect_refused(["clear"], "game_in_play")
    expect_shown(["advance 0:05"], "red=0:55.000")
  })
}

test "`clear` works before a clock has started, with no game, and after the last end" {
  with_one_minute_game(() => {
    _ = play(["advance 0:10"])
    for line in ["clear", "clear", "abandon"] {
      expect operator(line) == "ok"
      expect status() == "error no_game"
    }

    _ = play([one_minute_game, "think red", "end", "think yellow", "end"])
    expect operator("clear") == "ok"
    expect status() == "error no_game"
  })
}

test "`tie` or `reopen` puts a finished game back in play" {
  with_one_minute_game(() => {
    _ = play(["think red", "end", "think yellow", "end", each("tie", "reopen")])
    expect_refused(["clear"], "game_in_play")
  })
}

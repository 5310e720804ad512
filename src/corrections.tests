// An operator corrects late, missed and mistaken presses, on the whole server.
import server/scenarios
import ./scene {
  expect_refused, expect_shown, one_minute_game, operator, pick, play, send, ten_minute_game,
  with_manual_clock, with_one_minute_game,
}

with scenarios

fn last_log_line() -> Text {
  operator("log").lines().last() else panic("the log is empty")
}

// ## Moving a stretch

test "the operator finds a stretch in the log, and moves it" {
  with_manual_clock(() => {
    _ = play([
      ten_minute_game,
      "think red",
      "advance 9:00",
      "throw",
      "think red",
      "advance 1:30.25",
    ])
    expect pick(play(["end"]), "red yellow out") == "-0:30.250 10:00.000 red"
    expect operator("log").lines() == [
      "ok stretches=2 now=10:30.250",
      "stretch=1 end=1 team=red length=9:00.000 start=0:00.000 stop=9:00.000",
      "stretch=2 end=1 team=red length=1:30.250 start=9:00.000 stop=10:30.250",
    ]
    expect pick(play(["move 2 yellow"]), "red yellow out") == "1:00.000 8:29.750 none"
  })
}

test "a turn that a timeout split takes two moves" {
  with_one_minute_game(() => {
    _ = play(["think red", "advance 0:40", "timeout red", "advance 1:30"])
    expect_shown(["throw"], "stretch=2 red=-0:10.000 out=red")
    expect_shown(["move 1 yellow"], "red=0:30.000 yellow=0:20.000 out=none")
    expect_shown(["move 2 yellow"], "red=1:00.000 yellow=-0:10.000 out=yellow")
  })
}

test "if a timeout finishes before a stretch is moved back, the next stretch needs moving too" {
  with_one_minute_game(() => {
    _ = play(["think red", "advance 0:10", "timeout red", "advance 0:59"])
    _ = play(["move 1 yellow", "advance 0:02"])
    expect_shown(["move 1 red"], "running=yellow stretch=2 red=0:50.000 yellow=0:59.000")
    expect_shown(["move 2 red"], "running=red stretch=2 red=0:49.000 yellow=1:00.000")
  })
}

// ## Retiming and inserting

test "a late throw" {
  with_one_minute_game(() => {
    expect_shown(["think red", "advance 1:10", "throw"], "red=-0:10.000 out=red")
    expect_shown(["retime 1 stop -0:10"], "red=0:00.000 out=red")
    expect_shown(["retime 1 stop -0:15"], "phase=stone red=0:15.000 yellow=1:00.000 out=none")
    expect operator("log").lines() == [
      "ok stretches=1 now=1:10.000",
      "stretch=1 end=1 team=red length=0:45.000 start=0:00.000 stop=0:45.000",
    ]
  })
}

test "a late think" {
  with_one_minute_game(() => {
    _ = play(["think red", "advance 0:20", "throw", "advance 0:40", "think yellow", "advance 0:05"])
    expect_shown(["retime 2 start -0:15"], "running=yellow yellow=0:40.000")
    expect_refused(["retime 2 stop -0:01"], "still_running")
    expect_refused(["retime 2 start -0:25.001"], "overlap")
    expect_refused(["retime 2 start +0:20.001"], "negative_length")
    expect_shown(["retime 2 start -0:25"], "yellow=0:15.000")
    _ = play(["advance 0:01"])
    expect last_log_line() == "stretch=2 end=1 team=yellow length=0:46.000 start=0:20.000 stop=none"
  })
}

test "a missed throw, so that red's clock ran through yellow's turn" {
  with_one_minute_game(() => {
    _ = play(["think red", "advance 1:15", "throw", "advance 0:25", "think red", "advance 0:05"])
    expect_shown(["retime 1 stop -0:55"], "red=0:35.000 out=none")
    _ = play(["insert yellow 0:45 1:15"])
    expect_shown(["advance 0:02"], "running=red stretch=2 red=0:33.000 yellow=0:30.000")
    expect last_log_line()
      == "stretch=3 end=1 team=yellow length=0:30.000 start=0:45.000 stop=1:15.000"
    expect_shown(["move 3 red"], "running=red stretch=2 red=0:03.000 yellow=1:00.000")
    expect_shown(["move 2 yellow"], "running=yellow stretch=2 red=0:10.000 yellow=0:53.000")
    expect_shown(["retime 3 stop +0:25"], "red=-0:15.000 out=red")
    expect_refused(["insert red 0:19.999 0:30"], "overlap")
  })
}

test "corrections during a timeout" {
  with_one_minute_game(() => {
    _ = play(["think red", "advance 0:20", "timeout red", "advance 0:10"])
    expect_refused(["retime 1 stop +0:01", "insert yellow 0:25 0:30"], "overlap")
    expect_shown(
      ["retime 1 stop -0:08", "insert yellow 0:12 0:20"],
      "phase=timeout running=none stretch=1 red=0:48.000 yellow=0:52.000 timeout=0:50.000",
    )
    expect_shown(["advance 0:55"], "running=red stretch=3 red=0:43.000 yellow=0:52.000")
    expect_refused(["retime 3 start -0:00.001"], "overlap")
  })
}

test "the edges of an end" {
  with_one_minute_game(() => {
    _ = play(["think red", "advance 0:10", "throw", "advance 0:20", "end", "advance 0:30"])
    expect_refused(["retime 1 stop +0:20.001", "insert yellow 0:40 0:50"], "outside_end")
    _ = play(["reopen"])
    expect_shown(["insert yellow 0:40 0:50"], "end=1 phase=stone stretch=1 yellow=0:50.000")
    expect pick(last_log_line(), "stretch end") == "2 1"
    expect_refused(["retime 2 stop +0:10.001", "retime 1 start -0:00.001"], "outside_end")
  })
}

test "an insert can't lie across two ends" {
  with_one_minute_game(() => {
    _ = play(["think red", "throw", "advance 0:20", "end", "advance 0:20", "think yellow"])
    expect_refused(["insert red 0:10 0:30"], "outside_end")
    expect_shown(
      ["insert red 0:10 0:20", "insert red 0:20 0:30"],
      "running=yellow stretch=2 red=0:40.000",
    )
    expect operator("log").lines()[3..].map(line => pick(line, "stretch end")) == ["3 1", "4 2"]
  })
}

test "`reopen` takes in the wait before a tie" {
  with_one_minute_game(() => {
    _ = play(["think red", "end", "think yellow", "advance 0:10", "end"])
    _ = play(["advance 0:20", "tie", "advance 0:10"])
    expect_refused(["insert red 0:15 0:35"], "outside_end")
    expect_shown(
      ["reopen", "insert red 0:15 0:35"],
      "end=2 extra=0 phase=stone red=0:40.000 yellow=0:50.000",
    )
    expect_shown(["end", "tie"], "end=3 extra=1 red=0:30.000 yellow=0:30.000")
  })
}

test "corrections during an extra end" {
  with_one_minute_game(() => {
    _ = play(["think red", "advance 0:10", "end", "think yellow", "advance 1:05", "throw"])
    _ = play(["advance 0:25", "end", "advance 1:00", "tie", "advance 0:10", "think red"])
    clocks = "red=0:26.000 yellow=0:30.000"
    expect_shown(["advance 0:04"], "{clocks} out=yellow")
    expect_shown(["retime 2 stop -0:25"], "{clocks} out=none")
    expect_shown(["insert red 0:50 1:40"], "{clocks} out=red")
    expect_shown(["retime 4 stop -0:00.001"], "{clocks} out=none")
    expect_refused(["insert yellow 1:50 2:00", "retime 3 start -0:10.001"], "outside_end")
    expect_shown(["retime 3 start -0:10"], "red=0:16.000")
  })
}

test "a clock that should never have run, and refusals" {
  with_one_minute_game(() => {
    _ = play(["think red", "advance 0:10", "throw"])
    expect_shown(["retime 1 stop -0:10"], "stretch=1 red=1:00.000")
    expect_shown(["advance 0:05", "insert yellow 0:00 0:15"], "yellow=0:45.000")
    expect_refused(["retime 1 stop +0:01"], "overlap")
    expect_refused(["retime 3 stop -0:01"], "no_such_stretch")
    expect_refused(["retime 1 stop 0:01", "retime 1 stop +0:00"], "bad_arguments")
    expect_refused(["retime 1 middle +0:01", "insert red 0:05 0:05"], "bad_arguments")
    expect send("scoreboard", "retime 2 stop -0:01") == "error not_operator"
  })
}

test "`reopen` goes back to the latest stretch's end, and not to an inserted one's" {
  with_one_minute_game(() => {
    _ = play(["advance 0:10", "think red", "end", "think yellow", "end", "insert red 0:00 0:10"])
    expect_shown(["reopen"], "end=2 phase=stone stretch=2")
  })
}

test "a timeout holds just the time that it ran" {
  with_one_minute_game(() => {
    _ = play(["think red", "timeout red", "advance 0:10", each("think yellow", "think red")])
    _ = play(["advance 0:05"])
    expect_refused(["retime 1 stop +0:00.001", "retime 2 start -0:00.001"], "overlap")
    _ = play(["retime 2 start +0:05", "retime 2 start -0:05"])

    // One that's cut short at once is in nobody's way.
    _ = play(["timeout yellow", "throw", "advance 0:05", "retime 2 stop +0:05"])
  })
}

test "the largest shifts are refused like any others" {
  with_one_minute_game(() => {
    _ = play(["think red", "advance 0:10", "throw"])
    most = "16666666666:40"
    expect_refused(["retime 1 start +{most}", "retime 1 stop -{most}"], "negative_length")
    expect_refused(["retime 1 start -{most}", "retime 1 stop +{most}"], "outside_end")
    expect_refused(["retime 1 stop +{most}.001"], "bad_arguments")
  })
}

// ## Moving a timeout

test "a timeout for the wrong team, noticed at once" {
  with_one_minute_game(() => {
    _ = play(["think red", "advance 0:20", "timeout yellow", "advance 0:10"])
    expect operator("move timeout red")
      == "ok end=1 extra=0 phase=timeout running=none stretch=1 red=0:40.000 yellow=1:00.000"
        + " timeout=0:50.000 red_timeouts=0 yellow_timeouts=1 out=none"
    expect_shown(["advance 0:55"], "running=red stretch=2 red=0:35.000")
  })
}

test "a timeout for the wrong team, noticed an end later" {
  with_one_minute_game(() => {
    _ = play(["think red", "advance 0:10", "timeout yellow", "advance 0:30", "throw", "end"])
    _ = play(["think yellow", "advance 0:05"])
    expect_refused(["timeout yellow"], "no_timeouts_left")
    expect operator("move timeout red")
      == "ok end=2 extra=0 phase=thinking running=yellow stretch=2 red=0:50.000 yellow=0:55.000"
        + " timeout=0:00.000 red_timeouts=0 yellow_timeouts=1 out=none"
    expect_shown(["timeout yellow"], "phase=timeout red_timeouts=0 yellow_timeouts=0")
  })
}

test "after a timeout that was moved, the same clock starts again" {
  with_one_minute_game(() => {
    expect_shown(
      ["think yellow", "timeout yellow", "move timeout red", "advance 1:05"],
      "running=yellow stretch=2 red=1:00.000 yellow=0:55.000 red_timeouts=0 yellow_timeouts=1",
    )
  })
}

test "only the latest timeout moves" {
  with_one_minute_game(() => {
    _ = play(["abandon", one_minute_game.replace(" timeouts=1", " timeouts=3")])
    _ = play(["think red", "timeout red", "advance 1:05", "timeout yellow"])
    expect_refused(["move timeout yellow"], "already_charged")
    expect_shown(["move timeout red"], "red_timeouts=1 yellow_timeouts=3")
    expect_shown(["move timeout yellow"], "red_timeouts=2 yellow_timeouts=2")
  })
}

test "a timeout is moved after the last end, and back" {
  with_one_minute_game(() => {
    _ = play(["think red", "advance 0:10", "timeout red", "advance 0:05", "end"])
    at_the_finish = play(["think yellow", "advance 0:05", "end"])
    log = operator("log")
    expect_shown(
      ["move timeout yellow"],
      "phase=over red=0:50.000 yellow=0:55.000 red_timeouts=1 yellow_timeouts=0",
    )
    expect operator("log") == log
    expect operator("move timeout red") == at_the_finish
    expect operator("log") == log
  })
}

test "a timeout is moved in an extra end" {
  with_one_minute_game(() => {
    _ = play(["think red", "end", "think yellow", "end", "tie"])
    _ = play(["think red", "advance 0:04", "timeout yellow"])
    expect operator("move timeout red")
      == "ok end=3 extra=1 phase=timeout running=none stretch=3 red=0:26.000 yellow=0:30.000"
        + " timeout=1:00.000 red_timeouts=0 yellow_timeouts=1 out=none"
  })
}

test "refusals to move a timeout" {
  with_one_minute_game(() => {
    _ = play(["think red"])
    expect_refused(["move timeout red"], "no_such_timeout")
    expect_refused(["move timeout", "move timeout blue", "move timeout 1 red"], "bad_arguments")
    _ = play(["timeout red"])
    expect send("scoreboard", "move timeout yellow") == "error not_operator"
    expect_refused(["move timeout red"], "already_charged")
    _ = play(["abandon"])
    expect_refused(["move timeout yellow"], "no_game")
    _ = play([one_minute_game])
    expect_refused(["move timeout yellow"], "no_such_timeout")
  })
}

test "moving a timeout doesn't give a team more than it's allowed" {
  with_one_minute_game(() => {
    _ = play(["think red", "timeout red", "advance 1:05", "timeout yellow"])
    expect_refused(["move timeout red"], "no_timeouts_left")
  })
}

// ## Slips that can't be undone, and the ways round them

test "after a mistaken `end` that can't be reopened, leaving out the next gets back in step" {
  with_one_minute_game(() => {
    _ = play(["think red", "advance 0:10", "end", "think yellow", "advance 0:05", "throw"])
    expect_refused(["reopen"], "nothing_to_reopen")
    expect_shown(["think red", "advance 0:10"], "end=2 extra=0 red=0:40.000 yellow=0:55.000")
    expect_shown(["end"], "end=2 phase=over")
  })
}

test "thinking during a timeout that nobody called can't be charged" {
  with_one_minute_game(() => {
    expect_shown(["think red", "timeout red", "advance 0:40", "think red"], "red=1:00.000")
    expect_refused(
      ["retime 1 stop +0:40", "retime 2 start -0:40", "insert red 0:00 0:40"],
      "overlap",
    )
  })
}

test "a retime refunds the rest of a timeout that was cut short, and acts again if it's repeated" {
  with_one_minute_game(() => {
    _ = play(["think red", "timeout red", "advance 0:05", "think red", "advance 2:00"])
    expect_shown(["retime 2 start +0:55"], "running=red red=-0:05.000")
    expect_shown(["retime 2 start +0:55"], "red=0:50.000")
    expect_shown(["retime 2 start -0:55"], "red=-0:05.000")
  })
}

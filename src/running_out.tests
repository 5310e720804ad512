// Who has run out, as the status tells it, and who did so first, as the log's first line does.
import server/scenarios
import ./scene {
  operator, pick, play, status, ten_minute_game, with_manual_clock, with_one_minute_game,
}

with scenarios

// Sends lines that all have to succeed, and returns the first line of the log.
fn heading_after(lines: [Str]) -> Text {
  _ = play(lines)
  operator("log").cut('\n').0
}

test "the status says who has run out" {
  with_manual_clock(() => {
    first = each("red", "yellow")
    second = if first == "red" { "yellow" } else { "red" }
    expect pick(play([ten_minute_game, "think {first}", "advance 10:02"]), "{first} out")
      == "-0:02.000 {first}"
    expect pick(play(["think {second}", "advance 10:00"]), "out") == "both"
  })
}

test "the log says who ran out first once both teams are out" {
  with_one_minute_game(() => {
    expect heading_after(["think red", "advance 1:10", "think yellow"])
      == "ok stretches=2 now=1:10.000"
    expect heading_after(["advance 1:05"]) == "ok stretches=2 now=2:15.000 first_out=red"
    expect status().ends_with(" out=both")
  })
}

test "game time decides who ran out first, and not a stretch's number" {
  with_one_minute_game(() => {
    _ = play(["advance 2:00", "think red", "advance 1:00", "throw"])
    expect heading_after(["insert yellow 0:30 1:30"])
      == "ok stretches=2 now=3:00.000 first_out=yellow"
    expect heading_after(["retime 2 stop -0:01"]) == "ok stretches=2 now=3:00.000"
    expect heading_after(["think yellow", "advance 0:01"])
      == "ok stretches=3 now=3:01.000 first_out=red"
  })
}

test "the teams may run out in different allowances" {
  with_one_minute_game(() => {
    _ = play(["think red", "advance 0:59", "think yellow", "advance 0:10", "end"])
    _ = play(["think red", "end", "tie"])
    expect heading_after(["think yellow", "advance 0:30", "think red", "advance 0:30"])
      == "ok stretches=5 now=2:09.000 first_out=yellow"
    expect heading_after(["move 2 red"]) == "ok stretches=5 now=2:09.000 first_out=red"
  })
}

test "the teams may run out in different extra ends" {
  with_one_minute_game(() => {
    _ = play(["think red", "end", "think red", "end", "tie", "think yellow", "advance 0:30", "end"])
    expect heading_after(["tie", "think red", "advance 0:45", "end"])
      == "ok stretches=4 now=1:15.000 first_out=yellow"
    expect heading_after(["move 3 red"]) == "ok stretches=4 now=1:15.000"
    expect heading_after(["move 4 yellow"]) == "ok stretches=4 now=1:15.000 first_out=red"
  })
}

test "a team may run out first by a millisecond" {
  with_one_minute_game(() => {
    (first, second) = each(("red", "yellow"), ("yellow", "red"))
    _ = play(["think {second}", "advance 0:59.999", "think {first}", "advance 1:00"])
    expect heading_after(["think {second}", "advance 0:00.001"])
      == "ok stretches=3 now=2:00.000 first_out={first}"
  })
}

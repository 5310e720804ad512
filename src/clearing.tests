// Which commands discard a game, and when.
import server/scenarios
import ./scene { expect_refused, operator, pick, play, send, short_game, status, with_game }

with scenarios

test "a game can be abandoned in every phase" {
  with_game(() => {
    lines = ["think red", "timeout red", "throw", "end", "think yellow", "end", "tie"]
    _ = play(lines[..each(0..=lines.size)])
    expect operator("abandon") == "ok"
    expect status() == "error no_game"
    expect pick(operator(short_game), "phase stretch") == "waiting 0"
  })
}

test "a scoreboard can't discard a game, and nor can a mistyped line" {
  with_game(() => {
    _ = play(["think red"])
    expect_refused(["abandon now"], "bad_arguments")
    for line in ["abandon", "clear"] { expect send("scoreboard", line) == "error not_operator" }
    expect pick(status(), "running") == "red"
  })
}

const settings = "ends=8 time=30:00 extra_time=4:30 timeouts=2 extra_timeouts=1 timeout_length=1:00"

test "a game's settings can come in any order" {
  rules = Rules {
    ends: 8,
    time: 1_800_000,
    extra_time: 270_000,
    timeouts: 2,
    extra_timeouts: 1,
    timeout_length: 60_000,
  }

  expect parse("new {settings}") == :command(:new(rules))
  expect parse("new {settings.words().list().reversed().join("  ")}") == :command(:new(rules))
}

test "a setting that's missing, repeated, unknown or out of range is refused" {
  wrong = each("", "ends=8 ends=8", "time=1:00", "rounds=8", "ends=0", "ends=101", "ends=-1")
  expect parse("new {settings.replace("ends=8", wrong)}") fails :bad_arguments
}

expect parse("new {settings.replace("30:00", "0:00")}") fails :bad_arguments
expect parse("think yellow") == :command(:think(:yellow))
expect parse("think blue") fails :bad_arguments
expect parse("think red yellow") fails :bad_arguments
expect parse("move 12 red") == :command(:move(12, :red))
expect parse("move red 12") fails :bad_arguments
expect parse("move 99999999999999999999 red") fails :bad_arguments
expect parse("move timeout yellow") == :command(:move_timeout(:yellow))
expect parse("move red timeout") fails :bad_arguments
expect parse("retime 12 start -0:02.5") == :command(:retime(12, :start, -2_500))
expect parse("retime 1 stop +1:00") == :command(:retime(1, :stop, 60_000))
expect parse("retime 1 stop") fails :bad_arguments
expect parse("retime -1 stop +1:00") fails :bad_arguments

expect parse("insert red 0:45 1:15")
  == :command(:insert(:red, Span { start: 45_000, stop: 75_000 }))

expect parse("insert red 1:15 0:45") fails :bad_arguments
expect parse("insert red -0:01 0:45") fails :bad_arguments
expect parse("insert blue 0:45 1:15") fails :bad_arguments
expect parse("clear all") fails :bad_arguments
expect parse("abandon") == :command(:abandon)
expect parse("") fails :unknown_command
expect parse([0xff]) fails :unknown_command

test "no line makes the parser panic" (line: List<u8>) {
  _ = parse(line) catch _ { return }
}

test "any settings are read as they were written" (rules: Rules) {
  line = "new ends={rules.ends} time={millis.format(rules.time)}"
    + " extra_time={millis.format(rules.extra_time)} timeouts={rules.timeouts}"
    + " extra_timeouts={rules.extra_timeouts} timeout_length={millis.format(rules.timeout_length)}"
  expect parse(line) == :command(:new(rules))
}

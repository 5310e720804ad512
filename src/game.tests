const rules = Rules {
  ends: 2,
  time: 1_000,
  extra_time: 100,
  timeouts: 2,
  extra_timeouts: 1,
  timeout_length: 50,
}

fn Game.pass(edit self, time: Millis) { @advance_to(@now + time) }

// The team thinks for that long, and throws.
fn Game.shot(edit self, team: Team, time: Millis) {
  @think(team)
  @pass(time)
  @throw()
}

fn Game.clocks(self) -> (Int, Int) { (@time_left(:red, @end), @time_left(:yellow, @end)) }

fn Game.timeout_counts(self) -> (Int, Int) { (@timeouts_left(:red), @timeouts_left(:yellow)) }

// The team calls a timeout, and cuts it short with a throw.
fn Game.shot_with_timeout(edit self, team: Team) {
  @think(team)
  @call_timeout(team)
  @throw()
}

// Red thinks for 300 in each regular end and yellow for 200, in stretches 1 to 4.
fn tied_game() -> Game {
  var game = Game(rules, 0)
  for _ in 0..2 {
    game.shot(:red, 300)
    game.shot(:yellow, 200)
    game.finish_end()
  }

  game.tie()
  game
}

test "both clocks rest before the first shot and while a stone moves" {
  var game = Game(rules, 7)
  game.pass(500)
  game.shot(:red, 30)
  game.pass(500)
  game.shot(:yellow, 45)
  game.pass(500)
  expect game.clocks() == (970, 955)
}

test "starting one clock stops the other" {
  var game = Game(rules, 0)
  game.think(:red)
  game.pass(10)
  expect game.think(:red) fails :already_thinking
  game.think(:yellow)
  game.pass(25)
  expect game.clocks() == (990, 975)
}

test "a stone can't be thrown unless a team is thinking" {
  var game = Game(rules, 0)
  expect game.throw() fails :no_clock_running
  game.shot(:red, 1)
  expect game.throw() fails :no_clock_running
}

test "finishing an end stops the clock, and the next end draws on the same allowance" {
  var game = Game(rules, 0)
  game.think(:red)
  game.pass(10)
  game.finish_end()
  expect game.finish_end() fails :between_ends
  expect game.tie() fails :ends_remain
  game.pass(500)
  game.shot(:red, 5)
  expect game.end == 2 and game.clocks() == (985, 1_000)
}

test "each extra end has a fresh allowance" {
  var game = tied_game()
  expect game.end == 3 and game.clocks() == (100, 100)
  game.shot(:red, 60)
  expect game.clocks() == (40, 100)
  game.finish_end()
  expect game.think(:red) fails :game_over
  game.tie()
  expect game.end == 4 and game.clocks() == (100, 100)
}

test "reopening takes back the finish of an end, and a tie with it" {
  var game = tied_game()
  game.reopen_end()
  expect game.end == 2 and game.clocks() == (400, 600)
  expect game.reopen_end() fails :nothing_to_reopen
}

test "there's no end after the hundredth" {
  var game = Game(rules, 0)
  for end in 1..=100 {
    if end > 2 { game.tie() }
    game.shot(:red, 1)
    game.finish_end()
  }

  expect game.tie() fails :game_full
}

test "both clocks rest in a timeout, and the interrupted one starts again when it's up" {
  var game = Game(rules, 0)
  game.think(:red)
  game.pass(10)
  game.call_timeout(each(Team.all))
  game.pass(49)
  expect game.clocks() == (990, 1_000) and game.timeout_clock() == 1
  game.pass(8)
  expect game.clocks() == (983, 1_000) and game.running() == :red
}

test "a throw or the finish of the end cuts a timeout short, and no clock starts afterward" {
  var game = Game(rules, 0)
  game.think(:red)
  game.call_timeout(:red)
  if each(true, false) { game.throw() } else { game.finish_end() }
  game.pass(500)
  expect game.clocks() == (1_000, 1_000) and game.timeout_clock() == 0
}

test "a team's timeouts last for all of regular play, and each extra end has its own" {
  var game = Game(rules, 0)
  for (allowed, yellow_has) in [(2, 2), (0, 2), (1, 1), (1, 1)] {
    if game.phase is :over { game.tie() }
    expect game.call_timeout(:red) fails :no_clock_running
    game.think(:red)
    for _ in 0..allowed {
      game.call_timeout(:red)
      game.think(:red)
    }

    expect game.call_timeout(:red) fails :no_timeouts_left
    expect game.timeouts_left(:yellow) == yellow_has
    game.finish_end()
  }
}

test "a team is out from the instant that its clock reaches zero, and the clock runs on" {
  var game = Game(rules, 0)
  game.think(:red)
  game.pass(999)
  expect not game.has_run_out(:red)
  game.pass(1)
  expect game.has_run_out(:red) and not game.has_run_out(:yellow)
  game.pass(30)
  expect game.clocks() == (-30, 1_000)
}

test "time saved earlier is no help in an extra end, and the next doesn't undo running out" {
  var game = tied_game()
  game.shot(:yellow, 100)
  expect game.has_run_out(:yellow)
  game.finish_end()
  game.tie()
  expect game.clocks() == (100, 100) and game.has_run_out(:yellow)
}

test "a correction can clear one team and put the other out" {
  var game = Game(rules, 0)
  for (team, time) in [(Team.red, 600), (Team.yellow, 550), (Team.red, 450)] {
    game.shot(team, time)
  }

  expect game.has_run_out(:red) and not game.has_run_out(:yellow)
  game.move_stretch(3, :yellow)
  expect game.clocks() == (400, 0)
  expect game.has_run_out(:yellow) and not game.has_run_out(:red)
}

test "a correction to regular play can put a team out, but leaves the extra end's clocks alone" {
  var game = tied_game()
  game.shot(:red, 30)
  game.move_stretch(2, :red)
  expect not game.has_run_out(:red)
  game.move_stretch(4, :red)
  expect game.has_run_out(:red) and game.clocks() == (70, 100)
}

test "a correction to an extra end leaves regular play and other extra ends alone" {
  var game = tied_game()
  game.shot(:red, 30)
  game.finish_end()
  game.tie()
  game.move_stretch(5, :yellow)
  expect [2, 3, 4].map(end => game.time_left(:red, end)) == [400, 100, 100]
  expect [2, 3, 4].map(end => game.time_left(:yellow, end)) == [600, 70, 100]
}

test "correcting the latest stretch changes whose clock runs on, even across a timeout" {
  var game = Game(rules, 0)
  game.think(:red)
  game.pass(10)
  has_timeout = each(false, true)
  if has_timeout { game.call_timeout(:yellow) }
  game.move_stretch(1, :yellow)
  game.pass(if has_timeout { 55 } else { 5 })
  expect game.clocks() == (1_000, 985)
}

test "a correction that's repeated, or names no stretch, is refused" {
  var game = tied_game()
  game.move_stretch(1, :yellow)
  expect game.move_stretch(1, :yellow) fails :already_charged
  expect game.move_stretch(each(0, 5, Int.min_value()), :red) fails :no_such_stretch
}

test "the latest timeout changes hands, and runs on with the time that it had left" {
  var game = Game(rules, 0)
  expect game.move_timeout(:red) fails :no_such_timeout
  game.shot_with_timeout(:red)
  game.think(:yellow)
  game.call_timeout(:yellow)
  game.pass(20)
  expect game.move_timeout(:yellow) fails :already_charged
  game.move_timeout(:red)
  expect game.timeout_counts() == (0, 2) and game.timeout_clock() == 30
  game.pass(35)
  expect game.running() == :yellow and game.clocks() == (1_000, 995)
}

test "a timeout can't be moved to a team that had used up its own, even once it has fresh ones" {
  var game = Game(rules, 0)
  for team in [Team.red, Team.red, Team.yellow] { game.shot_with_timeout(team) }
  expect game.move_timeout(:red) fails :no_timeouts_left
  game.finish_end()
  game.shot(:red, 1)
  game.finish_end()
  game.tie()
  expect game.timeout_counts() == (1, 1)
  expect game.move_timeout(:red) fails :no_timeouts_left
}

test "a timeout from regular play is paid for there, and not in the extra end" {
  extra_timeouts = each(0, 1)
  var game = Game(Rules { ..rules, ends: 1, extra_timeouts }, 0)
  game.shot_with_timeout(:yellow)
  game.finish_end()
  game.tie()
  game.move_timeout(:red)
  expect game.timeout_counts() == (extra_timeouts, extra_timeouts)
  game.reopen_end()
  expect game.timeout_counts() == (1, 2)
}

test "a timeout from one extra end is paid for there, and not in the next" {
  var game = tied_game()
  game.shot_with_timeout(:yellow)
  game.finish_end()
  game.tie()
  game.move_timeout(:red)
  expect game.timeout_counts() == (1, 1)
  game.reopen_end()
  expect game.timeout_counts() == (0, 1)
  game.shot_with_timeout(:yellow)
  expect game.move_timeout(:red) fails :no_timeouts_left
}

test "an insert leaves room for the stretch that follows a timeout" {
  var game = Game(rules, 0)
  game.pass(10)
  for _ in 0..4_997 { game.shot(:red, 0) }
  game.think(:red)
  game.call_timeout(:red)
  game.insert(:yellow, Span { start: 0, stop: 1 })
  expect game.insert(:yellow, Span { start: 1, stop: 2 }) fails :game_full
  expect game.insert(:yellow, Span { start: 0, stop: 2 }) fails :overlap
  if each(true, false) {
    game.pass(50)
    expect game.running() == :red and game.latest == 5_000
  } else {
    game.throw()
    game.insert(:yellow, Span { start: 1, stop: 2 })
  }

  expect game.stretches.size == 5_000
  expect game.insert(:yellow, Span { start: 2, stop: 3 }) fails :game_full
}

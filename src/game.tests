const rules = Rules { ends: 2, time: 1_000, extra_time: 100 }

fn Game.pass(edit self, time: Millis) { @advance_to(@now + time) }

// The team thinks for that long, and throws.
fn Game.shot(edit self, team: Team, time: Millis) {
  @think(team)
  @pass(time)
  @throw()
}

fn Game.clocks(self) -> (Int, Int) { (@time_left(:red, @end), @time_left(:yellow, @end)) }

// Red thinks for 300 in each regular end and yellow for 200, in stretches 1 to 4.
fn tied_game() -> Game {
  var game = Game(rules, 0)
  for _ in 0..2 {
    game.shot(:red, 300)
    game.shot(:yellow, 200)
    game.finish_end()
  }

  game.tie()
  game
}

test "both clocks rest before the first shot and while a stone moves" {
  var game = Game(rules, 7)
  game.pass(500)
  game.shot(:red, 30)
  game.pass(500)
  game.shot(:yellow, 45)
  game.pass(500)
  expect game.clocks() == (970, 955)
}

test "starting one clock stops the other" {
  var game = Game(rules, 0)
  game.think(:red)
  game.pass(10)
  expect game.think(:red) fails :already_thinking
  game.think(:yellow)
  game.pass(25)
  expect game.clocks() == (990, 975)
}

test "a stone can't be thrown unless a team is thinking" {
  var game = Game(rules, 0)
  expect game.throw() fails :no_clock_running
  game.shot(:red, 1)
  expect game.throw() fails :no_clock_running
}

test "finishing an end stops the clock, and the next end draws on the same allowance" {
  var game = Game(rules, 0)
  game.think(:red)
  game.pass(10)
  game.finish_end()
  expect game.finish_end() fails :between_ends
  expect game.tie() fails :ends_remain
  game.pass(500)
  game.shot(:red, 5)
  expect game.end == 2 and game.clocks() == (985, 1_000)
}

test "each extra end has a fresh allowance" {
  var game = tied_game()
  expect game.end == 3 and game.clocks() == (100, 100)
  game.shot(:red, 60)
  expect game.clocks() == (40, 100)
  game.finish_end()
  expect game.think(:red) fails :game_over
  game.tie()
  expect game.end == 4 and game.clocks() == (100, 100)
}

test "reopening takes back the finish of an end, and a tie with it" {
  var game = tied_game()
  game.reopen_end()
  expect game.end == 2 and game.clocks() == (400, 600)
  expect game.reopen_end() fails :nothing_to_reopen
}

test "there's no end after the hundredth" {
  var game = Game(rules, 0)
  for end in 1..=100 {
    if end > 2 { game.tie() }
    game.shot(:red, 1)
    game.finish_end()
  }

  expect game.tie() fails :game_full
}

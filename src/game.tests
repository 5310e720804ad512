const rules = Rules { ends: 2, time: 1_000 }

fn Game.pass(edit self, time: Millis) { @advance_to(@now + time) }

// The team thinks for that long, and throws.
fn Game.shot(edit self, team: Team, time: Millis) {
  @think(team)
  @pass(time)
  @throw()
}

fn Game.clocks(self) -> (Int, Int) { (@time_left(:red), @time_left(:yellow)) }

test "both clocks rest before the first shot and while a stone moves" {
  var game = Game(rules, 7)
  game.pass(500)
  game.shot(:red, 30)
  game.pass(500)
  game.shot(:yellow, 45)
  game.pass(500)
  expect game.clocks() == (970, 955)
}

test "starting one clock stops the other" {
  var game = Game(rules, 0)
  game.think(:red)
  game.pass(10)
  expect game.think(:red) fails :already_thinking
  game.think(:yellow)
  game.pass(25)
  expect game.clocks() == (990, 975)
}

test "a stone can't be thrown unless a team is thinking" {
  var game = Game(rules, 0)
  expect game.throw() fails :no_clock_running
  game.shot(:red, 1)
  expect game.throw() fails :no_clock_running
}

// Reading the clocks: whose is running, and the time and the timeouts that each team has left.
part of game

pub fn Game.running(self) -> Team? {
  claim every team: Team { (result == team) == @is_thinking(team) }

  if @phase is :thinking { @stretches[@latest - 1].team } else { none }
}

// Whether the stretch with that number is still growing.
pub fn Game.is_running(self, number: Int) -> Bool { @phase is :thinking and number == @latest }

// What's left of the allowance that `end` draws on. It's negative if the team has gone over.
pub fn Game.time_left(self, team: Team, end: End) -> Int {
  claim if end <= @rules.ends { result == @rules.time - @charged(team, 1, @rules.ends) }
  claim if end > @rules.ends { result == @rules.extra_time - @charged(team, end, end) }

  period = @rules.period_of(end)
  period.time - @stretches.sum(stretch => {
    if stretch.team == team and period.has(stretch.end) { stretch.span.length() } else { 0 }
  })
}

// How many more timeouts the team may call, in regular play or in the current extra end.
pub fn Game.timeouts_left(self, team: Team) -> Int {
  claim if @end <= @rules.ends {
    result == @rules.timeouts - @timeouts_taken(team, 1, @rules.ends)
  }

  claim if @end > @rules.ends {
    result == @rules.extra_timeouts - @timeouts_taken(team, @end, @end)
  }

  claim result >= 0

  @timeouts_left_in(team, @end)
}

// What's left of the timeouts that `end` draws on.
fn Game.timeouts_left_in(self, team: Team, end: End) -> Int {
  period = @rules.period_of(end)
  period.timeouts - @timeouts.count(timeout => timeout.team == team and period.has(timeout.end))
}

// How much longer the current timeout lasts, or 0 if there isn't one.
pub fn Game.timeout_clock(self) -> Int {
  claim 0 <= result <= @rules.timeout_length
  claim (result > 0) == (@phase is :timeout)

  if @phase is :timeout { @timeout_ends - @game_time() } else { 0 }
}

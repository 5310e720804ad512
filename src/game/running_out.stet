// Who has run out of time, and who did so first.
part of game

// This is worked out from the stretches each time, so a correction can set it or clear it.
pub fn Game.has_run_out(self, team: Team) -> Bool {
  claim result
    == (@charged(team, 1, @rules.ends) >= @rules.time
      or any end in @rules.ends + 1..=max_ends { @charged(team, end, end) >= @rules.extra_time })

  @first_used_up(team) is not none
}

// The earliest period whose time the team has used up.
fn Game.first_used_up(self, team: Team) -> Period? {
  // The regular ends share one allowance, so the last of them stands for all of regular play, even
  // before it's reached. Each extra end so far follows it.
  for end in @rules.ends..=max(@rules.ends, @end) {
    invariant if end > @rules.ends { @charged(team, 1, @rules.ends) < @rules.time }
    invariant every earlier in @rules.ends + 1..end {
      @charged(team, earlier, earlier) < @rules.extra_time
    }

    if @time_left(team, end) <= 0 { return @rules.period_of(end) }
  }

  none
}

// If both teams are out, returns the one that used up an allowance at the earlier game time.
pub fn Game.first_out(self) -> Team? {
  claim (result is not none) == (@has_run_out(:red) and @has_run_out(:yellow))

  // No team forfeits unless it was out before the other was, so there are no ties.
  claim if result is some(loser) {
    every winner: Team, time: Int {
      if winner != loser and @was_out_by(winner, time) { @was_out_by(loser, time - 1) }
    }
  }

  red = try @ran_out_at(:red)
  yellow = try @ran_out_at(:yellow)
  if red < yellow { :red } else { :yellow }
}

// The game time at which the team first used up an allowance. Ends follow one another, so that's in
// the earliest allowance that it used up.
fn Game.ran_out_at(self, team: Team) -> Millis? {
  claim (result is not none) == @has_run_out(team)
  claim if result is some(out) {
    every time: Int { @was_out_by(team, time) == (time >= out) }
  }

  claim if result is some(out) {
    any stretch in @stretches { stretch.team == team and stretch.span.covers(out - 1) }
  }

  period = try @first_used_up(team)
  out = @used_up_at(team, period)

  // Until then, later ends had been charged nothing, and earlier ones too little.
  prove every stretch in @stretches {
    if stretch.end > period.last { stretch.span.start >= out }
  }

  prove every time: Int, later: Int {
    if time < out and later > period.last { charged_by(@stretches, team, later, later, time) == 0 }
  }

  prove every time: Int, first: Int, last: Int {
    charged_by(@stretches, team, first, last, time) <= @charged(team, first, last)
  }

  out
}

// Inserts and retimes leave the stretches in no order, so this searches the game time by halves.
fn Game.used_up_at(self, team: Team, period: Period) -> Millis {
  proved require @charged(team, period.first, period.last) >= period.time
  claim every time: Int {
    (charged_by(@stretches, team, period.first, period.last, time) >= period.time)
      == (time >= result)
  }

  claim any stretch in @stretches {
    stretch.team == team and period.has(stretch.end) and stretch.span.covers(result - 1)
  }

  var early: Millis = 0, late = @game_time()
  while late - early > 1 {
    invariant charged_by(@stretches, team, period.first, period.last, early) < period.time
    invariant charged_by(@stretches, team, period.first, period.last, late) >= period.time

    middle = (early + late) / 2
    if @used_by(team, period, middle) < period.time { early = middle } else { late = middle }
  }

  late
}

// How much of that allowance the team had used by that game time.
fn Game.used_by(self, team: Team, period: Period, time: Millis) -> Int {
  claim result == charged_by(@stretches, team, period.first, period.last, time)

  @stretches.sum(stretch => {
    if stretch.team == team and period.has(stretch.end) { stretch.span.length_by(time) } else { 0 }
  })
}

// For claims: the record shows that the team had used up an allowance by that game time.
spec fn Game.was_out_by(self, team: Team, time: Int) -> Bool {
  charged_by(@stretches, team, 1, @rules.ends, time) >= @rules.time
    or any end in @rules.ends + 1..=max_ends {
      charged_by(@stretches, team, end, end, time) >= @rules.extra_time
    }
}

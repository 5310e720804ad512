// The terms that the claims about a game are written in. None of these ever runs. A term that only
// one part uses is in that part.
//
// Some look like copies of the code. Keep them apart from it, or one slip would change both.
part of game

// ## About one game

// All that a team has been charged in the ends from `first` to `last`.
pub spec fn Game.charged(self, team: Team, first: Int, last: Int) -> Int {
  @stretches.sum(stretch => {
    if stretch.team == team and first <= stretch.end <= last { stretch.span.length() } else { 0 }
  })
}

// The team's timeouts in the ends from `first` to `last`.
pub spec fn Game.timeouts_taken(self, team: Team, first: Int, last: Int) -> Int {
  @timeouts.count(timeout => timeout.team == team and first <= timeout.end <= last)
}

// The team's clock runs.
pub spec fn Game.is_thinking(self, team: Team) -> Bool {
  @phase is :thinking and @latest_stretch()?.team == team
}

// The end that the latest stretch was in, or 0.
spec fn Game.latest_end_played(self) -> Int {
  if @phase is :waiting { @end - 1 } else { @end }
}

// The span lies wholly in that end.
spec fn Game.lies_in(self, span: Span, end: Int) -> Bool {
  @end_spans.get(end - 1) is some(bounds)
    and bounds.start <= span.start
    and span.stop <= bounds.stop
}

// The span overlaps no timeout, and no stretch but the one with that number.
spec fn Game.is_free_for(self, number: Int, span: Span) -> Bool {
  (every timeout in @timeouts { not span.overlaps(timeout.span) })
    and every index, stretch in @stretches {
      index + 1 == number or not span.overlaps(stretch.span)
    }
}

// ## About a game before and after a change

// Nobody has been charged or refunded anything since `before`.
pub spec fn Game.has_charges_of(self, before: Game) -> Bool {
  every team: Team, first: Int, last: Int {
    @charged(team, first, last) == before.charged(team, first, last)
  }
}

// Each stretch of `before` has kept its number and its end.
pub spec fn Game.keeps_stretches_of(self, before: Game) -> Bool {
  @stretches.size >= before.stretches.size
    and every index, stretch in before.stretches { @stretches[index].end == stretch.end }
}

// Each stretch of `before` has kept its start, and its stop unless it was running.
pub spec fn Game.keeps_edges_of(self, before: Game) -> Bool {
  @stretches.size >= before.stretches.size and every index, stretch in before.stretches {
    was_running = before.phase is :thinking and index + 1 == before.latest
    growth = if was_running { @now - before.now } else { 0 }
    span = @stretches[index].span
    span.start == stretch.span.start and span.stop == stretch.span.stop + growth
  }
}

// Each timeout of `before` has kept its end, and grown just by the time that it ran.
pub spec fn Game.keeps_timeouts_of(self, before: Game) -> Bool {
  @timeouts.size >= before.timeouts.size and every index, timeout in before.timeouts {
    is_latest = index == before.timeouts.size - 1
    growth = if is_latest { min(@now - before.now, before.timeout_clock()) } else { 0 }
    kept = @timeouts[index]
    kept.end == timeout.end
      and kept.span.start == timeout.span.start
      and kept.span.stop == timeout.span.stop + growth
  }
}

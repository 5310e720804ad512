// The four ways to correct a game's record.
part of game

// For claims: every allowance but the one that `end` draws on is as it was in `before`.
//
// This is the brief's rule that a correction to regular play leaves extra-end allowances untouched.
// Each correction to a stretch claims it.
spec fn Game.has_other_allowances_of(self, before: Game, end: End) -> Bool {
  every team: Team, other: End {
    if other != end and max(other, end) > @rules.ends {
      @time_left(team, other) == before.time_left(team, other)
    }
  }
}

// Charges a stretch to `team`, in place of the other. Stretches are numbered from 1. If it's the
// one that's running, or that a timeout interrupted, it's also `team`'s clock that runs on.
pub fn Game.move_stretch(edit self, number: Int, team: Team) {
  claim succeeds == (1 <= number <= old @stretches.size and old @stretches[number - 1].team != team)
  claim identical(self, Game { ..old self, stretches: @stretches })

  // No other stretch changes hands, and none is added.
  claim @stretches.size == old @stretches.size
  claim if succeeds {
    every index, stretch in old @stretches {
      @stretches[index].team == if index == number - 1 { team } else { stretch.team }
    }
  }

  // Exactly that time moves across, in the end where it was spent.
  claim if succeeds {
    moved = old @stretches[number - 1]
    every each_team: Team, first: Int, last: Int {
      amount = if first <= moved.end <= last { moved.span.length() } else { 0 }
      @charged(each_team, first, last) - (old self).charged(each_team, first, last)
        == if each_team == team { amount } else { -amount }
    }
  }

  // No time is lost or made up, in any allowance.
  claim every end: End {
    @time_left(:red, end) + @time_left(:yellow, end)
      == (old self).time_left(:red, end) + (old self).time_left(:yellow, end)
  }

  // Only that end's allowance changes, so a correction to regular play touches no extra end's.
  claim if succeeds {
    @has_other_allowances_of(old self, old @stretches[number - 1].end)
  }

  if not (1 <= number <= @stretches.size) { fail Refusal.no_such_stretch }
  if @stretches[number - 1].team == team { fail Refusal.already_charged }
  @stretches[number - 1].team = team
}

// Counts the latest timeout as `team`'s, in place of the other's. If it's running, it runs on.
pub fn Game.move_timeout(edit self, team: Team) {
  spec before = old self

  // Nobody's thinking time changes, nor any stretch, the phase, the end or the timeout's clock.
  claim identical(self, Game { ..before, timeouts: @timeouts })
  claim @has_charges_of(before) and @timeout_clock() == before.timeout_clock()

  // It gets the first refusal that applies. If none does, just that timeout changes hands.
  claim if before.timeouts.last() is some(was) {
    is_used_up = if was.end <= @rules.ends {
      before.timeouts_taken(team, 1, @rules.ends) >= @rules.timeouts
    } else {
      before.timeouts_taken(team, was.end, was.end) >= @rules.extra_timeouts
    }

    if was.team == team {
      fails :already_charged
    } else if is_used_up {
      fails :no_timeouts_left
    } else {
      succeeds and @timeouts == before.timeouts[..@timeouts.size - 1] + [Timeout { ..was, team }]
    }
  } else {
    fails :no_such_timeout
  }

  // One team pays for one timeout and the other gets one back, in the end where it was called.
  claim if succeeds and before.timeouts.last() is some(was) {
    every each_team: Team, first: Int, last: Int {
      amount = if first <= was.end <= last { 1 } else { 0 }
      @timeouts_taken(each_team, first, last) - before.timeouts_taken(each_team, first, last)
        == if each_team == team { amount } else { -amount }
    }
  }

  timeout = @timeouts.last() else fail Refusal.no_such_timeout
  if timeout.team == team { fail Refusal.already_charged }
  if @timeouts_left_in(team, timeout.end) <= 0 { fail Refusal.no_timeouts_left }
  @timeouts[@timeouts.size - 1].team = team
}

// Moves one edge of a stretch. A running stretch runs on.
pub fn Game.retime(edit self, number: Int, edge: Edge, shift: Shift) {
  spec before = old self
  claim identical(self, Game { ..before, stretches: @stretches })
  claim @stretches.size == before.stretches.size
  claim every index, stretch in before.stretches {
    if index + 1 != number { @stretches[index] == stretch }
  }

  // It gets the first refusal that applies. If none does, just that edge moves, by just that much.
  claim if before.stretches.get(number - 1) is some(was) {
    start = was.span.start + if edge is :start { shift } else { 0 }
    stop = was.span.stop + if edge is :stop { shift } else { 0 }
    bounds = before.end_spans[was.end - 1]
    if edge is :stop and before.phase is :thinking and number == before.latest {
      fails :still_running
    } else if stop < start {
      fails :negative_length
    } else if start < bounds.start or stop > bounds.stop {
      fails :outside_end
    } else if not before.is_free_for(number, Span { start, stop }) {
      fails :overlap
    } else {
      succeeds and @stretches[number - 1] == Stretch { ..was, span: Span { start, stop } }
    }
  } else {
    fails :no_such_stretch
  }

  // The team's time changes by exactly the difference, and only in that end's allowance.
  claim if succeeds {
    was = before.stretches[number - 1]
    @adds_charge_to(before, was.team, was.end, if edge is :stop { shift } else { -shift })
  }

  claim if succeeds {
    @has_other_allowances_of(before, before.stretches[number - 1].end)
  }

  if not (1 <= number <= @stretches.size) { fail Refusal.no_such_stretch }
  if edge is :stop and @is_running(number) { fail Refusal.still_running }
  stretch = @stretches[number - 1]
  (start, stop) = match edge {
    :start => (stretch.span.start + shift, Int(stretch.span.stop))
    :stop => (Int(stretch.span.start), stretch.span.stop + shift)
  }

  if stop < start { fail Refusal.negative_length }
  if not @end_spans[stretch.end - 1].holds(start, stop) { fail Refusal.outside_end }
  span = Span { start, stop }
  if @would_overlap(number, span) { fail Refusal.overlap }
  @stretches[number - 1].span = span
  proof lengths_fit(@stretches, before.game_time())
}

// Records thinking that no clock caught. The new stretch takes the next number.
pub fn Game.insert(edit self, team: Team, span: NonemptySpan) {
  spec before = old self
  spec number = before.stretches.size + 1
  claim identical(self, Game { ..before, stretches: @stretches })

  // It gets the first refusal that applies.
  claim if not any end in 1..=before.latest_end_played() { before.lies_in(span, end) } {
    fails :outside_end
  } else if not before.is_free_for(number, span) {
    fails :overlap
  } else if number + (if before.phase is :timeout { 1 } else { 0 }) > max_stretches {
    fails :game_full
  } else {
    succeeds
  }

  // It belongs to the end that it lies in, and only that end's allowance pays for it.
  claim if succeeds {
    end = @stretches[number - 1].end
    @stretches == before.stretches + [Stretch { team, end, span }]
      and before.lies_in(span, end)
      and @adds_charge_to(before, team, end, span.stop - span.start)
  }

  claim if succeeds { @has_other_allowances_of(before, @stretches[number - 1].end) }

  played = @end_spans[..@latest_stretch()?.end else 0]
  index = played.find_where(end => end.holds(span.start, span.stop)) else fail Refusal.outside_end
  if @would_overlap(@stretches.size + 1, span) { fail Refusal.overlap }
  reserved = if @phase is :timeout { 1 } else { 0 }  // for the stretch that follows it
  if @stretches.size + reserved >= max_stretches { fail Refusal.game_full }
  @stretches.push(Stretch { team, end: index + 1, span })
  proof lengths_fit(@stretches, before.game_time())
}

// Whether a timeout or another stretch is in the way of giving stretch `number` that span.
fn Game.would_overlap(self, number: Int, span: Span) -> Bool {
  claim result == not @is_free_for(number, span)

  for index, stretch in @stretches {
    if index + 1 != number and span.overlaps(stretch.span) { return true }
  }

  @timeouts.any(timeout => span.overlaps(timeout.span))
}

// For claims: since `before`, the team has been charged `amount` more in that end, and that's all.
spec fn Game.adds_charge_to(self, before: Game, team: Team, end: End, amount: Int) -> Bool {
  every each_team: Team, first: Int, last: Int {
    @charged(each_team, first, last) - before.charged(each_team, first, last)
      == if each_team == team and first <= end <= last { amount } else { 0 }
  }
}

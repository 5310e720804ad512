// One game's clocks, and the rules for changing them. Nothing here reads a real clock.
//
// A game keeps no totals. It records each stretch of thinking, and works the clocks out from those.
must only panic explicitly

part game/clocks, game/running_out, game/passing_time, game/play

import ./allowances { End, Period, Rules, max_ends }
import ./millis { Millis, Shift }
import ./refusal { Refusal }
import ./span { NonemptySpan, Span }
import ./stretch { Edge, Stretch, Team, charged_by, lengths_fit, one_at_a_time }

// This quota is far beyond any real game, which has about 16 stretches in each of 10 ends.
pub const max_stretches = 5_000

// The span is the time that it has actually run.
data Timeout { team: Team, end: End, span: Span }

pub type Phase =
  | waiting   // The end hasn't begun.
  | thinking  // The latest stretch is still growing.
  | stone     // A stone has been thrown.
  | timeout   // The latest stretch was interrupted.
  | over      // The last end is over, unless the operator declares a tie.

pub type Game {
  pub readonly rules: Rules,
  pub readonly started: Millis,
  pub readonly now: Millis,  // Commands take effect at this time, which only `advance_to` moves.
  pub readonly end: End = 1,
  pub readonly phase: Phase = :waiting,
  pub readonly stretches: List<Stretch> = [],
  pub readonly latest: Size = 0,  // the number of the stretch whose clock started last, or 0
  timeouts: List<Timeout> = [],
  timeout_ends: Int = 0,                 // when the latest timeout is up
  end_spans: List<Span> = [Span.at(0)],  // how long each end has lasted, up to the current one
}
  claim @started <= @now
  claim @latest <= @stretches.size

  // Whatever is still going on reaches to now.
  claim @end_spans.size == @end
  claim if @phase is not :over { @end_spans[@end - 1].stop == @game_time() }
  claim if @phase is :thinking { @latest_stretch()?.span.stop == @game_time() }
  claim if @phase is :timeout { @timeouts.last()?.span.stop == @game_time() }

  // Nothing reaches past now, and ends follow one another.
  claim every span in @end_spans { span.stop <= @game_time() }
  claim every timeout in @timeouts { timeout.span.stop <= @game_time() }
  claim every later in 0..@end, earlier in 0..later {
    @end_spans[earlier].stop <= @end_spans[later].start
  }

  // Each stretch lies in its end, and overlaps no other stretch and no timeout.
  claim every stretch in @stretches { @lies_in(stretch.span, stretch.end) }
  claim every index, stretch in @stretches { @is_free_for(index + 1, stretch.span) }

  // Between them, the teams are never charged for more time than has passed.
  claim @stretches.sum(stretch => stretch.span.length()) <= @now - @started
  claim @stretches.size <= max_stretches
  claim every stretch in @stretches { stretch.end <= @latest_end_played() }
  claim (@latest_stretch()?.end else 0) == @latest_end_played()
  claim if @phase is :over { @end >= @rules.ends }

  // No team has more timeouts, or longer ones, than the operator allowed.
  claim every team: Team { @timeouts_taken(team, 1, @rules.ends) <= @rules.timeouts }
  claim every team: Team, end: Int {
    if end > @rules.ends { @timeouts_taken(team, end, end) <= @rules.extra_timeouts }
  }
  claim if @phase is :timeout { @now < @timeout_ends <= @now + @rules.timeout_length }

  // There's room for the stretch that follows a timeout.
  claim if @phase is :timeout { @stretches.size < max_stretches }

  // No timeout is counted against an end that hasn't begun.
  claim every timeout in @timeouts { timeout.end <= @latest_end_played() }

  // A spent timeout stays spent, and neither a command nor passing time moves its finish.
  claim every method { @keeps_timeouts_of(old self) }
  claim every method except [move_timeout] {
    every index, timeout in old @timeouts { @timeouts[index].team == timeout.team }
  }
  claim every method except [call_timeout] {
    @timeouts.size == old @timeouts.size and @timeout_ends == old @timeout_ends
  }

  // Nobody gets a timeout for free, as they would if one were resumed or stretched.
  claim every method {
    if @timeout_clock() > (old self).timeout_clock() { @timeouts.size == old @timeouts.size + 1 }
  }

  // The allowances are fixed, no command moves the time, and only those about ends change the end.
  claim every method { @rules == old @rules and @started == old @started }
  claim every method except [advance_to] { @now == old @now }
  claim every method except [finish_end, tie, reopen_end] { @end == old @end }
  claim every method except [advance_to, finish_end, tie, reopen_end] {
    @end_spans == old @end_spans
  }
  claim every method {
    if fails { identical(self, old self) }
  }

  // A number that the operator read in the log always names the same stretch.
  claim every method { @keeps_stretches_of(old self) }
  claim every method except [retime] { @keeps_edges_of(old self) }
  claim every method except [move_stretch] {
    every index, stretch in old @stretches { @stretches[index].team == stretch.team }
  }
  claim every method except [advance_to, think, move_stretch, retime, insert] {
    @stretches == old @stretches
  }

  // A stretch becomes the latest only when its clock starts.
  claim every method except [advance_to, think] { @latest == old @latest }

pub fn Game.new(rules: Rules, now: Millis) -> Game {
  claim result.rules == rules and result.stretches.is_empty() and result.phase is :waiting
  claim result.end == 1 and result.started == now and result.now == now
  claim every team: Team { result.timeouts_left(team) == rules.timeouts }
  claim result.end_spans == [Span.at(0)]

  Game { rules, started: now, now }
}

// ## Reading the clocks

// For claims: all that a team has been charged in the ends from `first` to `last`.
pub spec fn Game.charged(self, team: Team, first: Int, last: Int) -> Int {
  @stretches.sum(stretch => {
    if stretch.team == team and first <= stretch.end <= last { stretch.span.length() } else { 0 }
  })
}

// For claims: the team's clock runs.
pub spec fn Game.is_thinking(self, team: Team) -> Bool {
  @phase is :thinking and @latest_stretch()?.team == team
}

// For claims: the team's timeouts in the ends from `first` to `last`.
pub spec fn Game.timeouts_taken(self, team: Team, first: Int, last: Int) -> Int {
  @timeouts.count(timeout => timeout.team == team and first <= timeout.end <= last)
}

// For claims: nobody has been charged or refunded anything since `before`.
pub spec fn Game.has_charges_of(self, before: Game) -> Bool {
  every team: Team, first: Int, last: Int {
    @charged(team, first, last) == before.charged(team, first, last)
  }
}

// For claims: each stretch of `before` has kept its number and its end.
pub spec fn Game.keeps_stretches_of(self, before: Game) -> Bool {
  @stretches.size >= before.stretches.size
    and every index, stretch in before.stretches { @stretches[index].end == stretch.end }
}

// For claims: each stretch of `before` has kept its start, and its stop unless it was running.
pub spec fn Game.keeps_edges_of(self, before: Game) -> Bool {
  @stretches.size >= before.stretches.size and every index, stretch in before.stretches {
    was_running = before.phase is :thinking and index + 1 == before.latest
    growth = if was_running { @now - before.now } else { 0 }
    span = @stretches[index].span
    span.start == stretch.span.start and span.stop == stretch.span.stop + growth
  }
}

// For claims: each timeout of `before` has kept its end, and grown just by the time that it ran.
spec fn Game.keeps_timeouts_of(self, before: Game) -> Bool {
  @timeouts.size >= before.timeouts.size and every index, timeout in before.timeouts {
    is_latest = index == before.timeouts.size - 1
    growth = if is_latest { min(@now - before.now, before.timeout_clock()) } else { 0 }
    kept = @timeouts[index]
    kept.end == timeout.end
      and kept.span.start == timeout.span.start
      and kept.span.stop == timeout.span.stop + growth
  }
}

// For claims: the span lies wholly in that end.
spec fn Game.lies_in(self, span: Span, end: Int) -> Bool {
  @end_spans.get(end - 1) is some(bounds)
    and bounds.start <= span.start
    and span.stop <= bounds.stop
}

// For claims: the span overlaps no timeout, and no stretch but the one with that number.
spec fn Game.is_free_for(self, number: Int, span: Span) -> Bool {
  (every timeout in @timeouts { not span.overlaps(timeout.span) })
    and every index, stretch in @stretches {
      index + 1 == number or not span.overlaps(stretch.span)
    }
}

// For claims: since `before`, the team has been charged `amount` more in that end, and that's all.
spec fn Game.adds_charge_to(self, before: Game, team: Team, end: End, amount: Int) -> Bool {
  every each_team: Team, first: Int, last: Int {
    @charged(each_team, first, last) - before.charged(each_team, first, last)
      == if each_team == team and first <= end <= last { amount } else { 0 }
  }
}

// For claims: every allowance but the one that `end` draws on is as it was in `before`.
spec fn Game.has_other_allowances_of(self, before: Game, end: End) -> Bool {
  every team: Team, other: End {
    if other != end and max(other, end) > @rules.ends {
      @time_left(team, other) == before.time_left(team, other)
    }
  }
}

// For claims: the end that the latest stretch was in, or 0.
spec fn Game.latest_end_played(self) -> Int {
  if @phase is :waiting { @end - 1 } else { @end }
}

pub fn Game.latest_stretch(self) -> Stretch? { @stretches.get(@latest - 1) }

fn Game.is_mid_end(self) -> Bool { @phase is not (:waiting | :over) }

// A game is in play from when a clock first starts, between ends too, except while it's over.
pub fn Game.is_in_play(self) -> Bool { @latest > 0 and @phase is not :over }

pub fn Game.game_time(self) -> Millis { @now - @started }

// ## Corrections

// Charges a stretch to `team`, in place of the other. Stretches are numbered from 1. If it's the
// one that's running, or that a timeout interrupted, it's also `team`'s clock that runs on.
pub fn Game.move_stretch(edit self, number: Int, team: Team) {
  claim succeeds == (1 <= number <= old @stretches.size and old @stretches[number - 1].team != team)
  claim identical(self, Game { ..old self, stretches: @stretches })

  // No other stretch changes hands, and none is added.
  claim @stretches.size == old @stretches.size
  claim if succeeds {
    every index, stretch in old @stretches {
      @stretches[index].team == if index == number - 1 { team } else { stretch.team }
    }
  }

  // Exactly that time moves across, in the end where it was spent.
  claim if succeeds {
    moved = old @stretches[number - 1]
    every each_team: Team, first: Int, last: Int {
      amount = if first <= moved.end <= last { moved.span.length() } else { 0 }
      @charged(each_team, first, last) - (old self).charged(each_team, first, last)
        == if each_team == team { amount } else { -amount }
    }
  }

  // No time is lost or made up, in any allowance.
  claim every end: End {
    @time_left(:red, end) + @time_left(:yellow, end)
      == (old self).time_left(:red, end) + (old self).time_left(:yellow, end)
  }

  // A correction to regular play leaves every extra end's allowances untouched.
  claim if succeeds and old @stretches[number - 1].end <= @rules.ends {
    every each_team: Team, end: End {
      if end > @rules.ends {
        @time_left(each_team, end) == (old self).time_left(each_team, end)
      }
    }
  }

  claim if succeeds {
    @has_other_allowances_of(old self, old @stretches[number - 1].end)
  }

  if not (1 <= number <= @stretches.size) { fail Refusal.no_such_stretch }
  if @stretches[number - 1].team == team { fail Refusal.already_charged }
  @stretches[number - 1].team = team
}

// Counts the latest timeout as `team`'s, in place of the other's. If it's running, it runs on.
pub fn Game.move_timeout(edit self, team: Team) {
  spec before = old self

  // Nobody's thinking time changes, nor any stretch, the phase, the end or the timeout's clock.
  claim identical(self, Game { ..before, timeouts: @timeouts })
  claim @has_charges_of(before) and @timeout_clock() == before.timeout_clock()

  // It gets the first refusal that applies. If none does, just that timeout changes hands.
  claim if before.timeouts.last() is some(was) {
    is_used_up = if was.end <= @rules.ends {
      before.timeouts_taken(team, 1, @rules.ends) >= @rules.timeouts
    } else {
      before.timeouts_taken(team, was.end, was.end) >= @rules.extra_timeouts
    }

    if was.team == team {
      fails :already_charged
    } else if is_used_up {
      fails :no_timeouts_left
    } else {
      succeeds and @timeouts == before.timeouts[..@timeouts.size - 1] + [Timeout { ..was, team }]
    }
  } else {
    fails :no_such_timeout
  }

  // One team pays for one timeout and the other gets one back, in the end where it was called.
  claim if succeeds and before.timeouts.last() is some(was) {
    every each_team: Team, first: Int, last: Int {
      amount = if first <= was.end <= last { 1 } else { 0 }
      @timeouts_taken(each_team, first, last) - before.timeouts_taken(each_team, first, last)
        == if each_team == team { amount } else { -amount }
    }
  }

  timeout = @timeouts.last() else fail Refusal.no_such_timeout
  if timeout.team == team { fail Refusal.already_charged }
  if @timeouts_left_in(team, timeout.end) <= 0 { fail Refusal.no_timeouts_left }
  @timeouts[@timeouts.size - 1].team = team
}

// Moves one edge of a stretch. A running stretch runs on.
pub fn Game.retime(edit self, number: Int, edge: Edge, shift: Shift) {
  spec before = old self
  claim identical(self, Game { ..before, stretches: @stretches })
  claim @stretches.size == before.stretches.size
  claim every index, stretch in before.stretches {
    if index + 1 != number { @stretches[index] == stretch }
  }

  // It gets the first refusal that applies. If none does, just that edge moves, by just that much.
  claim if before.stretches.get(number - 1) is some(was) {
    start = was.span.start + if edge is :start { shift } else { 0 }
    stop = was.span.stop + if edge is :stop { shift } else { 0 }
    bounds = before.end_spans[was.end - 1]
    if edge is :stop and before.phase is :thinking and number == before.latest {
      fails :still_running
    } else if stop < start {
      fails :negative_length
    } else if start < bounds.start or stop > bounds.stop {
      fails :outside_end
    } else if not before.is_free_for(number, Span { start, stop }) {
      fails :overlap
    } else {
      succeeds and @stretches[number - 1] == Stretch { ..was, span: Span { start, stop } }
    }
  } else {
    fails :no_such_stretch
  }

  // The team's time changes by exactly the difference, and only in that end's allowance.
  claim if succeeds {
    was = before.stretches[number - 1]
    @adds_charge_to(before, was.team, was.end, if edge is :stop { shift } else { -shift })
  }

  claim if succeeds {
    @has_other_allowances_of(before, before.stretches[number - 1].end)
  }

  if not (1 <= number <= @stretches.size) { fail Refusal.no_such_stretch }
  if edge is :stop and @is_running(number) { fail Refusal.still_running }
  stretch = @stretches[number - 1]
  (start, stop) = match edge {
    :start => (stretch.span.start + shift, Int(stretch.span.stop))
    :stop => (Int(stretch.span.start), stretch.span.stop + shift)
  }

  if stop < start { fail Refusal.negative_length }
  if not @end_spans[stretch.end - 1].holds(start, stop) { fail Refusal.outside_end }
  span = Span { start, stop }
  if @would_overlap(number, span) { fail Refusal.overlap }
  @stretches[number - 1].span = span
  proof lengths_fit(@stretches, @now - @started)
}

// Records thinking that no clock caught. The new stretch takes the next number.
pub fn Game.insert(edit self, team: Team, span: NonemptySpan) {
  spec before = old self
  spec number = before.stretches.size + 1
  claim identical(self, Game { ..before, stretches: @stretches })

  // It gets the first refusal that applies.
  claim if not any end in 1..=before.latest_end_played() { before.lies_in(span, end) } {
    fails :outside_end
  } else if not before.is_free_for(number, span) {
    fails :overlap
  } else if number + (if before.phase is :timeout { 1 } else { 0 }) > max_stretches {
    fails :game_full
  } else {
    succeeds
  }

  // It belongs to the end that it lies in, and only that end's allowance pays for it.
  claim if succeeds {
    end = @stretches[number - 1].end
    @stretches == before.stretches + [Stretch { team, end, span }]
      and before.lies_in(span, end)
      and @adds_charge_to(before, team, end, span.stop - span.start)
  }

  claim if succeeds { @has_other_allowances_of(before, @stretches[number - 1].end) }

  played = @end_spans[..@latest_stretch()?.end else 0]
  index = played.find_where(end => end.holds(span.start, span.stop)) else fail Refusal.outside_end
  if @would_overlap(@stretches.size + 1, span) { fail Refusal.overlap }
  reserved = if @phase is :timeout { 1 } else { 0 }  // for the stretch that follows it
  if @stretches.size + reserved >= max_stretches { fail Refusal.game_full }
  @stretches.push(Stretch { team, end: index + 1, span })
  proof lengths_fit(@stretches, @now - @started)
}

// Whether a timeout or another stretch is in the way of giving stretch `number` that span.
fn Game.would_overlap(self, number: Int, span: Span) -> Bool {
  claim result == not @is_free_for(number, span)

  for index, stretch in @stretches {
    if index + 1 != number and span.overlaps(stretch.span) { return true }
  }

  @timeouts.any(timeout => span.overlaps(timeout.span))
}

// ## No moment is charged twice

// However the record has been corrected, a millisecond that's charged is charged once, has already
// passed, and wasn't in a timeout.
pub proof fn no_moment_is_charged_twice(game: Game, moment: Int) {
  spec charges = game.stretches.count(stretch => stretch.span.covers(moment))
  claim charges <= 1
  claim if charges > 0 { 0 <= moment < game.now - game.started }
  claim if game.timeouts.any(timeout => timeout.span.covers(moment)) { charges == 0 }

  one_at_a_time(game.stretches, moment)
}

// ## Rules about two calls
// Nothing calls these. They're here to be proved.

// It makes no difference how often a game is brought up to date. So what a scoreboard was shown is
// what the next command starts from, and a refused command loses no time.
pub fn time_adds_up(game: Game, sooner: Millis, later: Millis) -> Bool {
  require game.now <= sooner <= later
  claim result

  var in_steps = copy game, at_once = copy game
  in_steps.advance_to(sooner)
  in_steps.advance_to(later)
  at_once.advance_to(later)
  in_steps == at_once
}

// A mistaken correction does no lasting harm.
pub fn moving_back_undoes_a_move(game: Game, number: Int, team: Team) -> Bool {
  claim result

  var changed = copy game
  changed.move_stretch(number, team) catch _ { return true }
  changed.move_stretch(number, game.stretches[number - 1].team) catch _ { return false }
  changed == game
}

// On a real clock, time passes before the opposite shift arrives. It makes no difference.
pub fn shifting_back_undoes_a_retime(
  game: Game,
  number: Int,
  edge: Edge,
  shift: Shift,
  later: Millis,
) -> Bool {
  require game.now <= later
  claim result

  var changed = copy game, untouched = copy game
  changed.retime(number, edge, shift) catch _ { return true }
  changed.advance_to(later)
  changed.retime(number, edge, -shift) catch _ { return false }
  untouched.advance_to(later)
  changed == untouched and (later > game.now or changed == game)
}

// A timeout can be moved back too, even if it has finished in the meantime.
pub fn moving_back_restores_a_timeout(game: Game, team: Team, later: Millis) -> Bool {
  require game.now <= later
  claim result

  var changed = copy game, untouched = copy game
  changed.move_timeout(team) catch _ { return true }
  changed.advance_to(later)
  changed.move_timeout(game.timeouts[game.timeouts.size - 1].team) catch _ { return false }
  untouched.advance_to(later)
  changed == untouched and (later > game.now or changed == game)
}

// A mistaken `end`, or a `tie` after it, only leaves the clocks at rest.
pub fn reopening_undoes_an_end(game: Game, is_tied: Bool) -> Bool {
  claim result

  var changed = copy game
  changed.finish_end() catch _ { return true }
  if is_tied {
    changed.tie() catch _ { return true }
  }

  changed.reopen_end() catch _ { return false }
  changed == Game { ..game, phase: :stone }
}

// One game's clocks, and the rules for changing them. Nothing here reads a real clock.
//
// A game keeps no totals. It records each stretch of thinking, and works the clocks out from those.
must only panic explicitly

part game/clocks, game/running_out, game/passing_time, game/play, game/corrections

import ./allowances { End, Period, Rules, max_ends }
import ./millis { Millis, Shift }
import ./refusal { Refusal }
import ./span { NonemptySpan, Span }
import ./stretch { Edge, Stretch, Team, charged_by, lengths_fit, one_at_a_time }

// This quota is far beyond any real game, which has about 16 stretches in each of 10 ends.
pub const max_stretches = 5_000

// The span is the time that it has actually run.
data Timeout { team: Team, end: End, span: Span }

pub type Phase =
  | waiting   // The end hasn't begun.
  | thinking  // The latest stretch is still growing.
  | stone     // A stone has been thrown.
  | timeout   // The latest stretch was interrupted.
  | over      // The last end is over, unless the operator declares a tie.

pub type Game {
  pub readonly rules: Rules,
  pub readonly started: Millis,
  pub readonly now: Millis,  // Commands take effect at this time, which only `advance_to` moves.
  pub readonly end: End = 1,
  pub readonly phase: Phase = :waiting,
  pub readonly stretches: List<Stretch> = [],
  pub readonly latest: Size = 0,  // the number of the stretch whose clock started last, or 0
  timeouts: List<Timeout> = [],
  timeout_ends: Int = 0,                 // when the latest timeout is up
  end_spans: List<Span> = [Span.at(0)],  // how long each end has lasted, up to the current one
}
  claim @started <= @now
  claim @latest <= @stretches.size

  // Whatever is still going on reaches to now.
  claim @end_spans.size == @end
  claim if @phase is not :over { @end_spans[@end - 1].stop == @game_time() }
  claim if @phase is :thinking { @latest_stretch()?.span.stop == @game_time() }
  claim if @phase is :timeout { @timeouts.last()?.span.stop == @game_time() }

  // Nothing reaches past now, and ends follow one another.
  claim every span in @end_spans { span.stop <= @game_time() }
  claim every timeout in @timeouts { timeout.span.stop <= @game_time() }
  claim every later in 0..@end, earlier in 0..later {
    @end_spans[earlier].stop <= @end_spans[later].start
  }

  // Each stretch lies in its end, and overlaps no other stretch and no timeout.
  claim every stretch in @stretches { @lies_in(stretch.span, stretch.end) }
  claim every index, stretch in @stretches { @is_free_for(index + 1, stretch.span) }

  // Between them, the teams are never charged for more time than has passed.
  claim @stretches.sum(stretch => stretch.span.length()) <= @now - @started
  claim @stretches.size <= max_stretches
  claim every stretch in @stretches { stretch.end <= @latest_end_played() }
  claim (@latest_stretch()?.end else 0) == @latest_end_played()
  claim if @phase is :over { @end >= @rules.ends }

  // No team has more timeouts, or longer ones, than the operator allowed.
  claim every team: Team { @timeouts_taken(team, 1, @rules.ends) <= @rules.timeouts }
  claim every team: Team, end: Int {
    if end > @rules.ends { @timeouts_taken(team, end, end) <= @rules.extra_timeouts }
  }
  claim if @phase is :timeout { @now < @timeout_ends <= @now + @rules.timeout_length }

  // There's room for the stretch that follows a timeout.
  claim if @phase is :timeout { @stretches.size < max_stretches }

  // No timeout is counted against an end that hasn't begun.
  claim every timeout in @timeouts { timeout.end <= @latest_end_played() }

  // A spent timeout stays spent, and neither a command nor passing time moves its finish.
  claim every method { @keeps_timeouts_of(old self) }
  claim every method except [move_timeout] {
    every index, timeout in old @timeouts { @timeouts[index].team == timeout.team }
  }
  claim every method except [call_timeout] {
    @timeouts.size == old @timeouts.size and @timeout_ends == old @timeout_ends
  }

  // Nobody gets a timeout for free, as they would if one were resumed or stretched.
  claim every method {
    if @timeout_clock() > (old self).timeout_clock() { @timeouts.size == old @timeouts.size + 1 }
  }

  // The allowances are fixed, no command moves the time, and only those about ends change the end.
  claim every method { @rules == old @rules and @started == old @started }
  claim every method except [advance_to] { @now == old @now }
  claim every method except [finish_end, tie, reopen_end] { @end == old @end }
  claim every method except [advance_to, finish_end, tie, reopen_end] {
    @end_spans == old @end_spans
  }
  claim every method {
    if fails { identical(self, old self) }
  }

  // A number that the operator read in the log always names the same stretch.
  claim every method { @keeps_stretches_of(old self) }
  claim every method except [retime] { @keeps_edges_of(old self) }
  claim every method except [move_stretch] {
    every index, stretch in old @stretches { @stretches[index].team == stretch.team }
  }
  claim every method except [advance_to, think, move_stretch, retime, insert] {
    @stretches == old @stretches
  }

  // A stretch becomes the latest only when its clock starts.
  claim every method except [advance_to, think] { @latest == old @latest }

pub fn Game.new(rules: Rules, now: Millis) -> Game {
  claim result.rules == rules and result.stretches.is_empty() and result.phase is :waiting
  claim result.end == 1 and result.started == now and result.now == now
  claim every team: Team { result.timeouts_left(team) == rules.timeouts }
  claim result.end_spans == [Span.at(0)]

  Game { rules, started: now, now }
}

// ## Reading the clocks

// For claims: all that a team has been charged in the ends from `first` to `last`.
pub spec fn Game.charged(self, team: Team, first: Int, last: Int) -> Int {
  @stretches.sum(stretch => {
    if stretch.team == team and first <= stretch.end <= last { stretch.span.length() } else { 0 }
  })
}

// For claims: the team's clock runs.
pub spec fn Game.is_thinking(self, team: Team) -> Bool {
  @phase is :thinking and @latest_stretch()?.team == team
}

// For claims: the team's timeouts in the ends from `first` to `last`.
pub spec fn Game.timeouts_taken(self, team: Team, first: Int, last: Int) -> Int {
  @timeouts.count(timeout => timeout.team == team and first <= timeout.end <= last)
}

// For claims: nobody has been charged or refunded anything since `before`.
pub spec fn Game.has_charges_of(self, before: Game) -> Bool {
  every team: Team, first: Int, last: Int {
    @charged(team, first, last) == before.charged(team, first, last)
  }
}

// For claims: each stretch of `before` has kept its number and its end.
pub spec fn Game.keeps_stretches_of(self, before: Game) -> Bool {
  @stretches.size >= before.stretches.size
    and every index, stretch in before.stretches { @stretches[index].end == stretch.end }
}

// For claims: each stretch of `before` has kept its start, and its stop unless it was running.
pub spec fn Game.keeps_edges_of(self, before: Game) -> Bool {
  @stretches.size >= before.stretches.size and every index, stretch in before.stretches {
    was_running = before.phase is :thinking and index + 1 == before.latest
    growth = if was_running { @now - before.now } else { 0 }
    span = @stretches[index].span
    span.start == stretch.span.start and span.stop == stretch.span.stop + growth
  }
}

// For claims: each timeout of `before` has kept its end, and grown just by the time that it ran.
spec fn Game.keeps_timeouts_of(self, before: Game) -> Bool {
  @timeouts.size >= before.timeouts.size and every index, timeout in before.timeouts {
    is_latest = index == before.timeouts.size - 1
    growth = if is_latest { min(@now - before.now, before.timeout_clock()) } else { 0 }
    kept = @timeouts[index]
    kept.end == timeout.end
      and kept.span.start == timeout.span.start
      and kept.span.stop == timeout.span.stop + growth
  }
}

// For claims: the span lies wholly in that end.
spec fn Game.lies_in(self, span: Span, end: Int) -> Bool {
  @end_spans.get(end - 1) is some(bounds)
    and bounds.start <= span.start
    and span.stop <= bounds.stop
}

// For claims: the span overlaps no timeout, and no stretch but the one with that number.
spec fn Game.is_free_for(self, number: Int, span: Span) -> Bool {
  (every timeout in @timeouts { not span.overlaps(timeout.span) })
    and every index, stretch in @stretches {
      index + 1 == number or not span.overlaps(stretch.span)
    }
}

// For claims: the end that the latest stretch was in, or 0.
spec fn Game.latest_end_played(self) -> Int {
  if @phase is :waiting { @end - 1 } else { @end }
}

pub fn Game.latest_stretch(self) -> Stretch? { @stretches.get(@latest - 1) }

fn Game.is_mid_end(self) -> Bool { @phase is not (:waiting | :over) }

// A game is in play from when a clock first starts, between ends too, except while it's over.
pub fn Game.is_in_play(self) -> Bool { @latest > 0 and @phase is not :over }

pub fn Game.game_time(self) -> Millis { @now - @started }

// ## No moment is charged twice

// However the record has been corrected, a millisecond that's charged is charged once, has already
// passed, and wasn't in a timeout.
pub proof fn no_moment_is_charged_twice(game: Game, moment: Int) {
  spec charges = game.stretches.count(stretch => stretch.span.covers(moment))
  claim charges <= 1
  claim if charges > 0 { 0 <= moment < game.now - game.started }
  claim if game.timeouts.any(timeout => timeout.span.covers(moment)) { charges == 0 }

  one_at_a_time(game.stretches, moment)
}

// ## Rules about two calls
// Nothing calls these. They're here to be proved.

// It makes no difference how often a game is brought up to date. So what a scoreboard was shown is
// what the next command starts from, and a refused command loses no time.
pub fn time_adds_up(game: Game, sooner: Millis, later: Millis) -> Bool {
  require game.now <= sooner <= later
  claim result

  var in_steps = copy game, at_once = copy game
  in_steps.advance_to(sooner)
  in_steps.advance_to(later)
  at_once.advance_to(later)
  in_steps == at_once
}

// A mistaken correction does no lasting harm.
pub fn moving_back_undoes_a_move(game: Game, number: Int, team: Team) -> Bool {
  claim result

  var changed = copy game
  changed.move_stretch(number, team) catch _ { return true }
  changed.move_stretch(number, game.stretches[number - 1].team) catch _ { return false }
  changed == game
}

// On a real clock, time passes before the opposite shift arrives. It makes no difference.
pub fn shifting_back_undoes_a_retime(
  game: Game,
  number: Int,
  edge: Edge,
  shift: Shift,
  later: Millis,
) -> Bool {
  require game.now <= later
  claim result

  var changed = copy game, untouched = copy game
  changed.retime(number, edge, shift) catch _ { return true }
  changed.advance_to(later)
  changed.retime(number, edge, -shift) catch _ { return false }
  untouched.advance_to(later)
  changed == untouched and (later > game.now or changed == game)
}

// A timeout can be moved back too, even if it has finished in the meantime.
pub fn moving_back_restores_a_timeout(game: Game, team: Team, later: Millis) -> Bool {
  require game.now <= later
  claim result

  var changed = copy game, untouched = copy game
  changed.move_timeout(team) catch _ { return true }
  changed.advance_to(later)
  changed.move_timeout(game.timeouts[game.timeouts.size - 1].team) catch _ { return false }
  untouched.advance_to(later)
  changed == untouched and (later > game.now or changed == game)
}

// A mistaken `end`, or a `tie` after it, only leaves the clocks at rest.
pub fn reopening_undoes_an_end(game: Game, is_tied: Bool) -> Bool {
  claim result

  var changed = copy game
  changed.finish_end() catch _ { return true }
  if is_tied {
    changed.tie() catch _ { return true }
  }

  changed.reopen_end() catch _ { return false }
  changed == Game { ..game, phase: :stone }
}

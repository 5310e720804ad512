// One game's record, and what always holds of it. Nothing in this module reads a real clock.
//
// A game keeps no totals. It records each stretch of thinking, and works the clocks out from those.
// Only this file and its parts can write a Game, and the claims below the type bind them all.
must only panic explicitly

part game/clocks, game/running_out                   // These read a game.
part game/passing_time, game/play, game/corrections  // These change it.
part game/terms, game/two_calls                      // These are only for proofs.

import ./allowances { End, Period, Rules, max_ends }
import ./millis { Millis, Shift }
import ./refusal { Refusal }
import ./span { NonemptySpan, Span }
import ./stretch { Edge, Stretch, Team, charged_by, lengths_fit, one_at_a_time }

// This quota is far beyond any real game, which has about 16 stretches in each of 10 ends.
pub const max_stretches = 5_000

// The span is the time that it has actually run.
data Timeout { team: Team, end: End, span: Span }

pub type Phase =
  | waiting   // The end hasn't begun.
  | thinking  // The latest stretch is still growing.
  | stone     // A stone has been thrown.
  | timeout   // The latest stretch was interrupted.
  | over      // The last end is over, unless the operator declares a tie.

// `started` and `now` are on the server's clock. Every other time in a game is a game time.
pub type Game {
  pub readonly rules: Rules,
  pub readonly started: Millis,
  pub readonly now: Millis,  // Commands take effect at this time, which only `advance_to` moves.
  pub readonly end: End = 1,
  pub readonly phase: Phase = :waiting,
  pub readonly stretches: List<Stretch> = [],
  pub readonly latest: Size = 0,  // the number of the stretch whose clock started last, or 0
  timeouts: List<Timeout> = [],
  timeout_ends: Int = 0,                 // when the latest timeout is up
  end_spans: List<Span> = [Span.at(0)],  // how long each end has lasted, up to the current one
}
  claim @started <= @now
  claim @latest <= @stretches.size

  // Whatever is still going on reaches to now.
  claim @end_spans.size == @end
  claim if @phase is not :over { @end_spans[@end - 1].stop == @game_time() }
  claim if @phase is :thinking { @latest_stretch()?.span.stop == @game_time() }
  claim if @phase is :timeout { @timeouts.last()?.span.stop == @game_time() }

  // Nothing reaches past now, and ends follow one another.
  claim every span in @end_spans { span.stop <= @game_time() }
  claim every timeout in @timeouts { timeout.span.stop <= @game_time() }
  claim every later in 0..@end, earlier in 0..later {
    @end_spans[earlier].stop <= @end_spans[later].start
  }

  // Each stretch lies in its end, and overlaps no other stretch and no timeout.
  claim every stretch in @stretches { @lies_in(stretch.span, stretch.end) }
  claim every index, stretch in @stretches { @is_free_for(index + 1, stretch.span) }

  // Between them, the teams are never charged for more time than has passed.
  claim @stretches.sum(stretch => stretch.span.length()) <= @game_time()
  claim @stretches.size <= max_stretches
  claim every stretch in @stretches { stretch.end <= @latest_end_played() }
  claim (@latest_stretch()?.end else 0) == @latest_end_played()
  claim if @phase is :over { @end >= @rules.ends }

  // No team has more timeouts, or longer ones, than the operator allowed.
  claim every team: Team { @timeouts_taken(team, 1, @rules.ends) <= @rules.timeouts }
  claim every team: Team, end: Int {
    if end > @rules.ends { @timeouts_taken(team, end, end) <= @rules.extra_timeouts }
  }
  claim if @phase is :timeout { 0 < @timeout_ends - @game_time() <= @rules.timeout_length }

  // There's room for the stretch that follows a timeout.
  claim if @phase is :timeout { @stretches.size < max_stretches }

  // No timeout is counted against an end that hasn't begun.
  claim every timeout in @timeouts { timeout.end <= @latest_end_played() }

  // A spent timeout stays spent, and neither a command nor passing time moves its finish.
  claim every method { @keeps_timeouts_of(old self) }
  claim every method except [move_timeout] {
    every index, timeout in old @timeouts { @timeouts[index].team == timeout.team }
  }
  claim every method except [call_timeout] {
    @timeouts.size == old @timeouts.size and @timeout_ends == old @timeout_ends
  }

  // Nobody gets a timeout for free, as they would if one were resumed or stretched.
  claim every method {
    if @timeout_clock() > (old self).timeout_clock() { @timeouts.size == old @timeouts.size + 1 }
  }

  // The allowances are fixed, no command moves the time, and only those about ends change the end.
  claim every method { @rules == old @rules and @started == old @started }
  claim every method except [advance_to] { @now == old @now }
  claim every method except [finish_end, tie, reopen_end] { @end == old @end }
  claim every method except [advance_to, finish_end, tie, reopen_end] {
    @end_spans == old @end_spans
  }
  claim every method {
    if fails { identical(self, old self) }
  }

  // A number that the operator read in the log always names the same stretch.
  claim every method { @keeps_stretches_of(old self) }
  claim every method except [retime] { @keeps_edges_of(old self) }
  claim every method except [move_stretch] {
    every index, stretch in old @stretches { @stretches[index].team == stretch.team }
  }
  claim every method except [advance_to, think, move_stretch, retime, insert] {
    @stretches == old @stretches
  }

  // A stretch becomes the latest only when its clock starts.
  claim every method except [advance_to, think] { @latest == old @latest }

pub fn Game.new(rules: Rules, now: Millis) -> Game {
  claim result.rules == rules and result.stretches.is_empty() and result.phase is :waiting
  claim result.end == 1 and result.started == now and result.now == now
  claim every team: Team { result.timeouts_left(team) == rules.timeouts }
  claim result.end_spans == [Span.at(0)]

  Game { rules, started: now, now }
}

// ## Where the game stands

pub fn Game.latest_stretch(self) -> Stretch? { @stretches.get(@latest - 1) }

fn Game.is_mid_end(self) -> Bool { @phase is not (:waiting | :over) }

// A game is in play from when a clock first starts, between ends too, except while it's over.
pub fn Game.is_in_play(self) -> Bool { @latest > 0 and @phase is not :over }

// How long it has been since `new`.
pub fn Game.game_time(self) -> Millis {
  // Other claims call this too, so a slip here would otherwise change them along with the code.
  claim @started + result == @now

  @now - @started
}

// ## No moment is charged twice

// However the record has been corrected, a millisecond that's charged is charged once, has already
// passed, and wasn't in a timeout.
pub proof fn no_moment_is_charged_twice(game: Game, moment: Int) {
  spec charges = game.stretches.count(stretch => stretch.span.covers(moment))
  claim charges <= 1
  claim if charges > 0 { 0 <= moment < game.game_time() }
  claim if game.timeouts.any(timeout => timeout.span.covers(moment)) { charges == 0 }

  one_at_a_time(game.stretches, moment)
}

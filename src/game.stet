// One game's clocks, and the rules for changing them. Nothing here reads a real clock.
//
// A game keeps no totals. It records each stretch of thinking, and works the clocks out from those.
import ./millis { Millis }
import ./refusal { Refusal }

// These quotas are far beyond any real game, which has about 16 stretches in each of 10 ends.
pub const max_ends = 100  // This counts extra ends too.
pub const max_stretches = 5_000

pub type Team = red | yellow
pub type End = Int where 1 <= it <= max_ends
pub type Length = Millis where it > 0

// What the operator supplies for a game. Each team gets the same.
pub data Rules {
  ends: End,           // in regular play
  time: Length,        // for all of regular play
  extra_time: Length,  // for each extra end
}

// The ends that draw on the same allowances, which are all of regular play or else one extra end.
data Period { first: End, last: End, time: Length }

fn Rules.period_of(self, end: End) -> Period {
  if end <= @ends {
    Period { first: 1, last: @ends, time: @time }
  } else {
    Period { first: end, last: end, time: @extra_time }
  }
}

fn Period.has(self, end: End) -> Bool { @first <= end <= @last }

// One unbroken run of one team's clock.
pub data Stretch { team: Team, end: End, length: Millis }

pub type Phase =
  | waiting   // The end hasn't begun.
  | thinking  // The last stretch is still growing.
  | stone     // A stone has been thrown.
  | over      // The last end is over, unless the operator declares a tie.

pub type Game {
  pub readonly rules: Rules,
  pub readonly started: Millis,
  pub readonly now: Millis,  // Commands take effect at this time, which only `advance_to` moves.
  pub readonly end: End = 1,
  pub readonly phase: Phase = :waiting,
  pub readonly stretches: List<Stretch> = [],
}
  // Between them, the teams are never charged for more time than has passed.
  claim @stretches.sum(stretch => stretch.length) <= @now - @started
  claim @stretches.size <= max_stretches
  claim every stretch in @stretches { stretch.end <= @latest_end_played() }
  claim (@stretches.last()?.end else 0) == @latest_end_played()
  claim if @phase is :over { @end >= @rules.ends }

pub fn Game.new(rules: Rules, now: Millis) -> Game {
  claim result.rules == rules and result.stretches.is_empty() and result.phase is :waiting

  Game { rules, started: now, now }
}

// ## Reading the clocks

// For claims: all that a team has been charged in the ends from `first` to `last`.
pub spec fn Game.charged(self, team: Team, first: Int, last: Int) -> Int {
  @stretches.sum(stretch => {
    if stretch.team == team and first <= stretch.end <= last { stretch.length } else { 0 }
  })
}

// For claims: the team's clock runs.
pub spec fn Game.is_thinking(self, team: Team) -> Bool {
  @phase is :thinking and @stretches.last() is some(last) and last.team == team
}

// For claims: nobody has been charged or refunded anything since `before`.
pub spec fn Game.has_charges_of(self, before: Game) -> Bool {
  every team: Team, first: Int, last: Int {
    @charged(team, first, last) == before.charged(team, first, last)
  }
}

// For claims: the end that the last stretch was in, or 0.
spec fn Game.latest_end_played(self) -> Int {
  if @phase is :waiting { @end - 1 } else { @end }
}

fn Game.is_mid_end(self) -> Bool { @phase is not (:waiting | :over) }

pub fn Game.running(self) -> Team? {
  claim every team: Team { (result == team) == @is_thinking(team) }

  if @phase is :thinking { @stretches[@stretches.size - 1].team } else { none }
}

// What's left of the allowance that `end` draws on. It's negative if the team has gone over.
pub fn Game.time_left(self, team: Team, end: End) -> Int {
  claim if end <= @rules.ends { result == @rules.time - @charged(team, 1, @rules.ends) }
  claim if end > @rules.ends { result == @rules.extra_time - @charged(team, end, end) }

  period = @rules.period_of(end)
  period.time - @stretches.sum(stretch => {
    if stretch.team == team and period.has(stretch.end) { stretch.length } else { 0 }
  })
}

// ## Time

// This is the only way for time to be charged.
pub fn Game.advance_to(edit self, now: Millis) {
  require now >= @now
  claim @now == now and @end == old @end and @rules == old @rules

  // The team that's thinking is charged exactly the time that passed, and nobody else anything.
  claim every team: Team, first: Int, last: Int {
    @charged(team, first, last)
      == (old self).charged(team, first, last)
        + if (old self).is_thinking(team) and first <= @end <= last { now - old @now } else { 0 }
  }

  // The two clocks never both move.
  claim @charged(:red, 1, max_ends) == (old self).charged(:red, 1, max_ends)
    or @charged(:yellow, 1, max_ends) == (old self).charged(:yellow, 1, max_ends)

  if @phase is :thinking { @stretches[@stretches.size - 1].length += now - @now }
  @now = now
}

// ## Play

// Starts a team's clock. If the other's is running, that stops at the same instant.
pub fn Game.think(edit self, team: Team) {
  claim succeeds
    == (old @phase is not :over
      and not (old self).is_thinking(team)
      and old @stretches.size < max_stretches)
  claim if succeeds { @is_thinking(team) }
  claim @has_charges_of(old self)

  if @phase is :over { fail Refusal.game_over }
  if @running() == team { fail Refusal.already_thinking }
  if @stretches.size >= max_stretches { fail Refusal.game_full }
  @stretches.push(Stretch { team, end: @end, length: 0 })
  @phase = :thinking
}

pub fn Game.throw(edit self) {
  claim succeeds == (old @phase is :thinking)
  claim if succeeds { @phase is :stone }
  claim @has_charges_of(old self)

  if @phase is not :thinking { fail Refusal.no_clock_running }
  @phase = :stone
}

// ## Ends

pub fn Game.finish_end(edit self) {
  claim succeeds == (old @phase is not (:waiting | :over))
  claim if succeeds and old @end < @rules.ends { @phase is :waiting and @end == old @end + 1 }
  claim if succeeds and old @end >= @rules.ends { @phase is :over and @end == old @end }
  claim @has_charges_of(old self)

  if not @is_mid_end() { fail Refusal.between_ends }
  if @end < @rules.ends {
    @end += 1
    @phase = :waiting
  } else {
    @phase = :over
  }
}

// Adds an extra end.
pub fn Game.tie(edit self) {
  claim succeeds == (old @phase is :over and old @end < max_ends)
  claim if succeeds { @phase is :waiting and @end == old @end + 1 }
  claim @has_charges_of(old self)

  // Both teams start it with the whole allowance, whatever they saved or overspent before.
  claim if succeeds {
    every team: Team { @time_left(team, @end) == @rules.extra_time }
  }

  if @phase is not :over { fail Refusal.ends_remain }
  if @end >= max_ends { fail Refusal.game_full }
  @end += 1
  @phase = :waiting
}

// Goes back into the latest end that was played, with both clocks at rest. Without this, finishing
// an end by mistake would leave the game's real last end with no clock.
pub fn Game.reopen_end(edit self) {
  claim if succeeds { @phase is :stone }
  claim @has_charges_of(old self)

  if @is_mid_end() { fail Refusal.nothing_to_reopen }
  latest = @stretches.last() else fail Refusal.nothing_to_reopen
  @end = latest.end
  @phase = :stone
}

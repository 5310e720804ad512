// One game's clocks, and the rules for changing them. Nothing here reads a real clock.
//
// A game keeps no totals. It records each stretch of thinking, and works the clocks out from those.
import ./millis { Millis }
import ./refusal { Refusal }

// These quotas are far beyond any real game, which has about 16 stretches in each of 10 ends.
pub const max_ends = 100  // This counts extra ends too.
pub const max_stretches = 5_000

pub type Team = red | yellow
pub type End = Int where 1 <= it <= max_ends
pub type Length = Millis where it > 0

// What the operator supplies for a game. Each team gets the same.
pub data Rules {
  ends: End,     // in regular play
  time: Length,  // for all of regular play
}

// One unbroken run of one team's clock.
pub data Stretch { team: Team, end: End, length: Millis }

pub type Phase =
  | waiting   // The end hasn't begun.
  | thinking  // The last stretch is still growing.
  | stone     // A stone has been thrown.

pub type Game {
  pub readonly rules: Rules,
  pub readonly started: Millis,
  pub readonly now: Millis,  // Commands take effect at this time, which only `advance_to` moves.
  pub readonly end: End = 1,
  pub readonly phase: Phase = :waiting,
  pub readonly stretches: List<Stretch> = [],
}
  // Between them, the teams are never charged for more time than has passed.
  claim @stretches.sum(stretch => stretch.length) <= @now - @started
  claim @stretches.size <= max_stretches
  claim every stretch in @stretches { stretch.end <= @end }
  claim if @is_mid_end() { @stretches.last() is some(last) and last.end == @end }

pub fn Game.new(rules: Rules, now: Millis) -> Game {
  claim result.rules == rules and result.stretches.is_empty() and result.phase is :waiting

  Game { rules, started: now, now }
}

// ## Reading the clocks

// For claims: all that a team has been charged in the ends from `first` to `last`.
pub spec fn Game.charged(self, team: Team, first: Int, last: Int) -> Int {
  @stretches.sum(stretch => {
    if stretch.team == team and first <= stretch.end <= last { stretch.length } else { 0 }
  })
}

// For claims: the team's clock runs.
pub spec fn Game.is_thinking(self, team: Team) -> Bool {
  @phase is :thinking and @stretches.last() is some(last) and last.team == team
}

// For claims: nobody has been charged or refunded anything since `before`.
pub spec fn Game.has_charges_of(self, before: Game) -> Bool {
  every team: Team, first: Int, last: Int {
    @charged(team, first, last) == before.charged(team, first, last)
  }
}

fn Game.is_mid_end(self) -> Bool { @phase is not :waiting }

pub fn Game.running(self) -> Team? {
  claim every team: Team { (result == team) == @is_thinking(team) }

  if @phase is :thinking { @stretches[@stretches.size - 1].team } else { none }
}

// This is negative if the team has gone over.
pub fn Game.time_left(self, team: Team) -> Int {
  claim result == @rules.time - @charged(team, 1, max_ends)

  @rules.time - @stretches.sum(stretch => if stretch.team == team { stretch.length } else { 0 })
}

// ## Time

// This is the only way for time to be charged.
pub fn Game.advance_to(edit self, now: Millis) {
  require now >= @now
  claim @now == now and @end == old @end and @rules == old @rules

  // The team that's thinking is charged exactly the time that passed, and nobody else anything.
  claim every team: Team, first: Int, last: Int {
    @charged(team, first, last)
      == (old self).charged(team, first, last)
        + if (old self).is_thinking(team) and first <= @end <= last { now - old @now } else { 0 }
  }

  // The two clocks never both move.
  claim @charged(:red, 1, max_ends) == (old self).charged(:red, 1, max_ends)
    or @charged(:yellow, 1, max_ends) == (old self).charged(:yellow, 1, max_ends)

  if @phase is :thinking { @stretches[@stretches.size - 1].length += now - @now }
  @now = now
}

// ## Play

// Starts a team's clock. If the other's is running, that stops at the same instant.
pub fn Game.think(edit self, team: Team) {
  claim succeeds == (not (old self).is_thinking(team) and old @stretches.size < max_stretches)
  claim if succeeds { @is_thinking(team) }
  claim @has_charges_of(old self)

  if @running() == team { fail Refusal.already_thinking }
  if @stretches.size >= max_stretches { fail Refusal.game_full }
  @stretches.push(Stretch { team, end: @end, length: 0 })
  @phase = :thinking
}

pub fn Game.throw(edit self) {
  claim succeeds == (old @phase is :thinking)
  claim if succeeds { @phase is :stone }
  claim @has_charges_of(old self)

  if @phase is not :thinking { fail Refusal.no_clock_running }
  @phase = :stone
}

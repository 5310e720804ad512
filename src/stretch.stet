// Stretches of thinking, and what's true of any list of them. Nothing here knows about a game.
must only panic explicitly

import ./allowances { End }
import ./span { Span }

pub type Team = red | yellow

// One unbroken run of one team's clock.
pub data Stretch { team: Team, end: End, span: Span }

pub type Edge = start | stop

// For claims: how much of the stretch had been spent by that game time. This checks
// `Span.length_by`, so it mustn't call it.
spec fn Stretch.spent_by(self, time: Int) -> Int { max(min(@span.stop, time) - @span.start, 0) }

// For claims: what a team had been charged by that game time, in the ends from `first` to `last`.
pub spec fn charged_by(stretches: [Stretch], team: Team, first: Int, last: Int, time: Int) -> Int {
  stretches.sum(stretch => {
    if stretch.team == team and first <= stretch.end <= last { stretch.spent_by(time) } else { 0 }
  })
}

// For claims: the same, for both teams and every end.
spec fn total_spent_by(stretches: [Stretch], time: Int) -> Int {
  stretches.sum(stretch => stretch.spent_by(time))
}

// For claims: no two of the stretches overlap.
spec fn are_apart(stretches: [Stretch]) -> Bool {
  every later in 0..stretches.size, earlier in 0..later {
    a = stretches[earlier].span
    b = stretches[later].span
    max(a.start, b.start) >= min(a.stop, b.stop)
  }
}

// ## Lemmas

pub proof fn one_at_a_time(stretches: [Stretch], moment: Int) {
  require are_apart(stretches)
  claim stretches.count(stretch => stretch.span.covers(moment)) <= 1

  if stretches.size > 0 { one_at_a_time(stretches[..stretches.size - 1], moment) }
}

proof fn charge_for_a_moment(stretches: [Stretch], moment: Int) {
  claim total_spent_by(stretches, moment + 1) - total_spent_by(stretches, moment)
    == stretches.count(stretch => stretch.span.covers(moment))

  if stretches.size > 0 { charge_for_a_moment(stretches[..stretches.size - 1], moment) }
}

proof fn charges_keep_pace(stretches: [Stretch], time: Int) {
  require are_apart(stretches), time >= 0
  claim total_spent_by(stretches, time) <= time

  if time > 0 {
    charges_keep_pace(stretches, time - 1)
    charge_for_a_moment(stretches, time - 1)
    one_at_a_time(stretches, time - 1)
  }
}

// Stretches that don't overlap can't add up to more than the time that they lie in.
pub proof fn lengths_fit(stretches: [Stretch], time: Int) {
  require are_apart(stretches), time >= 0, every stretch in stretches { stretch.span.stop <= time }
  claim stretches.sum(stretch => stretch.span.length()) <= time

  charges_keep_pace(stretches, time)
}

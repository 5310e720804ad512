// The time and the timeouts that each team is allowed, and which ends draw on which allowances.
must only panic explicitly

import ./millis { Millis }

// This quota counts extra ends too. It's far beyond any real game, which has about 10.
pub const max_ends = 100

pub type End = Int where 1 <= it <= max_ends
pub type Length = Millis where it > 0

// What the operator supplies for a game. Each team gets the same.
pub data Rules {
  ends: End,             // in regular play
  time: Length,          // for all of regular play
  extra_time: Length,    // for each extra end
  timeouts: Size,        // in all of regular play
  extra_timeouts: Size,  // in each extra end
  timeout_length: Length,
}

// The ends that draw on the same allowances, which are all of regular play or else one extra end.
pub data Period { first: End, last: End, time: Length, timeouts: Size }

pub fn Rules.period_of(self, end: End) -> Period {
  if end <= @ends {
    Period { first: 1, last: @ends, time: @time, timeouts: @timeouts }
  } else {
    Period { first: end, last: end, time: @extra_time, timeouts: @extra_timeouts }
  }
}

pub fn Period.has(self, end: End) -> Bool { @first <= end <= @last }

// Spans of game time, which counts from `new`.
must only panic explicitly

import ./millis { Millis }

pub data Span { start: Millis, stop: Millis } where start <= stop
pub type NonemptySpan = Span where it.start < it.stop

// The span of something that is just beginning.
pub fn Span.at(time: Millis) -> Span { Span { start: time, stop: time } }

pub fn Span.length(self) -> Millis { @stop - @start }

// How much of the span had passed by that time.
pub fn Span.length_by(self, time: Millis) -> Millis { min(@stop, time) - min(@start, time) }

// For claims: the millisecond that begins at `moment` is part of the span.
pub spec fn Span.covers(self, moment: Int) -> Bool { @start <= moment < @stop }

// Spans may touch, and one of no length overlaps nothing.
pub fn Span.overlaps(self, other: Span) -> Bool {
  claim result == any moment: Int { @covers(moment) and other.covers(moment) }

  first = max(@start, other.start)
  prove (first < min(@stop, other.stop)) == (@covers(first) and other.covers(first))
  first < min(@stop, other.stop)
}

pub fn Span.holds(self, start: Int, stop: Int) -> Bool { @start <= start and stop <= @stop }

// One game's clocks, and the rules for changing them. Nothing here reads a real clock.
import ./millis { Millis }

// A quota, far beyond any real game. It counts extra ends too.
pub const max_ends = 100

pub type Team = red | yellow
pub type End = Int where 1 <= it <= max_ends
pub type Length = Millis where it > 0

// What the operator supplies for a game. Each team gets the same.
pub data Rules {
  ends: End,     // in regular play
  time: Length,  // for all of regular play
}

pub type Game { pub readonly rules: Rules, pub readonly end: End = 1 }

pub fn Game.new(rules: Rules) -> Game { Game { rules } }

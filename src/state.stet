// The state that all connections share. A change runs on a draft, one at a time, so a command
// that's refused leaves the state as it was.
import shared_state { SharedState, Visitor }
import ./game { Game, Rules }
import ./millis { Millis }
import ./refusal { Refusal }

pub shared port Shared = SharedState<State>

pub type State {
  game: Game? = none,
  manual_time: Millis?,  // If this is set, it stands in for the real clock.
}

// There are no tables. A game is small enough to copy for each change.
fn State.visit_tables(edit self, edit _visitor: Visitor) {}

pub fn new(has_manual_clock: Bool) -> SharedState<State> {
  manual_time: Millis? = if has_manual_clock { 0 } else { none }
  shared_state.new(State { manual_time }, State.visit_tables)
}

// The monotonic clock isn't moved when someone sets the machine's date. It's read inside each
// change, so commands get their times in the order that they take effect.
fn State.now(self) -> Millis { @manual_time else (Clock.monotonic_micros() / 1_000) }

pub fn State.advance_manual_clock(edit self, by: Millis) {
  time = @manual_time else fail Refusal.real_clock
  @manual_time = Millis.of(time + by) else fail Refusal.bad_arguments
}

pub fn State.start_game(edit self, rules: Rules) {
  if @game is not none { fail Refusal.game_exists }
  @game = Game(rules, @now())
}

pub fn State.clear_game(edit self) { @game = none }

// Returns a copy of the game as it stands at this instant.
pub fn State.current_game(self) -> Game {
  var game = @game else fail Refusal.no_game
  game.advance_to(@now())
  game
}

// Charges the time that has passed, so that an edit takes effect at this instant.
pub fn State.game_to_edit(edit self) -> edit Game fails Refusal {
  now = @now()
  edit game = @game else fail Refusal.no_game
  game.advance_to(now)
  game
}

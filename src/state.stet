// The state that all connections share. A change runs on a draft, one at a time, so a command
// that's refused leaves the state as it was.
import shared_state { SharedState, Visitor }
import ./game { Game, Rules }
import ./refusal { Refusal }

pub shared port Shared = SharedState<State>

pub type State { game: Game? = none }

// There are no tables. A game is small enough to copy for each change.
fn State.visit_tables(edit self, edit _visitor: Visitor) {}

pub fn new() -> SharedState<State> { shared_state.new(State {}, State.visit_tables) }

pub fn State.start_game(edit self, rules: Rules) {
  if @game is not none { fail Refusal.game_exists }
  @game = Game(rules)
}

pub fn State.clear_game(edit self) { @game = none }

pub fn State.current_game(self) -> Game { @game else fail Refusal.no_game }

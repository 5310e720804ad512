// The state that all connections share. A change runs on a draft, one at a time, so a command
// that's refused leaves the state as it was.
import shared_state { SharedState, Visitor }
import ./game { Game }
import ./millis { Millis }
import ./protocol { Command }
import ./refusal { Refusal }

pub shared port Shared = SharedState<State>

pub type State {
  pub readonly game: Game? = none,
  manual_time: Millis?,  // If this is set, it stands in for the real clock.
}

// There are no tables. A game is small enough to copy for each change.
fn State.visit_tables(edit self, edit _visitor: Visitor) {}

pub fn new(has_manual_clock: Bool) -> SharedState<State> {
  manual_time: Millis? = if has_manual_clock { 0 } else { none }
  shared_state.new(State { manual_time }, State.visit_tables)
}

// The monotonic clock isn't moved when someone sets the machine's date. It's read inside each
// change, so commands get their times in the order that they take effect.
pub fn real_time() -> Millis { Clock.monotonic_micros() / 1_000 }

fn State.now(self, real_time: Millis) -> Millis { @manual_time else real_time }

// Returns a copy of the game as it stands at this instant.
pub fn State.current_game(self, real_time: Millis) -> Game { @game_at(@now(real_time)) }

fn State.game_at(self, now: Millis) -> Game {
  var game = @game else fail Refusal.no_game
  game.advance_to(now)
  game
}

// Carries out a command, once the time that has passed has been charged.
pub fn State.run(edit self, command: Command, real_time: Millis) {
  now = @now(real_time)
  match command {
    :new(rules) => {
      if @game is not none { fail Refusal.game_exists }
      @game = Game(rules, now)
    }
    :clear => @game = none
    :advance(time) => {
      if @manual_time is none { fail Refusal.real_clock }
      later = Millis.of(now + time) else fail Refusal.bad_arguments
      @game = @game_at(later)
      @manual_time = later
    }
    :think(team) => @edit_game(now, game => game.think(team))
    :throw => @edit_game(now, game => game.throw())
    :timeout(team) => @edit_game(now, game => game.call_timeout(team))
    :end => @edit_game(now, game => game.finish_end())
    :tie => @edit_game(now, game => game.tie())
    :reopen => @edit_game(now, game => game.reopen_end())
    :move(stretch, team) => @edit_game(now, game => game.move_stretch(stretch, team))
  }
}

fn State.edit_game(edit self, now: Millis, change: fn(edit Game) fails Refusal) {
  var game = @game_at(now)
  change(edit game)
  @game = game
}

// The state that all connections share. A change runs on a draft, one at a time, so a command
// that's refused leaves the state as it was.
import shared_state { SharedState, Visitor }
import ./game { Game }
import ./millis { Millis, max_millis }
import ./protocol { Command }
import ./refusal { Refusal }
import ./stretch { Team }

pub shared port Shared = SharedState<State>

pub type State {
  pub readonly game: Game? = none,
  manual_time: Millis?,  // If this is set, it stands in for the real clock.
}
  // A manual clock is never behind the game.
  claim if @manual_time is some(time) and @game is some(game) { game.now <= time }

  // A refused command changes nothing, and no command swaps one kind of clock for the other.
  claim every pub method {
    if fails { identical(self, old self) }
  }
  claim every pub method { (@manual_time is none) == (old @manual_time is none) }

// There are no tables. A game is small enough to copy for each change.
fn State.visit_tables(edit self, edit _visitor: Visitor) {}

pub fn new(has_manual_clock: Bool) -> SharedState<State> {
  manual_time: Millis? = if has_manual_clock { 0 } else { none }
  shared_state.new(State { manual_time }, State.visit_tables)
}

// The monotonic clock isn't moved when someone sets the machine's date. It's read inside each
// change, so commands get their times in the order that they take effect.
pub fn real_time() -> Millis {
  claim last Clock.monotonic_micros returned micros and result == micros / 1_000

  Clock.monotonic_micros() / 1_000
}

fn State.now(self, real_time: Millis) -> Millis {
  claim if @manual_time is some(time) { result == time } else { result == real_time }

  @manual_time else real_time
}

// For claims: the game once time has passed, with no command.
spec fn after_waiting(game: Game, now: Millis) -> Game {
  require now >= game.now

  var after = game
  after.advance_to(now)
  after
}

// For claims: some thinking is on record, and there's more of the game to play.
spec fn is_being_played(game: Game) -> Bool {
  not game.stretches.is_empty() and game.phase is not :over
}

// For claims: what the game's own rule for a command makes of it.
spec fn after_rule(game: Game, command: Command) -> Game fails Refusal {
  var after = game
  match command {
    :think(team) => after.think(team)
    :throw => after.throw()
    :timeout(team) => after.call_timeout(team)
    :end => after.finish_end()
    :tie => after.tie()
    :reopen => after.reopen_end()
    :move(number, team) => after.move_stretch(number, team)
    :move_timeout(team) => after.move_timeout(team)
    :retime(number, edge, shift) => after.retime(number, edge, shift)
    :insert(team, span) => after.insert(team, span)
    :new(_) | :clear | :abandon | :advance(_) => {}
  }

  after
}

// Returns a copy of the game as it stands at this instant.
pub fn State.current_game(self, real_time: Millis) -> Game {
  claim if @game is none { fails :no_game } else { succeeds }
  claim if succeeds and @game is some(game) { result == after_waiting(game, @now(real_time)) }

  @game_at(@now(real_time))
}

fn State.game_at(self, now: Millis) -> Game {
  var game = @game else fail Refusal.no_game
  game.advance_to(now)
  game
}

// Carries out a command, once the time that has passed has been charged.
pub fn State.run(edit self, command: Command, real_time: Millis) {
  spec before = old self
  spec time = before.now(real_time)

  claim if command is :clear and before.game is some(game) and is_being_played(game) {
    fails :game_in_play
  } else if command is :clear | :abandon {
    succeeds and @game is none
  }

  claim if command is :new(rules) {
    if before.game is none { succeeds and @game == Game(rules, time) } else { fails :game_exists }
  }

  // Only `advance` moves a manual clock.
  claim if command is not :advance(_) { @manual_time == before.manual_time }
  claim if command is :advance(by) {
    succeeds
      == (before.manual_time is not none and before.game is not none and time + by <= max_millis)
  }

  claim if command is :advance(by) and succeeds and before.game is some(game) {
    @manual_time == time + by and @game == after_waiting(game, time + by)
  }

  // Each of the others is judged by its own rule, on the game as it stands at this instant.
  claim if command is not (:new(_) | :clear | :abandon | :advance(_)) {
    if before.game is some(game) {
      if after_rule(after_waiting(game, time), command) returns after {
        succeeds and @game == after
      } else {
        fails
      }
    } else {
      fails :no_game
    }
  }

  // Only `clear` or `abandon` loses a game, its allowances or any of its stretches.
  claim if command is not (:clear | :abandon) and before.game is some(was) {
    @game is some(game) and game.rules == was.rules and game.keeps_stretches_of(was)
  }

  // Only `abandon` loses a game that's being played.
  claim if command is not :abandon and before.game is some(was) and is_being_played(was) {
    @game is some(game) and game.keeps_stretches_of(was)
  }

  // Only `retime` moves an edge of a stretch.
  claim if command is not :retime(_, _, _) and before.game is some(was) and @game is some(game) {
    game.keeps_edges_of(was)
  }

  // Unless a stretch is corrected, a team is charged just for its thinking up to this instant. So
  // the time before a command never goes to the team whose clock it starts.
  claim if succeeds
      and command is not (:move(_, _) | :retime(_, _, _) | :insert(_, _))
      and before.game is some(was)
      and @game is some(game) {
    game.now == @now(real_time) and every team: Team, first: Int, last: Int {
      game.charged(team, first, last) - was.charged(team, first, last)
        == if first <= was.end <= last { was.thinks_for(team, game.now) } else { 0 }
    }
  }

  now = @now(real_time)
  match command {
    :new(rules) => {
      if @game is not none { fail Refusal.game_exists }
      @game = Game(rules, now)
    }
    :clear => {
      if @game is some(game) and game.is_in_play() { fail Refusal.game_in_play }
      @game = none
    }
    :abandon => @game = none
    :advance(by) => {
      if @manual_time is none { fail Refusal.real_clock }
      later = Millis.of(now + by) else fail Refusal.bad_arguments
      @game = @game_at(later)
      @manual_time = later
    }
    :think(team) => @game = @edited_game(now, game => game.think(team))
    :throw => @game = @edited_game(now, game => game.throw())
    :timeout(team) => @game = @edited_game(now, game => game.call_timeout(team))
    :end => @game = @edited_game(now, game => game.finish_end())
    :tie => @game = @edited_game(now, game => game.tie())
    :reopen => @game = @edited_game(now, game => game.reopen_end())
    :move(stretch, team) => @game = @edited_game(now, game => game.move_stretch(stretch, team))
    :move_timeout(team) => @game = @edited_game(now, game => game.move_timeout(team))
    :retime(stretch, edge, shift) =>
      @game = @edited_game(now, game => game.retime(stretch, edge, shift))
    :insert(team, span) => @game = @edited_game(now, game => game.insert(team, span))
  }
}

fn State.edited_game(self, now: Millis, change: fn(edit Game) fails Refusal) -> Game {
  var game = @game_at(now)
  change(edit game)
  game
}

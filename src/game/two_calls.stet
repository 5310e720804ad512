// Rules about two calls, such as that one undoes the other. Nothing calls these functions. They're
// here to be proved.
part of game

// It makes no difference how often a game is brought up to date. So what a scoreboard was shown is
// what the next command starts from, and a refused command loses no time.
pub fn time_adds_up(game: Game, sooner: Millis, later: Millis) -> Bool {
  require game.now <= sooner <= later
  claim result

  var in_steps = copy game, at_once = copy game
  in_steps.advance_to(sooner)
  in_steps.advance_to(later)
  at_once.advance_to(later)
  in_steps == at_once
}

// A mistaken correction does no lasting harm.
pub fn moving_back_undoes_a_move(game: Game, number: Int, team: Team) -> Bool {
  claim result

  var changed = copy game
  changed.move_stretch(number, team) catch _ { return true }
  changed.move_stretch(number, game.stretches[number - 1].team) catch _ { return false }
  changed == game
}

// On a real clock, time passes before the opposite shift arrives. It makes no difference.
pub fn shifting_back_undoes_a_retime(
  game: Game,
  number: Int,
  edge: Edge,
  shift: Shift,
  later: Millis,
) -> Bool {
  require game.now <= later
  claim result

  var changed = copy game, untouched = copy game
  changed.retime(number, edge, shift) catch _ { return true }
  changed.advance_to(later)
  changed.retime(number, edge, -shift) catch _ { return false }
  untouched.advance_to(later)
  changed == untouched and (later > game.now or changed == game)
}

// A timeout can be moved back too, even if it has finished in the meantime.
pub fn moving_back_restores_a_timeout(game: Game, team: Team, later: Millis) -> Bool {
  require game.now <= later
  claim result

  var changed = copy game, untouched = copy game
  changed.move_timeout(team) catch _ { return true }
  changed.advance_to(later)
  changed.move_timeout(game.timeouts[game.timeouts.size - 1].team) catch _ { return false }
  untouched.advance_to(later)
  changed == untouched and (later > game.now or changed == game)
}

// A mistaken `end`, or a `tie` after it, only leaves the clocks at rest.
pub fn reopening_undoes_an_end(game: Game, is_tied: Bool) -> Bool {
  claim result

  var changed = copy game
  changed.finish_end() catch _ { return true }
  if is_tied {
    changed.tie() catch _ { return true }
  }

  changed.reopen_end() catch _ { return false }
  changed == Game { ..game, phase: :stone }
}

// Plays generated steps on a Game, with no server, and compares it with the timekeeper after each.
import ./allowances { Rules }
import ./game { Game }
import ./span { Span }
import ./stretch { Team }
import ./timekeeper { Few, Step, Timekeeper, any_step, extra_time, regular_time, timeout_length }

// Carries out the step, unless it's refused. Then it returns the word for the refusal.
fn follow(edit game: Game, step: Step) -> Text? {
  {
    match step {
      :pass(ticks) => game.advance_to(game.now + ticks)
      :think(team) => game.think(team)
      :throw => game.throw()
      :timeout(team) => game.call_timeout(team)
      :end => game.finish_end()
      :tie => game.tie()
      :reopen => game.reopen_end()
      :move(number, team) => game.move_stretch(number, team)
      :move_timeout(team) => game.move_timeout(team)
      :retime(number, edge, shift) => game.retime(number, edge, shift)
      :insert(team, start, stop) => game.insert(team, Span { start, stop })
    }
  } catch refusal {
    return refusal.name
  }

  none
}

test "a game agrees with the timekeeper" (later_ends: Few, timeouts: Few, extra_timeouts: Few) {
  ends = 1 + later_ends
  rules = Rules { ends, time: regular_time, extra_time, timeouts, extra_timeouts, timeout_length }
  var game = Game(rules, 0)
  var keeper = Timekeeper(ends, timeouts, extra_timeouts)

  for _ in 0..450 {
    step = any_step(keeper.entries.size, keeper.tape.size)
    before = copy game
    refusal = follow(edit game, step)
    expect refusal == keeper.follow(step)
    expect refusal is none or game == before

    expect game.stretches.map(stretch => (Int(stretch.span.start), Int(stretch.span.length())))
      == keeper.entries.map(entry => (entry.start, entry.ticks))
    expect game.end == keeper.current_end()
    expect game.running() == keeper.running()
    expect game.timeout_clock() == keeper.timeout_ticks
    expect game.first_out() == keeper.first_out()
    for team in Team.all {
      expect game.timeouts_left(team) == keeper.card(keeper.period(), team).timeouts
      expect game.has_run_out(team) == keeper.is_out(team)
    }

    for (period, team), card in keeper.cards {
      expect game.time_left(team, ends + period) == card.time
    }
  }
}

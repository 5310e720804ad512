// What happens to a game when time passes, with no command.
part of game

// This is the only way for time to be charged.
pub fn Game.advance_to(edit self, now: Millis) {
  require now >= @now
  claim @now == now

  // The team that's thinking is charged exactly the time that passed, and nobody else anything.
  claim every team: Team, first: Int, last: Int {
    @charged(team, first, last)
      == (old self).charged(team, first, last)
        + if first <= @end <= last { (old self).thinks_for(team, now) } else { 0 }
  }

  // Time alone never stops a clock, and starts one only at the end of a timeout.
  claim if old @phase is :timeout and @game_time() >= old @timeout_ends {
    @phase is :thinking
      and @stretches.size == old @stretches.size + 1
      and @latest == @stretches.size
  } else {
    @phase == old @phase and @stretches.size == old @stretches.size and @latest == old @latest
  }

  claim @latest_stretch()?.team == (old self).latest_stretch()?.team

  // The two clocks never both move.
  claim @charged(:red, 1, max_ends) == (old self).charged(:red, 1, max_ends)
    or @charged(:yellow, 1, max_ends) == (old self).charged(:yellow, 1, max_ends)

  // A timeout runs down by just the time that passed.
  claim @timeout_clock() == max((old self).timeout_clock() - (now - old @now), 0)

  // Both clocks rest for the whole of a timeout.
  claim if old @phase is :timeout and now - old @now <= (old self).timeout_clock() {
    @has_charges_of(old self)
  }

  // Only an end that's still being played lasts any longer.
  claim every index, span in old @end_spans {
    is_current = index + 1 == @end and @phase is not :over
    @end_spans[index] == if is_current { Span { ..span, stop: @game_time() } } else { span }
  }

  time = @game_time() + (now - @now)
  if @phase is not :over { @end_spans[@end - 1].stop = time }
  match @phase {
    :thinking => @stretches[@latest - 1].span.stop = time
    :timeout if time < @timeout_ends => @timeouts[@timeouts.size - 1].span.stop = time
    :timeout => {
      @timeouts[@timeouts.size - 1].span.stop = @timeout_ends
      interrupted = @stretches[@latest - 1].team
      span = Span { start: @timeout_ends, stop: time }
      @stretches.push(Stretch { team: interrupted, end: @end, span })
      @latest = @stretches.size
      @phase = :thinking
    }
    :waiting | :stone | :over => {}
  }

  @now = now
}

// For claims: how long the team will think between now and `later`, if no command comes.
pub spec fn Game.thinks_for(self, team: Team, later: Int) -> Int {
  if @latest_stretch()?.team != team { return 0 }
  wait = later - @now
  match @phase {
    :thinking => wait
    :timeout => max(@game_time() + wait - @timeout_ends, 0)
    :waiting | :stone | :over => 0
  }
}

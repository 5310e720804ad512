// The commands that follow what's happening on the ice.
part of game

// ## Within an end

// Starts a team's clock. The other's clock, or a timeout, stops at the same instant.
pub fn Game.think(edit self, team: Team) {
  claim succeeds
    == (old @phase is not :over
      and not (old self).is_thinking(team)
      and old @stretches.size < max_stretches)
  claim if succeeds { @is_thinking(team) and @latest == @stretches.size }
  claim if succeeds {
    @stretches == old @stretches + [Stretch { team, end: @end, span: Span.at(@game_time()) }]
  }

  claim @has_charges_of(old self)

  if @phase is :over { fail Refusal.game_over }
  if @running() == team { fail Refusal.already_thinking }
  if @stretches.size >= max_stretches { fail Refusal.game_full }
  @stretches.push(Stretch { team, end: @end, span: Span.at(@game_time()) })
  @latest = @stretches.size
  @phase = :thinking
}

// A throw also ends a timeout, which would otherwise start a clock while the stone moves.
pub fn Game.throw(edit self) {
  claim succeeds == (old @phase is :thinking | :timeout)
  claim if succeeds { @phase is :stone }
  claim @has_charges_of(old self)

  if @phase is not (:thinking | :timeout) { fail Refusal.no_clock_running }
  @phase = :stone
}

// Stops the running clock, which starts again when the timeout is up.
pub fn Game.call_timeout(edit self, team: Team) {
  claim succeeds
    == (old @phase is :thinking
      and (old self).timeouts_left(team) > 0
      and old @stretches.size < max_stretches)
  claim if succeeds {
    @phase is :timeout and @timeout_clock() == @rules.timeout_length
  }

  claim if succeeds {
    @timeouts == old @timeouts + [Timeout { team, end: @end, span: Span.at(@game_time()) }]
  }

  claim @has_charges_of(old self)

  // It costs that team one timeout, and the other team none.
  claim every each_team: Team {
    cost = if succeeds and each_team == team { 1 } else { 0 }
    @timeouts_left(each_team) == (old self).timeouts_left(each_team) - cost
  }

  if @phase is not :thinking { fail Refusal.no_clock_running }
  if @timeouts_left(team) <= 0 { fail Refusal.no_timeouts_left }
  if @stretches.size >= max_stretches { fail Refusal.game_full }
  @timeouts.push(Timeout { team, end: @end, span: Span.at(@game_time()) })
  @timeout_ends = @game_time() + @rules.timeout_length
  @phase = :timeout
}

// ## From one end to the next

pub fn Game.finish_end(edit self) {
  claim succeeds == (old @phase is not (:waiting | :over))
  claim if succeeds and old @end < @rules.ends { @phase is :waiting and @end == old @end + 1 }
  claim if succeeds and old @end >= @rules.ends { @phase is :over and @end == old @end }
  claim @end_spans == old @end_spans + if @end > old @end { [Span.at(@game_time())] } else { [] }
  claim @has_charges_of(old self)

  if not @is_mid_end() { fail Refusal.between_ends }
  if @end < @rules.ends {
    @end_spans.push(Span.at(@game_time()))
    @end += 1
    @phase = :waiting
  } else {
    @phase = :over
  }
}

// Adds an extra end.
pub fn Game.tie(edit self) {
  claim succeeds == (old @phase is :over and old @end < max_ends)
  claim if succeeds { @phase is :waiting and @end == old @end + 1 }
  claim if succeeds { @end_spans == old @end_spans + [Span.at(@game_time())] }
  claim @has_charges_of(old self)

  // Both teams start it with the whole allowance, whatever they saved or overspent before.
  claim if succeeds {
    every team: Team { @time_left(team, @end) == @rules.extra_time }
  }

  claim if succeeds {
    every team: Team { @timeouts_left(team) == @rules.extra_timeouts }
  }

  if @phase is not :over { fail Refusal.ends_remain }
  if @end >= max_ends { fail Refusal.game_full }
  @end_spans.push(Span.at(@game_time()))
  @end += 1
  @phase = :waiting
}

// Goes back into the latest end that was played, with both clocks at rest. Without this, finishing
// an end by mistake would leave the game's real last end with no clock.
pub fn Game.reopen_end(edit self) {
  claim succeeds == (old @phase is :over or (old @phase is :waiting and old @end > 1))
  claim if succeeds { @phase is :stone }
  claim if succeeds {
    @end == if old @phase is :over { old @end } else { old @end - 1 }
  }

  claim @has_charges_of(old self)

  // The end goes on as if it had never been finished, and earlier ones are left alone.
  claim if succeeds {
    every index, span in @end_spans {
      was = old @end_spans[index]
      span == if index + 1 == @end { Span { ..was, stop: @game_time() } } else { was }
    }
  }

  if @is_mid_end() { fail Refusal.nothing_to_reopen }
  latest = @latest_stretch() else fail Refusal.nothing_to_reopen
  time = @game_time()
  @end = latest.end
  @end_spans.truncate(@end)
  @end_spans[@end - 1].stop = time
  @phase = :stone
}

// Compares a Game with a timekeeper who has real countdown clocks, and ticks them a millisecond at
// a time. The timekeeper calls none of the game's code.
import sim
import ./game { Game, Rules, Team }

type Few = Int where 0 <= it <= 2
type Step = think(Team) | throw | timeout(Team) | end | tie | reopen | move(Int, Team) | pass(Int)

const regular_time = 40
const extra_time = 9
const timeout_length = 4

// A card has one team's allowances for regular play, which is period 0, or for one extra end.
data Card { time: Int, timeouts: Int }
data Entry { team: Team, period: Int, ticks: Int = 0 }

type Timekeeper {
  regular_ends: Int,
  extra_timeouts: Int,
  cards: Map<(Int, Team), Card> = Map(),
  entries: List<Entry> = [],
  ends_finished: Int = 0,
  ends_allowed: Int,
  is_in_play: Bool = false,
  is_running: Bool = false,
  timeout_ticks: Int = 0,
}

fn Timekeeper.period(self) -> Int { @ends_allowed - @regular_ends }

fn Timekeeper.deal_cards(edit self, card: Card) {
  for team in Team.all { @cards[(@period(), team)] = card }
}

fn Timekeeper.card(edit self, period: Int, team: Team) -> edit Card {
  edit card = @cards.get((period, team)) else panic("that period has no cards")
  card
}

fn Timekeeper.latest_team(self) -> Team { @entries[@entries.size - 1].team }

fn Timekeeper.stop(edit self) {
  @is_running = false
  @timeout_ticks = 0
}

fn Timekeeper.start(edit self, team: Team) {
  @stop()
  @entries.push(Entry { team, period: @period() })
  @is_running = true
  @is_in_play = true
}

fn Timekeeper.tick(edit self) {
  if @is_running {
    @entries[@entries.size - 1].ticks += 1
    @card(@period(), @latest_team()).time -= 1
  } else if @timeout_ticks > 0 {
    @timeout_ticks -= 1
    if @timeout_ticks == 0 { @start(@latest_team()) }
  }
}

// Returns false if the step is refused.
fn Timekeeper.follow(edit self, step: Step) -> Bool {
  is_over = @ends_finished == @ends_allowed
  match step {
    :pass(ticks) => for _ in 0..ticks { @tick() }
    :think(team) if not is_over and not (@is_running and @latest_team() == team) => @start(team)
    :throw if @is_running or @timeout_ticks > 0 => @stop()
    :timeout(team) if @is_running and @card(@period(), team).timeouts > 0 => {
      @card(@period(), team).timeouts -= 1
      @stop()
      @timeout_ticks = timeout_length
    }
    :end if @is_in_play => {
      @stop()
      @is_in_play = false
      @ends_finished += 1
    }
    :tie if is_over => {
      @ends_allowed += 1
      @deal_cards(Card { time: extra_time, timeouts: @extra_timeouts })
    }
    :reopen if not @is_in_play and @ends_finished > 0 => {
      @ends_allowed = max(@regular_ends, @ends_finished)
      @ends_finished -= 1
      @is_in_play = true
    }
    :move(number, team) if @entries.get(number - 1) is some(found) and found.team != team => {
      entry = @entries[number - 1]
      @card(entry.period, entry.team).time += entry.ticks
      @card(entry.period, team).time -= entry.ticks
      @entries[number - 1].team = team
    }
    else => return false
  }

  true
}

fn follow(edit game: Game, step: Step) -> Bool {
  {
    match step {
      :pass(ticks) => game.advance_to(game.now + ticks)
      :think(team) => game.think(team)
      :throw => game.throw()
      :timeout(team) => game.call_timeout(team)
      :end => game.finish_end()
      :tie => game.tie()
      :reopen => game.reopen_end()
      :move(number, team) => game.move_stretch(number, team)
    }
  } catch _ {
    return false
  }

  true
}

fn any_step(stretches: Size) -> Step {
  team = Team.all[Sim.below(2)]
  match Sim.below(12) {
    0 | 1 => :think(team)
    2 => :throw
    3 => :timeout(team)
    4 => :end
    5 => :tie
    6 => :reopen
    7 | 8 => :move(Sim.below(stretches + 2), team)
    else => :pass(Sim.below(9))
  }
}

test "a game agrees with the timekeeper" (later_ends: Few, timeouts: Few, extra_timeouts: Few) {
  ends = 1 + later_ends
  rules = Rules { ends, time: regular_time, extra_time, timeouts, extra_timeouts, timeout_length }
  var game = Game(rules, 0)
  var keeper = Timekeeper { regular_ends: ends, ends_allowed: ends, extra_timeouts }
  keeper.deal_cards(Card { time: regular_time, timeouts })

  for _ in 0..300 {
    step = any_step(keeper.entries.size)
    before = copy game
    is_accepted = follow(edit game, step)
    expect is_accepted == keeper.follow(step)
    expect is_accepted or game == before

    expect game.end == min(keeper.ends_finished + 1, keeper.ends_allowed)
    expect game.timeout_clock() == keeper.timeout_ticks
    for team in Team.all {
      expect (game.running() == team) == (keeper.is_running and keeper.latest_team() == team)
      expect game.timeouts_left(team) == keeper.card(keeper.period(), team).timeouts
      expect game.has_run_out(team)
        == keeper.cards.any((key, card) => key.1 == team and card.time <= 0)
    }

    for (period, team), card in keeper.cards {
      expect game.time_left(team, ends + period) == card.time
    }
  }
}

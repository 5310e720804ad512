// The model that tests compare with: a timekeeper who has real countdown clocks, and moves them one
// tick at a time. The timekeeper calls none of the game's code.
import sim
import ./game { Team }

pub type Few = Int where 0 <= it <= 2

pub type Step =
  | think(Team)
  | throw
  | timeout(Team)
  | end
  | tie
  | reopen
  | move(Int, Team)
  | pass(Int)

pub const regular_time = 40
pub const extra_time = 9
pub const timeout_length = 4

// A card has one team's allowances for regular play, which is period 0, or for one extra end.
pub data Card { time: Int, timeouts: Int }
pub data Entry { team: Team, end: Int, period: Int, start: Int, ticks: Int = 0 }

pub data Timekeeper {
  regular_ends: Int,
  extra_timeouts: Int,
  cards: Map<(Int, Team), Card> = Map(),
  entries: List<Entry> = [],
  ends_finished: Int = 0,
  ends_allowed: Int,
  is_in_play: Bool = false,
  is_running: Bool = false,
  timeout_ticks: Int = 0,
  ticks: Int = 0,
}

pub fn Timekeeper.new(ends: Int, timeouts: Int, extra_timeouts: Int) -> Timekeeper {
  var keeper = Timekeeper { regular_ends: ends, ends_allowed: ends, extra_timeouts }
  keeper.deal_cards(Card { time: regular_time, timeouts })
  keeper
}

pub fn Timekeeper.period(self) -> Int { @ends_allowed - @regular_ends }

fn Timekeeper.deal_cards(edit self, card: Card) {
  for team in Team.all { @cards[(@period(), team)] = card }
}

pub fn Timekeeper.card(self, period: Int, team: Team) -> edit Card { @cards[(period, team)] }

pub fn Timekeeper.latest_team(self) -> Team { @entries[@entries.size - 1].team }

fn Timekeeper.stop(edit self) {
  @is_running = false
  @timeout_ticks = 0
}

fn Timekeeper.start(edit self, team: Team) {
  @stop()
  @entries.push(Entry { team, end: @ends_finished + 1, period: @period(), start: @ticks })
  @is_running = true
  @is_in_play = true
}

pub fn Timekeeper.tick(edit self) {
  @ticks += 1
  if @is_running {
    @entries[@entries.size - 1].ticks += 1
    @card(@period(), @latest_team()).time -= 1
  } else if @timeout_ticks > 0 {
    @timeout_ticks -= 1
    if @timeout_ticks == 0 { @start(@latest_team()) }
  }
}

// Returns false if the step is refused.
pub fn Timekeeper.follow(edit self, step: Step) -> Bool {
  is_over = @ends_finished == @ends_allowed
  match step {
    :pass(ticks) => for _ in 0..ticks { @tick() }
    :think(team) if not is_over and not (@is_running and @latest_team() == team) => @start(team)
    :throw if @is_running or @timeout_ticks > 0 => @stop()
    :timeout(team) if @is_running and @card(@period(), team).timeouts > 0 => {
      @card(@period(), team).timeouts -= 1
      @stop()
      @timeout_ticks = timeout_length
    }
    :end if @is_in_play => {
      @stop()
      @is_in_play = false
      @ends_finished += 1
    }
    :tie if is_over => {
      @ends_allowed += 1
      @deal_cards(Card { time: extra_time, timeouts: @extra_timeouts })
    }
    :reopen if not @is_in_play and @ends_finished > 0 => {
      @ends_allowed = max(@regular_ends, @ends_finished)
      @ends_finished -= 1
      @is_in_play = true
    }
    :move(number, team) if @entries.get(number - 1) is some(found) and found.team != team => {
      entry = @entries[number - 1]
      @card(entry.period, entry.team).time += entry.ticks
      @card(entry.period, team).time -= entry.ticks
      @entries[number - 1].team = team
    }
    else => return false
  }

  true
}

pub fn any_step(stretches: Size) -> Step {
  team = Team.all[Sim.below(2)]
  match Sim.below(12) {
    0 | 1 => :think(team)
    2 => :throw
    3 => :timeout(team)
    4 => :end
    5 => :tie
    6 => :reopen
    7 | 8 => :move(Sim.below(stretches + 2), team)
    else => :pass(Sim.below(9))
  }
}

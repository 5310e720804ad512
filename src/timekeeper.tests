// The model that tests compare with: a timekeeper who has real countdown clocks, and moves them one
// tick at a time, and marks on a tape what each tick went to. The timekeeper calls none of the
// game's code, and mustn't, or one slip would change both.
//
// generated_games.tests compares it with a Game, and session.tests with the whole server.
import sim
import ./stretch { Edge, Team }

pub type Few = Int where 0 <= it <= 2

pub type Step =
  | think(Team)
  | throw
  | timeout(Team)
  | end
  | tie
  | reopen
  | move(Int, Team)
  | move_timeout(Team)
  | retime(Int, Edge, Int)
  | insert(Team, Int, Int)
  | pass(Int)

pub const regular_time = 40
pub const extra_time = 9
pub const timeout_length = 4

// A card has one team's allowances for regular play, which is period 0, or for one extra end.
pub data Card { time: Int, timeouts: Int }

pub data Entry {
  team: Team,
  end: Int,
  period: Int,
  start: Int,
  ticks: Int = 0,
  is_inserted: Bool = false,
}

type Use = nothing | timeout | entry(Int)

// One tick on the tape. Those after the last end are in none.
data Mark { end: Int?, use: Use }

pub data Timekeeper {
  regular_ends: Int,
  extra_timeouts: Int,
  cards: Map<(Int, Team), Card> = Map(),
  entries: List<Entry> = [],
  ends_finished: Int = 0,
  ends_allowed: Int,
  is_mid_end: Bool = false,  // A clock has run in this end, and it isn't finished.
  is_running: Bool = false,
  timeout_ticks: Int = 0,
  tape: List<Mark> = [],
  last_finish: Int = 0,               // how long the tape was at the latest `end`
  last_timeout: (Int, Team)? = none,  // the card that the latest timeout is marked on
}

pub fn Timekeeper.new(ends: Int, timeouts: Int, extra_timeouts: Int) -> Timekeeper {
  var keeper = Timekeeper { regular_ends: ends, ends_allowed: ends, extra_timeouts }
  keeper.deal_cards(Card { time: regular_time, timeouts })
  keeper
}

// ## What the timekeeper can tell

pub fn Timekeeper.period(self) -> Int { @ends_allowed - @regular_ends }

pub fn Timekeeper.card(self, period: Int, team: Team) -> edit Card { @cards[(period, team)] }

// The number of the entry whose clock started last, or 0.
pub fn Timekeeper.latest(self) -> Int {
  @entries.find_last_where(entry => not entry.is_inserted).map(index => index + 1) else 0
}

fn Timekeeper.latest_team(self) -> Team { @entries[@latest() - 1].team }

pub fn Timekeeper.running(self) -> Team? {
  if @is_running { @latest_team() } else { none }
}

pub fn Timekeeper.is_over(self) -> Bool { @ends_finished == @ends_allowed }

// As for a Game, this is true between ends too.
pub fn Timekeeper.is_in_play(self) -> Bool { @latest() > 0 and not @is_over() }

// The end that's being played or is coming, or the last one if the game is over.
pub fn Timekeeper.current_end(self) -> Int { min(@ends_finished + 1, @ends_allowed) }

pub fn Timekeeper.is_out(self, team: Team) -> Bool {
  @cards.any((key, card) => key.1 == team and card.time <= 0)
}

// Plays the tape back on fresh clocks. If both teams reach zero, returns the one that did so first.
pub fn Timekeeper.first_out(self) -> Team? {
  var used = Map<(Int, Team), Int>(), out = List<Team>()
  for mark in @tape {
    :entry(number) = mark.use else continue
    entry = @entries[number - 1]
    used.increment((entry.period, entry.team))
    allowance = if entry.period == 0 { regular_time } else { extra_time }
    if used[(entry.period, entry.team)] == allowance { out.push_unique(entry.team) }
  }

  if out is [first, _] { first } else { none }
}

// ## Which steps are refused

// The word that the server should refuse this step with, or none if it should accept it.
fn Timekeeper.refusal(self, step: Step) -> Text? {
  match step {
    :think(_) if @is_over() => "game_over"
    :think(team) if @running() == team => "already_thinking"
    :throw if not @is_running and @timeout_ticks == 0 => "no_clock_running"
    :timeout(_) if not @is_running => "no_clock_running"
    :timeout(team) if @card(@period(), team).timeouts == 0 => "no_timeouts_left"
    :end if not @is_mid_end => "between_ends"
    :tie if not @is_over() => "ends_remain"
    :reopen if @is_mid_end or @ends_finished == 0 => "nothing_to_reopen"
    :pass(_) | :think(_) | :throw | :timeout(_) | :end | :tie | :reopen => none
    :move(number, team) => @move_refusal(number, team)
    :move_timeout(team) => @move_timeout_refusal(team)
    :retime(number, edge, shift) => @retime_refusal(number, edge, shift)
    :insert(_, start, stop) => @insert_refusal(start, stop)
  }
}

fn Timekeeper.move_refusal(self, number: Int, team: Team) -> Text? {
  entry = @entries.get(number - 1) else return "no_such_stretch"
  if entry.team == team { return "already_charged" }
  none
}

fn Timekeeper.move_timeout_refusal(self, team: Team) -> Text? {
  (period, payer) = @last_timeout else return "no_such_timeout"
  if payer == team { return "already_charged" }
  if @card(period, team).timeouts == 0 { return "no_timeouts_left" }
  none
}

// An entry's first tick, and the one after its last, if an edge were moved.
fn Entry.shifted(self, edge: Edge, shift: Int) -> (Int, Int) {
  match edge {
    :start => (@start + shift, @start + @ticks)
    :stop => (@start, @start + @ticks + shift)
  }
}

fn Timekeeper.retime_refusal(self, number: Int, edge: Edge, shift: Int) -> Text? {
  entry = @entries.get(number - 1) else return "no_such_stretch"
  if edge is :stop and @is_running and number == @latest() { return "still_running" }
  (start, stop) = entry.shifted(edge, shift)
  if stop < start { return "negative_length" }
  if start < 0 or stop > @tape.size { return "outside_end" }
  marks = @tape[start..stop]
  if marks.any(mark => mark.end != entry.end) { return "outside_end" }
  if marks.any(mark => mark.use != :nothing and mark.use != :entry(number)) { return "overlap" }
  none
}

// No generated game is long enough to be full.
fn Timekeeper.insert_refusal(self, start: Int, stop: Int) -> Text? {
  if stop > @tape.size { return "outside_end" }
  marks = @tape[start..stop]
  played = @entries.filter(entry => not entry.is_inserted).map(entry => entry.end)
  if not played.any(end => marks.all(mark => mark.end == end)) { return "outside_end" }
  if marks.any(mark => mark.use != :nothing) { return "overlap" }
  none
}

// ## What a step does

// Carries out the step, unless it's refused. Then it returns the word for the refusal.
pub fn Timekeeper.follow(edit self, step: Step) -> Text? {
  if @refusal(step) is some(word) { return word }

  match step {
    :pass(ticks) => for _ in 0..ticks { @tick() }
    :think(team) => @start(team)
    :throw => @stop()
    :timeout(team) => {
      @card(@period(), team).timeouts -= 1
      @last_timeout = (@period(), team)
      @stop()
      @timeout_ticks = timeout_length
    }
    :end => {
      @stop()
      @is_mid_end = false
      @ends_finished += 1
      @last_finish = @tape.size
    }
    :tie => {
      @ends_allowed += 1
      @deal_cards(Card { time: extra_time, timeouts: @extra_timeouts })
    }
    :reopen => {
      @ends_allowed = max(@regular_ends, @ends_finished)
      for tick in @last_finish..@tape.size { @tape[tick].end = @ends_finished }
      @ends_finished -= 1
      @is_mid_end = true
    }
    :move(number, team) => {
      entry = @entries[number - 1]
      @card(entry.period, entry.team).time += entry.ticks
      @card(entry.period, team).time -= entry.ticks
      @entries[number - 1].team = team
    }
    :move_timeout(team) => {
      (period, payer) = @last_timeout else panic("a timeout has been called")
      @card(period, payer).timeouts += 1
      @card(period, team).timeouts -= 1
      @last_timeout = (period, team)
    }
    :retime(number, edge, shift) => {
      (start, stop) = @entries[number - 1].shifted(edge, shift)
      @redraw(number, start, stop)
    }
    :insert(team, start, stop) => {
      end = @tape[start].end else panic("an insert lies in an end")
      period = max(end - @regular_ends, 0)
      @entries.push(Entry { team, end, period, start, is_inserted: true })
      @redraw(@entries.size, start, stop)
    }
  }

  none
}

pub fn Timekeeper.tick(edit self) {
  end: Int? = if @is_over() { none } else { @current_end() }
  if @is_running {
    @tape.push(Mark { end, use: :entry(@latest()) })
    @entries[@latest() - 1].ticks += 1
    @card(@period(), @latest_team()).time -= 1
  } else if @timeout_ticks > 0 {
    @tape.push(Mark { end, use: :timeout })
    @timeout_ticks -= 1
    if @timeout_ticks == 0 { @start(@latest_team()) }
  } else {
    @tape.push(Mark { end, use: :nothing })
  }
}

fn Timekeeper.start(edit self, team: Team) {
  @stop()
  @entries.push(Entry { team, end: @current_end(), period: @period(), start: @tape.size })
  @is_running = true
  @is_mid_end = true
}

fn Timekeeper.stop(edit self) {
  @is_running = false
  @timeout_ticks = 0
}

fn Timekeeper.deal_cards(edit self, card: Card) {
  for team in Team.all { @cards[(@period(), team)] = card }
}

// Rubs an entry's ticks off the tape and marks these, with a refund or a charge for each.
fn Timekeeper.redraw(edit self, number: Int, start: Int, stop: Int) {
  entry = @entries[number - 1]
  for tick in 0..@tape.size {
    if @tape[tick].use == :entry(number) {
      @tape[tick].use = :nothing
      @card(entry.period, entry.team).time += 1
    }

    if start <= tick < stop {
      @tape[tick].use = :entry(number)
      @card(entry.period, entry.team).time -= 1
    }
  }

  @entries[number - 1] = Entry { ..entry, start, ticks: stop - start }
}

// ## Generated steps

// Most are small, so that they land on an edge or just past it.
fn any_length() -> Int { 1 + Sim.below([1, 4, 20][Sim.below(3)]) }

fn any_shift() -> Int { [-1, 1][Sim.below(2)] * any_length() }

pub fn any_step(stretches: Size, ticks: Size) -> Step {
  team = Team.all[Sim.below(2)]
  match Sim.below(20) {
    0 | 1 => :think(team)
    2 => :throw
    3 => :timeout(team)
    4 => :end
    5 => :tie
    6 => :reopen
    7 | 8 => :move(Sim.below(stretches + 2), team)
    9 | 10 => :retime(Sim.below(stretches + 2), Edge.all[Sim.below(2)], any_shift())
    11 | 12 => :retime(max(stretches - Sim.below(3), 0), Edge.all[Sim.below(2)], any_shift())
    13 | 14 => {
      start = max(ticks - Sim.below([10, ticks + 1][Sim.below(2)]), 0)
      :insert(team, start, start + any_length())
    }
    15 | 16 => :move_timeout(team)
    else => :pass(Sim.below(9))
  }
}

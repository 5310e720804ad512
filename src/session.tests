// Sends the whole server generated lines, and compares every byte of its replies with what the
// timekeeper would say. Nothing here calls the server's own parser or formatter.
import fake_net
import sim
import server/scenarios { wait, write_bytes }
import ./scene { with_flags }
import ./stretch { Team }
import ./timekeeper { Step, Timekeeper, any_step, extra_time, regular_time, timeout_length }

with scenarios

// This is longer than an exchange takes, so each line can be sent exactly on a tick.
const tick = 125ms

type Line = new(ends: Int, timeouts: Int, extra_timeouts: Int) | clear | abandon | play(Step)

fn clock_face(ticks: Int) -> Text {
  if ticks < 0 { return "-{clock_face(-ticks)}" }
  ms = ticks * tick.ms()
  digits = (ms % 60_000).zero_pad(5)
  "{ms / 60_000}:{digits[..2]}.{digits[2..]}"
}

fn Line.spelled(self) -> Text {
  match self {
    :new(ends, timeouts, extra_timeouts) => {
      "new ends={ends} time={clock_face(regular_time)} extra_time={clock_face(extra_time)}"
        + " timeouts={timeouts} extra_timeouts={extra_timeouts}"
        + " timeout_length={clock_face(timeout_length)}"
    }
    :clear => "clear"
    :abandon => "abandon"
    :play(:pass(ticks)) => "advance {clock_face(ticks)}"
    :play(:think(team)) => "think {team.name}"
    :play(:throw) => "throw"
    :play(:timeout(team)) => "timeout {team.name}"
    :play(:end) => "end"
    :play(:tie) => "tie"
    :play(:reopen) => "reopen"
    :play(:move(number, team)) => "move {number} {team.name}"
    :play(:move_timeout(team)) => "move timeout {team.name}"
    :play(:retime(number, edge, shift)) =>
      "retime {number} {edge.name} {if shift > 0 { "+" } else { "" }}{clock_face(shift)}"
    :play(:insert(team, start, stop)) => "insert {team.name} {clock_face(start)} {clock_face(stop)}"
  }
}

fn expected_phase(keeper: Timekeeper) -> Str {
  if keeper.is_running { return "thinking" }
  if keeper.timeout_ticks > 0 { return "timeout" }
  if keeper.is_mid_end { return "stone" }
  if keeper.is_over() { "over" } else { "waiting" }
}

fn expected_status(keeper: Timekeeper) -> Text {
  (red, yellow) = (keeper.card(keeper.period(), :red), keeper.card(keeper.period(), :yellow))
  running = keeper.running().map(team => team.name) else "none"
  out = Team.all.filter(team => keeper.is_out(team))
  "ok end={keeper.current_end()} extra={keeper.period()}"
    + " phase={expected_phase(keeper)} running={running} stretch={keeper.latest()}"
    + " red={clock_face(red.time)} yellow={clock_face(yellow.time)}"
    + " timeout={clock_face(keeper.timeout_ticks)}"
    + " red_timeouts={red.timeouts} yellow_timeouts={yellow.timeouts}"
    + " out={match out { [] => "none"; [team] => team.name; else => "both" }}"
}

fn expected_log(keeper: Timekeeper) -> Text {
  var lines = "ok stretches={keeper.entries.size} now={clock_face(keeper.tape.size)}"
  if keeper.first_out() is some(team) { lines.add(" first_out={team.name}") }
  for number in 1..=keeper.entries.size {
    entry = keeper.entries[number - 1]
    lines.add("\nstretch={number} end={entry.end} team={entry.team.name}")
    lines.add(" length={clock_face(entry.ticks)} start={clock_face(entry.start)} stop=")
    is_running = keeper.is_running and number == keeper.latest()
    lines.add(if is_running { "none" } else { clock_face(entry.start + entry.ticks) })
  }

  lines
}

type Rink { has_manual_clock: Bool, keeper: Timekeeper? = none }

// Follows an operator's line, and returns the reply that's due.
fn Rink.follow(edit self, line: Line) -> Text {
  match line {
    :clear if @keeper is some(keeper) and keeper.is_in_play() => return "error game_in_play"
    :clear | :abandon => {
      @keeper = none
      return "ok"
    }
    :new(ends, timeouts, extra_timeouts) => {
      if @keeper is not none { return "error game_exists" }
      @keeper = Timekeeper(ends, timeouts, extra_timeouts)
    }
    :play(:pass(_)) if not @has_manual_clock => return "error real_clock"
    :play(step) => {
      edit keeper = @keeper else return "error no_game"
      if keeper.follow(step) is some(refusal) { return "error {refusal}" }
    }
  }

  @status()
}

fn Rink.status(self) -> Text { @keeper.map(expected_status) else "error no_game" }

fn Rink.log(self) -> Text { @keeper.map(expected_log) else "error no_game" }

fn any_line(rink: Rink) -> Line {
  if Sim.below(100) == 0 {
    return if Sim.below(2) == 0 { :clear } else { :abandon }
  }

  if Sim.below(if rink.keeper is none { 3 } else { 50 }) == 0 {
    return :new(1 + Sim.below(3), Sim.below(3), Sim.below(3))
  }

  :play(any_step(rink.keeper?.entries.size else 0, rink.keeper?.tape.size else 0))
}

// The status and the log are read after every line, so a refusal that changed either would show.
fn exchange(connection: Str, line: Str) -> Text {
  write_bytes(connection, "{line}\nstatus\nlog\n", 1s).bytes().utf8_lossy()
}

fn try_a_line(edit rink: Rink) {
  line = any_line(rink)
  match Sim.below(12) {
    0 => expect exchange("scoreboard", line.spelled())
      == "error not_operator\n{rink.status()}\nerror not_operator\n"
    1 => expect exchange("operator", "{line.spelled()} please")
      == "error bad_arguments\n{rink.status()}\n{rink.log()}\n"
    else => {
      reply = rink.follow(line)
      expect exchange("operator", line.spelled()) == "{reply}\n{rink.status()}\n{rink.log()}\n"
    }
  }
}

test "the server's replies are the timekeeper's" (has_manual_clock: Bool, start_delay_ms: u16) {
  with_flags(if has_manual_clock { ["--manual-clock"] } else { [] }, () => {
    // With no delay on the network, a line is read at the instant that it's sent.
    fake_net.Network.set_faults(fake_net.no_faults)
    wait(Duration.from_ms(start_delay_ms))
    var rink = Rink { has_manual_clock }
    started = Clock.monotonic()
    for ticks in 1..=300 {
      try_a_line(edit rink)
      wait(started + tick * ticks - Clock.monotonic())
      if not has_manual_clock and edit rink.keeper is some(keeper) { keeper.tick() }
    }
  })
}

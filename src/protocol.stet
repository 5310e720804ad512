// Turns lines into requests, and a game into the lines that describe it. README.md lists them all.
import ./allowances { End, Length, Rules }
import ./game { Game }
import ./millis { Millis, Shift }
import ./refusal { Refusal }
import ./span { NonemptySpan, Span }
import ./stretch { Edge, Team }

pub type Request = status | log | login(token: Text) | command(Command)

// A request that changes something, which only an operator may send.
pub type Command =
  | new(Rules)
  | clear
  | abandon
  | advance(Millis)
  | think(Team)
  | throw
  | timeout(Team)
  | end
  | tie
  | reopen
  | move(stretch: Int, team: Team)
  | move_timeout(Team)
  | retime(stretch: Int, edge: Edge, shift: Shift)
  | insert(team: Team, span: NonemptySpan)

// For claims: these words are a way to ask for that request. Times and settings are left to tests.
spec fn asks_for(words: [Str], request: Request) -> Bool {
  match request {
    :status => words is ["status"]
    :log => words is ["log"]
    :login(token) => words is ["login", word] and word == token
    :command(:new(_)) => words is ["new", ..]
    :command(:clear) => words is ["clear"]
    :command(:abandon) => words is ["abandon"]
    :command(:advance(_)) => words is ["advance", _]
    :command(:think(team)) => words is ["think", name] and name == team.name
    :command(:throw) => words is ["throw"]
    :command(:timeout(team)) => words is ["timeout", name] and name == team.name
    :command(:end) => words is ["end"]
    :command(:tie) => words is ["tie"]
    :command(:reopen) => words is ["reopen"]
    :command(:move(number, team)) => {
      words is ["move", digits, name] and digits.parse_digits(10) == number and name == team.name
    }
    :command(:move_timeout(team)) => words is ["move", "timeout", name] and name == team.name
    :command(:retime(number, edge, _)) => {
      words is ["retime", digits, name, _]
        and digits.parse_digits(10) == number
        and name == edge.name
    }
    :command(:insert(team, _)) => words is ["insert", name, _, _] and name == team.name
  }
}

pub fn parse(line: [u8]) -> Request {
  // No line is taken for a request that it doesn't spell.
  claim if succeeds {
    line.utf8() is some(text) and asks_for(text.words().list(), result)
  }

  words = (line.utf8() else fail Refusal.unknown_command).words().list()
  name = words.first() else fail Refusal.unknown_command
  arguments = words[1..]
  request: Request? = match name {
    "status" => alone(:status, arguments)
    "log" => alone(:log, arguments)
    "login" => if arguments is [token] { :login(token) } else { none }
    "new" => parse_new(arguments)
    "clear" => alone(:command(:clear), arguments)
    "abandon" => alone(:command(:abandon), arguments)
    "advance" => parse_advance(arguments)
    "think" => only_team(arguments).map(team => :command(:think(team)))
    "throw" => alone(:command(:throw), arguments)
    "timeout" => only_team(arguments).map(team => :command(:timeout(team)))
    "end" => alone(:command(:end), arguments)
    "tie" => alone(:command(:tie), arguments)
    "reopen" => alone(:command(:reopen), arguments)
    "move" => parse_move(arguments)
    "retime" => parse_retime(arguments)
    "insert" => parse_insert(arguments)
    else => fail Refusal.unknown_command
  }

  request else fail Refusal.bad_arguments
}

// For a request that takes no arguments.
fn alone(request: Request, arguments: [Str]) -> Request? {
  if arguments.is_empty() { request } else { none }
}

fn only_team(arguments: [Str]) -> Team? {
  [name] = arguments else return none
  Team.from_name(name)
}

fn parse_advance(arguments: [Str]) -> Request? {
  [time] = arguments else return none
  :command(:advance(try millis.parse(time)))
}

fn parse_move(arguments: [Str]) -> Request? {
  [what, name] = arguments else return none
  team = try Team.from_name(name)
  if what == "timeout" { return :command(:move_timeout(team)) }
  :command(:move(try what.parse_digits(10), team))
}

fn parse_retime(arguments: [Str]) -> Request? {
  [digits, edge, shift] = arguments else return none
  number = try digits.parse_digits(10)
  :command(:retime(number, try Edge.from_name(edge), try millis.parse_shift(shift)))
}

fn parse_insert(arguments: [Str]) -> Request? {
  [team, from, until] = arguments else return none
  (start, stop) = (try millis.parse(from), try millis.parse(until))
  if stop <= start { return none }
  :command(:insert(try Team.from_name(team), Span { start, stop }))
}

fn parse_new(arguments: [Str]) -> Request? {
  // With one argument for each setting, none can be unknown or repeated unless another is missing.
  if arguments.size != 6 { return none }
  :command(:new(Rules {
    ends: try End.of(try number_setting(arguments, "ends=")),
    time: try length_setting(arguments, "time="),
    extra_time: try length_setting(arguments, "extra_time="),
    timeouts: try Size.of(try number_setting(arguments, "timeouts=")),
    extra_timeouts: try Size.of(try number_setting(arguments, "extra_timeouts=")),
    timeout_length: try length_setting(arguments, "timeout_length="),
  }))
}

fn setting(arguments: [Str], prefix: Str) -> Text? {
  for argument in arguments {
    if argument.strip_prefix(prefix) is some(value) { return value }
  }

  none
}

fn number_setting(arguments: [Str], prefix: Str) -> Int? {
  (try setting(arguments, prefix)).parse_digits(10)
}

fn length_setting(arguments: [Str], prefix: Str) -> Length? {
  Length.of(try millis.parse(try setting(arguments, prefix)))
}

pub fn status_line(game: Game) -> Text {
  fields: List<Text> = [
    "end={game.end}",
    "extra={max(game.end - game.rules.ends, 0)}",
    "phase={game.phase.name}",
    "running={game.running().map(team => team.name) else "none"}",
    "stretch={game.latest}",
    "red={millis.format(game.time_left(:red, game.end))}",
    "yellow={millis.format(game.time_left(:yellow, game.end))}",
    "timeout={millis.format(game.timeout_clock())}",
    "red_timeouts={game.timeouts_left(:red)}",
    "yellow_timeouts={game.timeouts_left(:yellow)}",
    "out={out_field(game.has_run_out(:red), game.has_run_out(:yellow))}",
  ]
  "ok {fields.join(" ")}"
}

table out_field(is_red_out: Bool, is_yellow_out: Bool) -> Str {
  false | false => "none"
  true  | false => "red"
  false | true  => "yellow"
  true  | true  => "both"
}

// Lists the stretches, so that the operator can find the one to correct.
pub fn log_lines(game: Game) -> Text {
  var lines = "ok stretches={game.stretches.size} now={millis.format(game.game_time())}"
  if game.first_out() is some(team) { lines.add(" first_out={team.name}") }
  for index, stretch in game.stretches {
    stop: Text = if game.is_running(index + 1) { "none" } else { millis.format(stretch.span.stop) }
    lines.add("\nstretch={index + 1} end={stretch.end} team={stretch.team.name}")
    lines.add(" length={millis.format(stretch.span.length())}")
    lines.add(" start={millis.format(stretch.span.start)} stop={stop}")
  }

  lines
}

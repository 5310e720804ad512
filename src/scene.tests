// Helpers for the tests that run the real main on a simulated network and clock, where a wait takes
// no time.
import net
import server/listener
import server/scenarios { write_bytes_until }
import ./main
import ./talk

pub const token = "a-token-for-the-tests"

// These lines set up games of two ends, and are named for each team's time in regular play.
pub const ten_minute_game =
  "new ends=2 time=10:00 extra_time=2:00 timeouts=2 extra_timeouts=1 timeout_length=1:00"

pub const one_minute_game =
  "new ends=2 time=1:00 extra_time=0:30 timeouts=1 extra_timeouts=1 timeout_length=1:00"

const host = "127.0.0.1"
const port_number = 8090

// How to start a server with that value of OPERATORS, where `connect` will find it.
pub fn settings_for(operators: Str) -> List<Text> {
  ["OPERATORS={operators}", "--listen", "{host}:{port_number}"]
}

const settings = settings_for("ann:{token}")

pub fn with_flags(flags: List<Text>, scenario: fn()) {
  scenarios.run(main.main, settings: (settings + flags).map(setting => setting[..]), () => {
    log_in("operator")
    scenario()
  })
}

pub fn with_server(scenario: fn()) { with_flags([], scenario) }

pub fn with_manual_clock(scenario: fn()) { with_flags(["--manual-clock"], scenario) }

// The clock is manual. An earlier game has moved it, so its time isn't game time.
pub fn with_one_minute_game(scenario: fn()) {
  with_manual_clock(() => {
    _ = play([one_minute_game, "advance 7:00", "abandon", one_minute_game])
    scenario()
  })
}

// The clock is manual, and the operator takes one of the places.
pub fn with_places(places: Int, scenario: fn()) {
  options = listener.Options { ..talk.options, max_connections: places }
  scenarios.run(
    () => {
      main.serve(options) catch _ { return 1 }
      0
    },
    settings: (settings + ["--manual-clock"]).map(setting => setting[..]),
    () => {
      log_in("operator")
      scenario()
    },
  )
}

pub fn log_in(connection: Str) { expect send(connection, "login {token}") == "ok" }

// Sends a line on the named connection, which stays open, and returns the reply.
pub fn send(connection: Str, line: Str) -> Text {
  reply = write_bytes_until(connection, "{line}\n", 1s, so_far => so_far.bytes().ends_with("\n"))
  reply.bytes().utf8_lossy().trim_end()
}

pub fn operator(line: Str) -> Text { send("operator", line) }

// Sends lines that all have to succeed, and returns the last reply.
pub fn play(lines: [Str]) -> Text {
  var reply = ""
  for line in lines {
    reply = operator(line)
    expect reply.starts_with("ok")
  }

  reply
}

pub fn status() -> Text { send("scoreboard", "status") }

// Picks some fields out of a reply, in the order asked for.
pub fn pick(reply: Str, names: Str) -> Text {
  values = names.words().map(name => {
    field = reply.words().first_where(word => word.starts_with("{name}="))
      else panic("no {name} in {reply}")
    "{field.trim_prefix("{name}=")}"
  })

  values.join(" ")
}

// Opens a connection with no name, which closes when it's dropped.
pub fn connect() -> net.Conn { net.connect(host, port_number) }

pub fn ask(connection: net.Conn, line: Str) -> Text {
  connection.add("{line}\n")
  (connection.next() else panic("no reply to {line}")).utf8_lossy().trim_end()
}

pub fn expect_last_reply(connection: net.Conn, line: Str, reply: Str) {
  expect ask(connection, line) == reply
  expect connection.next() is none
}

// Sends the lines all at once on a new connection, and returns all that comes back.
pub fn send_batch(lines: Str) -> Text {
  connection = connect()
  connection.add(lines)
  Net.shutdown(connection)
  var replies = List<u8>()
  while connection.next() is some(bytes) { replies.extend(bytes) }
  replies.utf8_lossy()
}

// Sends lines that all have to succeed, and checks these fields of the last reply.
pub fn expect_shown(lines: [Str], fields: Str) {
  reply = play(lines)
  for field in fields.words() {
    name = field.cut('=').0
    expect "{name}={pick(reply, name)}" == field
  }
}

pub fn expect_refused(lines: [Str], refusal: Str) {
  before = (status(), operator("log"))
  for line in lines { expect operator(line) == "error {refusal}" }
  expect (status(), operator("log")) == before
}

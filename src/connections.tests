// Who gets a connection, and who keeps it.
import server/scenarios { close, wait, write_bytes }
import ./scene { log_in, operator, send, status, ten_minute_game, with_places, with_server }

with scenarios

// This only listens, so it doesn't break the client's silence.
fn is_closed(connection: Str) -> Bool {
  reply = write_bytes(connection, "", 10ms)
  expect reply.bytes() == ""
  reply.is_closed()
}

fn expect_no_place() {
  reply = write_bytes("latecomer", "status\n", 1s)
  expect reply.bytes() == "error server_full\n"
  expect reply.is_closed()
}

test "a client that hasn't logged in is disconnected after a minute's silence" {
  with_server(() => {
    _ = write_bytes("scoreboard", each("", "status\n", "login\n", "clear\n"), 100ms)
    wait(59s)
    expect not is_closed("scoreboard")
    wait(2s)
    expect is_closed("scoreboard")
    expect not is_closed("operator")
  })
}

test "a scoreboard that keeps asking stays connected" {
  with_server(() => {
    for _ in 0..3 {
      expect status() == "error no_game"
      wait(59s)
      expect not is_closed("scoreboard")
    }
  })
}

test "a line that's never finished isn't run, and closes the connection after half a minute" {
  with_server(() => {
    before = operator(ten_minute_game)
    _ = write_bytes("operator", "clear", 10ms)
    if each(true, false) {
      close("operator")
    } else {
      wait(29s)
      expect not is_closed("operator")
      wait(2s)
      expect is_closed("operator")
    }

    wait(1s)
    expect status() == before
  })
}

test "a client that finds no place is told so, and gets one when another leaves" {
  with_places(2, () => {
    expect status() == "error no_game"
    expect_no_place()
    close("scoreboard")
    wait(100ms)
    expect send("latecomer", "status") == "error no_game"
  })
}

test "on a full server, a scoreboard that's silent for five seconds gives way to an operator" {
  with_places(2, () => {
    expect status() == "error no_game"
    wait(4s)
    expect_no_place()
    wait(2s)
    expect not is_closed("scoreboard")  // Nobody needs its place yet.
    log_in("relief operator")
    expect is_closed("scoreboard")
    expect operator(ten_minute_game).starts_with("ok")
  })
}

test "on a full server, a client with no whole line after five seconds gives way to an operator" {
  with_places(3, () => {
    _ = write_bytes("stranger", each("", "sta"), 10ms)
    for _ in 0..6 {
      expect status() == "error no_game"
      wait(1s)
    }

    log_in("relief operator")
    expect write_bytes("stranger", "", 10ms).is_closed()
    expect not is_closed("scoreboard")
  })
}

test "on a full server, a new connection may lose its place before its first line" {
  with_places(17, () => {
    names: List<Text> = List.filled_by(16, i => "silent-{i}")
    for name in names { expect not is_closed(name) }
    log_in("relief operator")
    farewells = names.map(name => write_bytes(name, "", 10ms).bytes().utf8_lossy())
    expect farewells.filter(farewell => farewell != "") == ["error server_full\n"]
  })
}

test "on a full server, silent operators keep their places" {
  with_places(2, () => {
    log_in("relief operator")
    wait(each(10s, 15m), jumps: 10)
    expect_no_place()
    expect operator(ten_minute_game).starts_with("ok")
    expect send("relief operator", "clear") == "ok"
  })
}

test "a line may have 1,024 bytes, end in CR LF, or arrive in pieces" {
  with_server(() => {
    expect send("scoreboard", "status".pad_end(1_024)) == "error no_game"
    expect send("scoreboard", "status\r") == "error no_game"
    _ = write_bytes("scoreboard", "sta", 1s)
    expect send("scoreboard", "tus") == "error no_game"
  })
}

test "a line that's too long closes the connection" {
  with_server(() => {
    reply = write_bytes("stranger", "status{" ".repeat(1_019)}\n", 1s)
    expect reply.bytes() == "error line_too_long\n"
    expect reply.is_closed()
  })
}

test "a stranger's line that isn't a command closes the connection, and no more are run" {
  with_server(() => {
    reply = write_bytes("stranger", "hello\nstatus\n", 1s)
    expect reply.bytes() == "error unknown_command\n"
    expect reply.is_closed()
  })
}

// What a login allows, what a stranger can learn about the tokens, and how fast one can guess.
import fake_net
import server/scenarios { Checkpoint, wait, write_bytes }
import ./main
import ./scene {
  log_in, operator, send, send_batch, settings_for, status, ten_minute_game, token, with_server,
}

with scenarios

// The simulated network's odd addresses are public.
const public_address = fake_net.nth_address(1)
const private_address = fake_net.nth_address(2)
const other_public_address = fake_net.nth_address(3)

fn send_from(address: Str, lines: Str) -> Text {
  fake_net.at(address)
  send_batch(lines)
}

// The `clear` is answered only if the login leaves the connection open.
fn guess(address: Str, word: Str) -> Text { send_from(address, "login {word}\nclear\n") }

test "a scoreboard can't change anything" {
  with_server(() => {
    before = operator(ten_minute_game)
    others = "clear,advance 0:01,think red,throw,timeout red,end,tie,reopen,move 1 red,log"
      + ",retime 1 stop -0:01,insert red 0:00 0:01,move timeout red,abandon"
    for line in "{ten_minute_game},{others}".split(',') {
      expect send("scoreboard", line) == "error not_operator"
    }

    expect status() == before
  })
}

test "a wrong token closes the connection, and the lines after it aren't run" {
  with_server(() => {
    reply = write_bytes("stranger", "login {token}x\n{ten_minute_game}\n", 1s)
    expect reply.bytes() == "error bad_token\n"
    expect reply.is_closed()
    expect status() == "error no_game"
  })
}

test "an operator stays logged in through a typing mistake and a long break" {
  with_server(() => {
    expect operator("thnik red") == "error unknown_command"
    wait(15m, jumps: 10)
    expect operator(ten_minute_game).starts_with("ok")
  })
}

test "a public address that keeps guessing has to wait, and that locks no operator out" {
  with_server(() => {
    before = operator(ten_minute_game)
    for _ in 0..30 { expect guess(public_address, "guess") == "error bad_token\n" }
    expect guess(public_address, "guess") == "error try_later\n"
    expect guess(other_public_address, "guess") == "error bad_token\n"
    expect status() == before

    expect guess(public_address, token) == "ok\nok\n"
    wait(2s)
    expect guess(public_address, "guess") == "error bad_token\n"
    expect guess(public_address, "guess") == "error try_later\n"
  })
}

test "guesses aren't limited on a private network, or if they have 16 bytes" {
  (address, word) = each((private_address, "guess"), (public_address, "sixteen-byte-try"))
  with_server(() => {
    for _ in 0..40 { expect guess(address, word) == "error bad_token\n" }
  })
}

test "a login lasts for its own connection alone, and a failed one ends that too" {
  with_server(() => {
    expect send("stranger", "login {token} again") == "error bad_arguments"
    expect send("stranger", ten_minute_game) == "error not_operator"

    reply = write_bytes("operator", "login guess\n{ten_minute_game}\n", 1s)
    expect reply.bytes() == "error bad_token\n" and reply.is_closed()
    expect operator(ten_minute_game) == "error not_operator"
  })
}

// All that a stranger is sent, on a server with these operators, one of whom has `own_token`.
fn strangers_view(operators: Str, own_token: Str) -> Text {
  var seen = ""
  scenarios.run(main.main, settings: settings_for(operators).map(setting => setting[..]), () => {
    lines: List<Text> = [
      "status",
      "log",
      "clear",
      "abandon",
      "hello",
      "login",
      "login ann",
      "login ann:{token}",
      "login {token[1..]}",
      "login {token[..token.size - 1]}",
      "login {token}x",
      "login {token.upper_ascii()}",
      "login {token} again",
      token,
    ]
    for step in ["login {own_token}", ten_minute_game] {
      expect operator(step).starts_with("ok")
      for line in lines { seen.add(send_from(public_address, "{line}\nstatus\n")) }
    }
  })

  seen
}

test "nothing that a stranger is sent depends on who the operators are, or on their tokens" {
  expect strangers_view("ann:{token}", token)
    == strangers_view("bo:quite-another-secret-word,cy:and-yet-another-one", "and-yet-another-one")
}

test "a token is never logged, even if it's mistyped" {
  with_server(() => {
    log_in("relief operator")
    for line in ["login {token}x", "login {token} again", "logni {token}"] {
      expect send_from(public_address, "{line}\n").starts_with("error")
    }

    expect Checkpoint {}.was_logged("operator ann logged in")
    expect Checkpoint {}.places_reached(token) == []
  })
}

// Which tokens the server starts with.
import json
import shlex
import sim
import server/scenarios { run_command, start }
import ./main
import ./scene { ask, connect, settings_for }

with scenarios

type Form = pairs | object | escaped_object

fn escaped(token: Str) -> Text {
  "\"{token.char_list().map(c => "\\u{Int(c).hex(4)}").join("")}\""
}

// Each name would make a good token, and mustn't be taken for one.
fn name_of(index: Int) -> Text { "timekeeper-number-{index}" }

fn spell(names: [Text], tokens: [Text], form: Form) -> Text {
  entries = List.filled_by(tokens.size, i => match form {
    :pairs => "{names[i]}:{tokens[i]}"
    :object => "{json.quote(tokens[i])}:{json.quote(names[i])}"
    :escaped_object => "\n  {escaped(tokens[i])}: {escaped(names[i])}"
  })

  match form {
    :pairs => entries.join(",")
    :object => "\{{entries.join(",")}}"
    :escaped_object => " \{{entries.join(",")}\n}\n"
  }
}

// A token's size is near a limit, and its middle may mean something to OPERATORS or to a line.
fn any_token(index: Int, form: Form) -> Text {
  size = [8, 15, 16, 16, 17, 32, 1_017, 1_018, 1_018, 1_019][Sim.below(10)]
  middles = if Sim.below(5) == 0 {
    " \t\n\r\u{c}"
  } else if form is :pairs {
    "z:=\{}\\é\u{a0}\u{2003}"
  } else {
    "z:,\"\{}\\é\u{a0}\u{2003}"
  }

  front = "q{index}{middles.char_list()[Sim.below(middles.char_count())]}"
  front + "z".repeat(size - front.size)
}

fn is_good(token: Str) -> Bool {
  16 <= token.size <= 1_018 and token.bytes.all(byte => byte > ' ')
}

const bad_token = "each token has to be one word of 16 to 1,018 bytes, with no spaces."
  + ` List them as name:token pairs separated by commas, or as JSON, like {"token":"name"}`

const token_in_name = "no name may contain a token, since names are written to the log"

// Each message never varies, so it can't give anything away.
fn expect_refusal(words: [Text], message: Str) {
  result = run_command(shlex.join(words.map(word => word[..])))
  expect result.exit_code == 2
  expect result.stdout == ""
  expect result.stderr == "error: OPERATORS: {message}\n"
}

test "the server starts exactly when every token is good, and then each of them logs in" (
  form: Form,
  has_manual_clock: Bool,
) {
  tokens = List.filled_by(1 + Sim.below(3), i => any_token(i, form))
  names = List.filled_by(tokens.size, name_of)
  var words = settings_for(spell(names, tokens, form))
  if has_manual_clock { words.push("--manual-clock") }
  scenarios.run(main.main, autostart: false, () => {
    if not tokens.all(token => is_good(token)) { return expect_refusal(words, bad_token) }
    start(words)
    for token in tokens {
      expect ask(connect(), "login {token}") == "ok"
      expect ask(connect(), "login {token}\r") == "ok"
    }
  })
}

test "a token that's missing, padded, huge or swapped with its name gets the same refusal" {
  operators: Text = each(
    "ann",
    "ann:",
    "ann: {scene.token}",
    "ann:{scene.token}\n",
    "ann:{"z".repeat(20_000)}",
    "{scene.token}:ann",
    `{"":"ann"}`,
    "\{\"ann\":\"{scene.token}\"}",
    "\{\"{scene.token}\":\"ann\"",
  )
  scenarios.run(main.main, autostart: false, () => {
    expect_refusal(settings_for(operators), bad_token)
  })
}

test "the server doesn't start if a token is its own operator's name" {
  operators = spell([scene.token], [scene.token], each(Form.all))
  scenarios.run(main.main, autostart: false, () => {
    expect_refusal(settings_for(operators), token_in_name)
  })
}

test "the server doesn't start if any name contains any token" {
  tokens: List<Text> = [scene.token, "quite-another-secret-word"]
  var names: List<Text> = ["ann", "ann"]
  names[each(0..2)] = "{each("", "x")}{tokens[each(0..2)]}{each("", "y")}"
  operators = spell(names, tokens, each(Form.all))
  scenarios.run(main.main, autostart: false, () => {
    expect_refusal(settings_for(operators), token_in_name)
  })
}

test "a name may be part of a token, or hold all of one but a byte" {
  name: Text = each("token", scene.token[1..], "x{scene.token[..scene.token.size - 1]}y")
  operators = spell([name], [scene.token], each(Form.all))
  scenarios.run(main.main, autostart: false, () => {
    start(settings_for(operators))
    expect ask(connect(), "login {scene.token}") == "ok"
  })
}

// Reads the operators' tokens, and refuses any that's too short or could never log in.
import json
import settings
import server/config
import ./protocol
import ./talk { max_line_size }

const min_token_size = 16

// A refusal says just this. It names no operator, since a name and a token may have been swapped.
const token_rule: Literal = "each token has to be one word of 16 to 1,018 bytes, with no spaces"

const forms: Literal =
  `List them as name:token pairs separated by commas, or as JSON, like {"token":"name"}`

pub fn from_env() -> config.Tokens {
  // The tokens are only loaded if all that were found in OPERATORS are good.
  claim before config.tokens_from_env {
    last settings.secret returned none
      or (last listed_in returned some(tokens) and every token in tokens { is_good(token) })
  }

  // If it isn't set, the library says so.
  if settings.secret("OPERATORS") is some(operators) {
    if not (listed_in(operators.expose()) is some(tokens) and tokens.all(token => is_good(token))) {
      fail config.invalid("OPERATORS", "{token_rule}. {forms}")
    }
  }

  config.tokens_from_env("OPERATORS")
}

// The library keeps only the tokens' hashes, so this has to read both of its forms as it does.
fn listed_in(operators: Str) -> List<Text>? {
  if operators.trim_start().starts_with("\{") {
    return (try json.try_decode<Map<Text, Text>>(operators)).keys()
  }

  var tokens = List<Text>()
  for pair in operators.split(',') { tokens.push(try pair.cut(':').1) }
  tokens
}

fn is_good(token: Str) -> Bool {
  claim if result { 16 <= token.size <= 1_018 }
  claim if result {
    protocol.parse("login {token}") returns :login(given) and given == token
  }

  line = "login {token}"
  if token.size < min_token_size or line.size > max_line_size { return false }
  request = protocol.parse(line) catch _ { return false }
  request == :login(token)
}

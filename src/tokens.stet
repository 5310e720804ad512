// Reads the operators' tokens, and refuses any that is too short, could never log in, or is part of
// an operator's name.
import error
import json
import settings
import server/config
import ./protocol
import ./talk { max_line_size }

const min_token_size = 16

// A refusal says just the rule. It names no operator, since a name may be a token or hold one.
const token_rule: Literal = "each token has to be one word of 16 to 1,018 bytes, with no spaces"

const name_rule: LogLine = "no name may contain a token, since names are written to the log"

const forms: Literal =
  `List them as name:token pairs separated by commas, or as JSON, like {"token":"name"}`

data Operator { name: Text, token: Text }

pub fn from_env() -> config.Tokens {
  // The tokens are only loaded if all that were found in OPERATORS are good, and in nobody's name.
  claim before config.tokens_from_env {
    last settings.secret returned none
      or (last listed_in returned some(listed) and every operator in listed {
        is_good(operator.token)
          and every other in listed { not other.name.contains(operator.token) }
      })
  }

  // If it isn't set, the library says so.
  if settings.secret("OPERATORS") is some(setting) {
    operators = listed_in(setting.expose()) else fail bad_token()
    if not operators.all(operator => is_good(operator.token)) { fail bad_token() }
    if operators.any(operator => is_in_a_name(operator.token, operators)) {
      fail config.invalid("OPERATORS", name_rule)
    }
  }

  config.tokens_from_env("OPERATORS")
}

fn bad_token() -> error.Error { config.invalid("OPERATORS", "{token_rule}. {forms}") }

// The library keeps only the tokens' hashes, so this has to read both of its forms as it does.
fn listed_in(setting: Str) -> List<Operator>? {
  if setting.trim_start().starts_with("\{") {
    names = try json.try_decode<Map<Text, Text>>(setting)
    return names.map((token, name) => Operator { name, token })
  }

  var operators = List<Operator>()
  for pair in setting.split(',') {
    (name, token) = pair.cut(':')
    operators.push(Operator { name, token: try token })
  }

  operators
}

fn is_in_a_name(token: Str, operators: [Operator]) -> Bool {
  operators.any(operator => operator.name.contains(token))
}

fn is_good(token: Str) -> Bool {
  claim if result { 16 <= token.size <= 1_018 }
  claim if result {
    protocol.parse("login {token}") returns :login(given) and given == token
  }

  line = "login {token}"
  if token.size < min_token_size or line.size > max_line_size { return false }
  request = protocol.parse(line) catch _ { return false }
  request == :login(token)
}

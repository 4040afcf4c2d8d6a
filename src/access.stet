// Who may write. Each token belongs to the operator or to one board, and anyone may read.
import json
import settings
import system
import server/config
import ./protocol
import ./rejection { Rejection }

const operator = "operator"

// Fails unless every token in TOKENS could sign in. The library keeps only their hashes, and
// doesn't say whose token it refuses, so they're checked here first.
pub fn read_tokens() -> config.Tokens {
  if settings.secret("TOKENS") is some(setting) {
    for (owner, token) in listed_tokens(setting.expose()) {
      if protocol.fault_in_token(system.raw_name_bytes(token)) is some(fault) {
        fail config.invalid("TOKENS", "the token of {owner} {fault}")
      }
    }
  }

  config.tokens_from_env("TOKENS")
}

// Returns each owner and token, from either form that the library takes. What's malformed is left
// for the library to refuse.
fn listed_tokens(setting: Str) -> List<(Text, Text)> {
  if setting.trim().starts_with("\{") {
    owners = json.decode<Map<Text, Text>>(setting) catch _ { return [] }
    return owners.map((token, owner) => (owner, token))
  }

  var pairs = List<(Text, Text)>()
  for pair in setting.split(',') {
    if pair.cut(':') is (owner, some(token)) { pairs.push((owner, token)) }
  }

  pairs
}

// `caller` is the owner of the connection's token, if it has sent one.
pub fn check_operator(caller: Text?) {
  claim succeeds == (caller is some(name) and name == "operator")

  if caller != some(operator) { fail Rejection.denied }
}

// A board with no token could never report, and the operator's token isn't for a board.
pub fn check_boards(names: [Text], token_owners: [Text]) {
  if names.any(name => name == operator or not token_owners.has(name)) { fail Rejection.tokenless }
}

// Returns the name of the only board that the caller may report for.
pub fn board_of(caller: Text?) -> Text {
  claim if succeeds { caller == some(result) }

  name = caller else fail Rejection.denied
  if name == operator { fail Rejection.denied }
  name
}

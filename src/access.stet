// Who may write. Each token belongs to the operator or to one board, and anyone may read.
import ./rejection { Rejection }

const operator = "operator"

// `caller` is the owner of the connection's token, if it has sent one.
pub fn check_operator(caller: Text?) {
  claim succeeds == (caller is some(name) and name == "operator")

  if caller != some(operator) { fail Rejection.denied }
}

// A board with no token could never report, and the operator's token isn't for a board.
pub fn check_boards(names: [Text], token_owners: [Text]) {
  if names.any(name => name == operator or not token_owners.has(name)) { fail Rejection.tokenless }
}

// Returns the name of the only board that the caller may report for.
pub fn board_of(caller: Text?) -> Text {
  claim if succeeds { caller == some(result) }

  name = caller else fail Rejection.denied
  if name == operator { fail Rejection.denied }
  name
}

// Parses the lines that clients send. README.md describes them.
import ./boards { Board, ChannelCount, Name, Role }
import ./rejection { Rejection }
import ./trigger { Margin, Threshold, Trigger, Window }

pub type Request = auth(token: Text) | start(Trigger, List<Board>)

pub fn parse_request(line: [u8]) -> Request {
  words = (line.utf8() else fail Rejection.unknown).words().list()
  command = words.first() else fail Rejection.unknown
  arguments = words[1..]
  request = match command {
    "AUTH" => parse_auth(arguments)
    "START" => parse_start(arguments)
    else => fail Rejection.unknown
  }

  request else fail Rejection.bad
}

fn parse_auth(arguments: [Str]) -> Request? {
  [token] = arguments else return none
  :auth(token)
}

fn parse_start(arguments: [Str]) -> Request? {
  [window, threshold, before, after, ..] = arguments else return none
  trigger = Trigger {
    window: try Window.of(try parse_setting(window, "window=")),
    threshold: try Threshold.of(try parse_setting(threshold, "threshold=")),
    before: try Margin.of(try parse_setting(before, "before=")),
    after: try Margin.of(try parse_setting(after, "after=")),
  }

  var boards = List<Board>()
  for word in arguments[4..] { boards.push(try parse_board(word)) }

  :start(trigger, boards)
}

fn parse_setting(word: Str, label: Str) -> Int? { parse_number(try word.strip_prefix(label)) }

// Reads a word such as "top:detector:32".
fn parse_board(word: Str) -> Board? {
  [name, role, channels] = word.split(':').list() else return none
  Board {
    name: try Name.of(name),
    role: try Role.from_name(role),
    channels: try ChannelCount.of(try parse_number(channels)),
  }
}

fn parse_number(word: Str) -> Int? { Int.of(try word.to_u64()) }

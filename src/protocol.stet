// Parses the lines that clients send. README.md describes them.
import ./boards { Board, ChannelCount, Name, Role }
import ./rejection { Rejection }
import ./reports { Record }
import ./trigger { Margin, Threshold, Time, Trigger, Window }

// There's room for a START with the most boards and the longest names.
pub const max_line_size = 8_192

const max_token_size = max_line_size - "AUTH ".size

pub type Request =
  | auth(token: Text)
  | start(Trigger, List<Board>)
  | drop(run: Int, board: Text)
  | mask(run: Int, board: Text, channel: Int, from: Time)
  | stop(run: Int)
  | stream(run: Int)
  | status(run: Int?)
  | events(run: Int, after: Int)

// What a board sends once its STREAM has been accepted.
pub type StreamLine = record(Record) | up_to(Time) | leave

pub fn parse_request(line: [u8]) -> Request {
  words = words_of(line)
  arguments = words[1..]
  request = match words[0] {
    "AUTH" => parse_auth(arguments)
    "START" => parse_start(arguments)
    "DROP" => parse_drop(arguments)
    "MASK" => parse_mask(arguments)
    "STOP" => parse_only_number(arguments).map(run => Request.stop(run))
    "STATUS" => parse_status(arguments)
    "EVENTS" => parse_events(arguments)
    "STREAM" => parse_only_number(arguments).map(run => Request.stream(run))
    else => fail Rejection.unknown
  }

  request else fail Rejection.bad
}

pub fn is_auth(line: [u8]) -> Bool {
  request = parse_request(line) catch _ { return false }
  request is :auth(_)
}

pub fn parse_stream_line(line: [u8]) -> StreamLine {
  words = words_of(line)
  arguments = words[1..]
  parsed = match words[0] {
    "PULSE" => parse_pulse(arguments)
    "BUSY" => parse_busy(arguments)
    "UPTO" => parse_up_to(arguments)
    "LEAVE" => if arguments.is_empty() { some(StreamLine.leave) } else { none }
    else => fail Rejection.unknown
  }

  parsed else fail Rejection.bad
}

fn words_of(line: [u8]) -> List<Str> {
  claim if succeeds { result.size > 0 }

  words = (line.utf8() else fail Rejection.unknown).words().list()
  if words.is_empty() { fail Rejection.unknown }
  words
}

// ## Requests

fn parse_auth(arguments: [Str]) -> Request? {
  [token] = arguments else return none
  :auth(token)
}

// Says why AUTH couldn't carry a token, without showing it.
pub fn fault_in_token(token: [u8]) -> LogLine? {
  if token.is_empty() { return "is empty" }
  if token.size > max_token_size { return "is longer than {max_token_size} bytes" }
  text = token.utf8() else return "isn't UTF-8"
  if text.words().list() != [text] { return "has whitespace in it" }
  none
}

fn parse_start(arguments: [Str]) -> Request? {
  [window, threshold, before, after, ..] = arguments else return none
  (lead, after_lead) = try parse_optional_margin(arguments[4..], "lead=")
  (tail, board_words) = try parse_optional_margin(after_lead, "tail=")
  trigger = Trigger {
    window: try Window.of(try parse_setting(window, "window=")),
    threshold: try Threshold.of(try parse_setting(threshold, "threshold=")),
    before: try Margin.of(try parse_setting(before, "before=")),
    after: try Margin.of(try parse_setting(after, "after=")),
    lead,
    tail,
  }

  var boards = List<Board>()
  for word in board_words { boards.push(try parse_board(word)) }

  :start(trigger, boards)
}

fn parse_setting(word: Str, label: Str) -> Int? { parse_number(try word.strip_prefix(label)) }

// Returns the setting, which is 0 unless the first word has this label, and the words after it.
fn parse_optional_margin(words: [Str], label: Str) -> (Margin, [Str])? {
  if words.is_empty() or not words[0].starts_with(label) { return (0, words) }
  (try Margin.of(try parse_setting(words[0], label)), words[1..])
}

// Reads a word such as "top:detector:32".
fn parse_board(word: Str) -> Board? {
  [name, role, channels] = word.split(':').list() else return none
  Board {
    name: try Name.of(name),
    role: try Role.from_name(role),
    channels: try ChannelCount.of(try parse_number(channels)),
  }
}

fn parse_drop(arguments: [Str]) -> Request? {
  [run, board] = arguments else return none
  :drop(try parse_number(run), board)
}

fn parse_mask(arguments: [Str]) -> Request? {
  [run, board, channel, from] = arguments else return none
  :mask(try parse_number(run), board, try parse_number(channel), try parse_time(from))
}

fn parse_status(arguments: [Str]) -> Request? {
  if arguments.is_empty() { :status(none) } else { :status(try parse_only_number(arguments)) }
}

fn parse_events(arguments: [Str]) -> Request? {
  match arguments {
    [run] => :events(try parse_number(run), 0)
    [run, after] => :events(try parse_number(run), try parse_number(after))
    else => none
  }
}

// ## A board's stream

fn parse_pulse(arguments: [Str]) -> StreamLine? {
  [time, channel, charge] = arguments else return none
  :record(
    :pulse(
      try parse_time(time),
      try u8.of(try parse_number(channel)),
      try u32.of(try parse_number(charge)),
    )
  )
}

fn parse_busy(arguments: [Str]) -> StreamLine? {
  [from, to] = arguments else return none
  :record(:busy(try parse_time(from), try parse_time(to)))
}

fn parse_up_to(arguments: [Str]) -> StreamLine? {
  :up_to(try Time.of(try parse_only_number(arguments)))
}

// ## Numbers

fn parse_only_number(arguments: [Str]) -> Int? {
  [word] = arguments else return none
  parse_number(word)
}

fn parse_time(word: Str) -> Time? { Time.of(try parse_number(word)) }

fn parse_number(word: Str) -> Int? { Int.of(try word.to_u64()) }

// Why a request is refused. The client is sent the name and the reason.
pub table Rejection | reason: Str {
  unknown           | "that isn't a command here"
  bad               | "an argument is missing, malformed or out of range"
  boards            | "a run takes up to 128 boards, with different names and enough detector channels"
  running           | "the last run hasn't ended"
  token             | "that token isn't known"
  later             | "there have been too many wrong tokens, so try again later"
  denied            | "this connection's token doesn't allow that"
  tokenless         | "each board needs a token of its own"
  missing           | "there's no such run, or no such board in it"
  stale             | "another connection has reported for this board since"
  backward          | "a report or a busy period ends before it begins"
  far               | "a report covers more than an hour"
  outside           | "a record is outside the time that its report covers"
  channel           | "the board has no such channel"
  large             | "a report has too many records"
  left              | "the board has left this run"
  unfinished        | "a board has to send UPTO for its records before it leaves"
  dense             | "there are too many records within one window"
  masked            | "that channel is already masked from another time"
  late              | "it's too late to mask that channel from that time"
}

// The readout boards of a run.
import server/store
import ./density { Tally }
import ./trigger { end_of_time, Time, Trigger }

// These limits are this server's choices.
pub const max_boards = 128
pub type ChannelCount = Int where 1 <= it <= 256

const name_characters = ascii_set_where(c => c is 'a'..='z' | '0'..='9' | '-' | '_')
pub type Name = Text where 1 <= it.size <= 32 and it.bytes.all(c => name_characters.has(c))

// A detector board's pulses make events, and a shield board's pulses veto them.
pub type Role = detector | shield

pub data Board {
  name: Name,
  role: Role,
  channels: ChannelCount,
  reported: Time = 0,  // It has reported everything before this time.
  is_active: Bool = true,
  recent_pulses: Tally = Tally {},
  recent_busy: Tally = Tally {},
  is_cut_off: Bool = false,  // It was still active when the run was stopped.
  masks: List<Time?> = [],   // by channel, up to the last one that's masked

  // These tell its reports from those that an earlier release took (upgrades.stet).
  vetoes_have_channels_from: Time? = none,
  early_vetoes_wait_from: Time? = none,
}

pub Board is store.Row {
  vetoes_have_channels_from as "named_from"
  early_vetoes_wait_from as "kept_from"
}

// How far past a time the board has to report, before that time can be settled.
pub fn Board.clearance(self, trigger: Trigger) -> Int {
  if @role is :shield { trigger.reach() + trigger.before } else { trigger.reach() }
}

// Returns the time from which a channel's pulses are masked.
pub fn Board.mask_of(self, channel: Int) -> Time? { try @masks.get(channel) }

pub spec fn Board.has_masked(self, channel: Int, time: Int) -> Bool {
  0 <= channel < @masks.size and @masks[channel] is some(from) and from <= time
}

pub spec fn Board.is_wholly_masked(self, time: Int) -> Bool {
  every channel in 0..@channels { @has_masked(channel, time) }
}

// Returns the time of the board's latest mask, if all of its channels have one.
fn Board.wholly_masked_from(self) -> Time? {
  claim every time: Int {
    @is_wholly_masked(time) == (result is some(from) and time >= from)
  }

  var latest = try @mask_of(0)
  for channel in 1..@channels { latest = max(latest, try @mask_of(channel)) }

  latest
}

// Counts the board's channels that are masked at a time.
pub spec fn Board.masked_at(self, time: Int) -> Int {
  claim 0 <= result <= @channels

  range_list(0, @channels).count(channel => @has_masked(channel, time))
}

fn Board.count_masked(self, time: Time) -> Int {
  claim result == @masked_at(time)

  var count = 0
  for channel in 0..min(@masks.size, @channels) {
    if @masks[channel] is some(from) and from <= time { count += 1 }
  }

  proof count_ends_with_masks(self, time, @channels)
  count
}

proof fn count_ends_with_masks(board: Board, time: Int, size: Int) {
  require size >= 0
  claim range_list(0, size).count(channel => board.has_masked(channel, time))
    == range_list(0, min(board.masks.size, size)).count(channel => board.has_masked(channel, time))

  if size > board.masks.size { count_ends_with_masks(board, time, size - 1) }
}

pub spec fn has_left(board: Board, time: Int) -> Bool {
  not board.is_active and board.reported <= time
}

pub spec fn unmasked_channels_at(boards: [Board], time: Int) -> Int {
  boards.sum(board => if board.role is :shield or has_left(board, time) {
    0
  } else {
    board.channels - board.masked_at(time)
  })
}

// The run has a shield, and every channel of it is masked at this time.
pub spec fn is_shield_masked(boards: [Board], time: Int) -> Bool {
  (any board in boards { board.role is :shield })
    and every board in boards { board.role is :detector or board.is_wholly_masked(time) }
}

// An event that began at `time` couldn't be trusted, because too little was watching. Its span
// began before the run, too few detector channels were present and unmasked by its end, or STOP cut
// a board off before then. Or within its margins, the whole shield was masked, or a shield board
// hadn't started or had left.
pub spec fn is_unwatched(boards: [Board], trigger: Trigger, time: Int) -> Bool {
  (first, last) = (time - trigger.lead, time + trigger.window + trigger.tail - 1)
  first < 0
    or unmasked_channels_at(boards, last) < trigger.threshold
    or is_shield_masked(boards, last + trigger.before)
    or any board in boards { is_missing(board, trigger, time) }
}

// The board is one that the span at `time` can't do without, and it wasn't there for all of it.
pub spec fn is_missing(board: Board, trigger: Trigger, time: Int) -> Bool {
  (first, last) = (time - trigger.lead, time + trigger.window + trigger.tail - 1)
  match board.role {
    :shield => first < trigger.after or has_left(board, last + trigger.before)
    :detector => board.is_cut_off and has_left(board, last)
  }
}

// Counts the detector channels that are present and unmasked at a time.
pub fn unmasked_channels(boards: [Board], time: Time) -> Int {
  claim result == unmasked_channels_at(boards, time)

  boards.sum(board => {
    is_present = board.is_active or time < board.reported
    if board.role is :detector and is_present {
      board.channels - board.count_masked(time)
    } else {
      0
    }
  })
}

// Returns the time from which too few detector channels are present and unmasked, if that ever
// happens. They never come back, so it can bisect.
pub fn start_of_shortage(boards: [Board], threshold: Int) -> Time? {
  claim every time: Int {
    if time >= 0 {
      (unmasked_channels_at(boards, time) < threshold) == (result is some(start) and time >= start)
    }
  }

  proof channels_never_return(boards, end_of_time)
  if unmasked_channels(boards, end_of_time) >= threshold { return none }
  var low: Time = 0, high: Time = end_of_time
  while low < high {
    invariant low <= high and every time: Int {
      is_short = unmasked_channels_at(boards, time) < threshold
      (if 0 <= time < low { not is_short }) and (if time >= high { is_short })
    }

    middle = (low + high) / 2
    proof channels_never_return(boards, middle)
    if unmasked_channels(boards, middle) < threshold { high = middle } else { low = middle + 1 }
  }

  low
}

proof fn channels_never_return(boards: [Board], now: Int) {
  claim every time: Int {
    (then, current) = (unmasked_channels_at(boards, time), unmasked_channels_at(boards, now))
    if time <= now { then >= current } else { then <= current }
  }
}

// Returns the time from which the whole shield is masked, if the run has one and that ever happens.
pub fn end_of_shield(boards: [Board]) -> Time? {
  claim every time: Int {
    is_shield_masked(boards, time) == (result is some(end) and time >= end)
  }

  var latest: Time? = none
  for at, board in boards {
    invariant (latest is none) == every done in boards[..at] { done.role is :detector }

    if board.role is :shield { latest = max(latest else 0, try board.wholly_masked_from()) }
  }

  latest
}

// The board has reported everything that could change an event that begins at `time`.
pub spec fn has_cleared(board: Board, trigger: Trigger, time: Int) -> Bool {
  match board.role {
    :detector => board.reported >= time + trigger.window + trigger.tail
    :shield => board.reported >= time + trigger.window + trigger.tail + trigger.before
  }
}

// Returns the time before which everything can be settled. With no active board, that's the
// furthest that any has reported.
pub fn horizon(boards: [Board], trigger: Trigger) -> Time {
  claim every board in boards {
    if board.is_active and result > 0 { has_cleared(board, trigger, result - 1) }
  }

  // It waits no longer than it has to.
  claim (any board in boards { board.is_active and not has_cleared(board, trigger, result) })
    or every board in boards { not board.is_active and board.reported <= result }

  // A run is never longer than its boards have reported.
  claim result == 0 or any board in boards { result <= board.reported }

  var earliest = boards.map(board => board.reported).max() else 0
  for board in boards {
    cleared = max(board.reported - board.clearance(trigger) + 1, 0)
    if board.is_active { earliest = min(earliest, cleared) }
  }

  earliest
}

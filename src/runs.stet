// One run of the experiment. Other modules can't write its fields.
import server/store
import ./boards { Board, detector_channels, has_cleared, horizon, max_boards }
import ./coincidence { Event, is_coincidence }
import ./density
import ./ledger { Ledger, Readout }
import ./rejection { Rejection }
import ./reports { blinded_by, Entry, Report }
import ./spans { Span }
import ./trigger { end_of_time, Time, Trigger }

pub type Run {
  pub readonly trigger: Trigger,
  pub readonly boards: List<Board>,
  pub readonly ledger: Ledger = Ledger(),
}
  // No time is settled until every active board has reported past it.
  claim every board in @boards {
    if board.is_active and @ledger.length > 0 { has_cleared(board, @trigger, @ledger.length - 1) }
  }

pub Run is store.Row

pub fn Run.new(trigger: Trigger, take boards: List<Board>) -> Run {
  if boards.size > max_boards
      or Set.of(boards.map(board => board.name)).size < boards.size
      or detector_channels(boards, 0) < trigger.threshold {
    fail Rejection.boards
  }

  Run { trigger, boards }
}

// A run is `ending` while it has no active board, and some of its backlog isn't settled yet.
pub type Phase = running | ending | ended

pub fn Run.phase(self) -> Phase {
  if @boards.any(board => board.is_active) { return :running }
  if @can_settle() { :ending } else { :ended }
}

// ## Reports

// Returns a board's position in `boards`.
fn Run.find_board(self, name: Str) -> Size {
  @boards.find_where(board => board.name == name) else fail Rejection.missing
}

// Returns the time at which a board's next report has to begin.
pub fn Run.resume_time(self, name: Str) -> Time {
  board = @boards[@find_board(name)]
  if not board.is_active { fail Rejection.left }
  board.reported
}

// Moves a board on to the end of its report, and returns the entries to keep until they're settled.
pub fn Run.accept(edit self, name: Str, report: Report) -> List<Entry> {
  // No time is reported twice or skipped.
  claim if succeeds {
    any at in 0..@boards.size {
      @boards[at].name == name
        and (old @boards)[at].reported == report.from
        and @boards[at].reported == report.to
    }
  }

  if report.from != @resume_time(name) { fail Rejection.stale }
  position = @find_board(name)
  var entries = report.entries(@trigger, @boards[position], u8(position))

  var board = @boards[position]
  share = density.max_per_window / @boards.size
  board.recent_pulses.add(report.pulse_times(), @trigger.window, share)
  board.recent_busy.add(report.busy_times(), @trigger.window, share)
  board.reported = report.to
  @boards[position] = board

  @ledger.add_begun(readout_of(entries.filter(entry => entry.time() < @ledger.length)))
  entries.retain(entry => entry.time() >= @ledger.length)
  entries
}

// ## Ending

// A board leaves of its own accord. It says where it thinks that its reports ended.
pub fn Run.leave(edit self, name: Str, reported: Time) {
  if reported != @resume_time(name) { fail Rejection.stale }
  @drop_board(name)
}

// Stops waiting for a board. What it has already reported still counts.
pub fn Run.drop_board(edit self, name: Str) {
  position = @find_board(name)
  @boards[position].is_active = false
}

pub fn Run.stop(edit self) {
  for edit board in @boards { board.is_active = false }
}

// ## Settling

pub fn Run.horizon(self) -> Time { horizon(@boards, @trigger) }

pub fn Run.can_settle(self) -> Bool { @ledger.length < @horizon() }

// Settles the time up to `to`, and returns the events that were accepted in it. `entries` has to
// have all that's unsettled, up to a window after `to`.
pub fn Run.settle(edit self, entries: [Entry], to: Time) -> List<Event> {
  proved require @ledger.length < to <= @horizon()
  claim @ledger.length == to
  claim every event in result { is_coincidence(event, @trigger) }

  // An event is only final once every active board has reported past it.
  claim every event in result {
    every board in @boards {
      if board.is_active { has_cleared(board, @trigger, event.time) }
    }
  }

  // One channel never makes an event alone, however often it fires.
  claim every event in result {
    any pulse in event.pulses { pulse.channel != event.pulses[0].channel }
  }

  // No event begins in a span that's vetoed or blind.
  claim every event in result {
    every entry in entries {
      if entry is :veto(span) | :blind(span) { not span.from <= event.time < span.to }
    }
  }

  // No board that's still active can send a pulse that belongs in a final event.
  claim every event in result {
    every board in @boards {
      if board.is_active { event.pulses.all(pulse => pulse.time < board.reported) }
    }
  }

  var readout = readout_of(entries)
  readout.blinds.append(@gaps())
  @ledger.settle(@trigger, readout, to)
}

// Returns the spans that are blind because no board was there to report.
fn Run.gaps(self) -> List<Span> {
  var gaps = List<Span>()
  for board in @boards {
    // A shield pulse from before the run would have gone unseen.
    if board.role is :shield { gaps.push(Span { from: 0, to: @trigger.after }) }

    if board.is_active { continue }
    if board.role is :shield or detector_channels(@boards, board.reported) < @trigger.threshold {
      gaps.push(blinded_by(@trigger, board.role, board.reported, end_of_time))
    }
  }

  gaps
}

fn readout_of(entries: [Entry]) -> Readout {
  claim every entry in entries {
    match entry {
      :pulse(pulse) => result.pulses.has(pulse)
      :veto(span) => result.vetoes.has(span)
      :blind(span) => result.blinds.has(span)
    }
  }

  var readout = Readout { pulses: [], vetoes: [], blinds: [] }
  for entry in entries {
    match entry {
      :pulse(pulse) => readout.pulses.push(pulse)
      :veto(span) => readout.vetoes.push(span)
      :blind(span) => readout.blinds.push(span)
    }
  }

  readout
}

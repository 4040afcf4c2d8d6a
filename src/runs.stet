// One run of the experiment. Other modules can't write its fields.
import server/store
import ./boards { Board, detector_channels, has_cleared, horizon, max_boards }
import ./coincidence { Event, is_coincidence }
import ./ledger { Ledger, Readout }
import ./rejection { Rejection }
import ./reports { Entry, Report }
import ./spans { Span }
import ./trigger { Time, Trigger }

pub type Run {
  pub readonly trigger: Trigger,
  pub readonly boards: List<Board>,
  pub readonly ledger: Ledger = Ledger(),
}
  // No time is settled until every active board has reported past it.
  claim every board in @boards {
    if board.is_active and @ledger.length > 0 { has_cleared(board, @trigger, @ledger.length - 1) }
  }

pub Run is store.Row

pub fn Run.new(trigger: Trigger, take boards: List<Board>) -> Run {
  if boards.size > max_boards
      or Set.of(boards.map(board => board.name)).size < boards.size
      or detector_channels(boards) < trigger.threshold {
    fail Rejection.boards
  }

  Run { trigger, boards }
}

// A run is `ending` while it has no active board, and some of its backlog isn't settled yet.
pub type Phase = running | ending | ended

pub fn Run.phase(self) -> Phase {
  if @boards.any(board => board.is_active) { return :running }
  if @can_settle() { :ending } else { :ended }
}

// ## Reports

// Returns a board's position in `boards`.
pub fn Run.find_board(self, name: Str) -> Size {
  @boards.find_where(board => board.name == name) else fail Rejection.missing
}

// Moves a board on to the end of its report, and returns the entries to keep until they're settled.
pub fn Run.accept(edit self, name: Str, report: Report) -> List<Entry> {
  position = @find_board(name)

  // Each report has to begin where the last one ended, so no time is reported twice or skipped.
  if report.from != @boards[position].reported { fail Rejection.stale }
  var entries = report.entries(@trigger, @boards[position], u8(position))
  @boards[position].reported = report.to
  @ledger.add_begun(readout_of(entries.filter(entry => entry.time() < @ledger.length)))
  entries.retain(entry => entry.time() >= @ledger.length)
  entries
}

// ## Settling

pub fn Run.horizon(self) -> Time { horizon(@boards, @trigger) }

pub fn Run.can_settle(self) -> Bool { @ledger.length < @horizon() }

// Settles the time up to `to`, and returns the events that were accepted in it. `entries` has to
// have all that's unsettled, up to a window after `to`.
pub fn Run.settle(edit self, entries: [Entry], to: Time) -> List<Event> {
  require @ledger.length < to <= @horizon()
  claim @ledger.length == to
  claim every event in result { is_coincidence(event, @trigger) }

  // No board that's still active can send a pulse that belongs in a final event.
  claim every event in result {
    every board in @boards {
      if board.is_active { event.pulses.all(pulse => pulse.time < board.reported) }
    }
  }

  var readout = readout_of(entries)
  readout.blinds.append(@gaps())
  @ledger.settle(@trigger, readout, to)
}

// Returns the spans that are blind because no board was there to report.
fn Run.gaps(self) -> List<Span> {
  // A shield pulse from before the run would have gone unseen.
  if @boards.any(board => board.role is :shield) {
    [Span { from: 0, to: @trigger.after }]
  } else {
    []
  }
}

fn readout_of(entries: [Entry]) -> Readout {
  claim every entry in entries {
    match entry {
      :pulse(pulse) => result.pulses.has(pulse)
      :veto(span) => result.vetoes.has(span)
      :blind(span) => result.blinds.has(span)
    }
  }

  var readout = Readout { pulses: [], vetoes: [], blinds: [] }
  for entry in entries {
    match entry {
      :pulse(pulse) => readout.pulses.push(pulse)
      :veto(span) => readout.vetoes.push(span)
      :blind(span) => readout.blinds.push(span)
    }
  }

  readout
}

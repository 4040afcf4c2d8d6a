// One run of the experiment. Other modules can't write its fields.
part accounting, admission, proofs/runs

import server/store
import ./boards {
  Board, end_of_shield, has_cleared, has_left, horizon, is_missing, is_shield_masked, is_unwatched,
  max_boards, start_of_shortage, unmasked_channels, unmasked_channels_at,
}
import ./coincidence {
  are_apart, begins_at, Event, fires_at, holdoff_end, in_span, in_window, is_candidate,
  is_coincidence, Pulse, search_resumes,
}
import ./density
import ./ledger { Ledger, Readout }
import ./progress
import ./rejection { Rejection }
import ./reports { blinded_by, blinds_in, Entry, pulses_in, Record, Report, vetoes_in }
import ./stretches { count_covered, covers, reaches, Stretch }
import ./trigger { end_of_time, Time, Trigger }
import ./upgrades

pub type Run {
  pub readonly trigger: Trigger,
  pub readonly boards: List<Board>,
  pub readonly ledger: Ledger = Ledger(),
}
  // No time is settled until every active board has reported past it.
  claim every board in @boards {
    if board.is_active and @ledger.length > 0 { has_cleared(board, @trigger, @ledger.length - 1) }
  }

  // A run never has more live time than a board that STOP cut off had reported whole spans for.
  claim every board in @boards {
    if board.is_cut_off and @ledger.live > 0 { has_cleared(board, @trigger, @ledger.live - 1) }
  }

pub Run is store.Row

pub fn Run.new(trigger: Trigger, take boards: List<Board>) -> Run {
  claim if succeeds { unmasked_channels_at(result.boards, 0) >= trigger.threshold }

  if boards.size > max_boards
      or Set.of(boards.map(board => board.name)).size < boards.size
      or unmasked_channels(boards, 0) < trigger.threshold {
    fail Rejection.boards
  }

  Run { trigger, boards }
}

// A run is `ending` while it has no active board, and some of its backlog isn't settled yet.
pub type Phase = running | ending | ended

pub fn Run.phase(self) -> Phase {
  claim (result is :ended) == progress.has_ended(self)

  if @boards.any(board => board.is_active) { return :running }
  if @can_settle() { :ending } else { :ended }
}

// ## Reports

// Returns a board's position in `boards`.
fn Run.find_board(self, name: Str) -> Size {
  @boards.find_where(board => board.name == name) else fail Rejection.missing
}

// Returns the time at which a board's next report has to begin.
pub fn Run.resume_time(self, name: Str) -> Time {
  board = @boards[@find_board(name)]
  if not board.is_active { fail Rejection.left }
  board.reported
}

// Moves a board on to the end of its report, and returns the entries to keep until they're settled.
// admission.stet defines the claims' terms.
pub fn Run.accept(edit self, name: Str, report: Report) -> List<Entry> {
  // No time is reported twice or skipped.
  claim if succeeds {
    progress.only_moves_on(old self, self, name, report.from, report.to)
  }

  // It doesn't move another board on, or change a mask or the ledger.
  claim @ledger == old @ledger and every at, board in old @boards {
    @boards[at].masks == board.masks and (board.name == name or @boards[at] == board)
  }

  // Each record that isn't masked becomes an entry, and none reaches back into settled time.
  claim if succeeds {
    result == (old self).unmasked((old self).entries_for(name, report))
  }

  claim if succeeds {
    @can_take(result) and every entry in result { @has_heard(entry) }
  }

  // A shield pulse or a busy period is never lost, or too late for a time that it rules out.
  claim if succeeds { (old self).keeps_causes(name, report, result) }

  // A report within the quota is accepted. So is a long busy period, whatever came before it.
  claim if (old self).fits_quota(name, report) { succeeds }
  claim if (old self).is_busy_throughout(name, report) { succeeds }

  if report.from != @resume_time(name) { fail Rejection.stale }
  position = @find_board(name)
  var entries = report.entries(@trigger, @boards[position], u8(position))
  proof entries_are_in_time(self, name, report, position, entries)
  @drop_masked(edit entries)
  @boards[position] = @board_after(report, position)
  entries
}

// Returns the board as a report leaves it. It's a copy, so a refused report uses up no quota.
fn Run.board_after(self, report: Report, position: Size) -> Board {
  var board = copy @boards[position]
  report.charge_quota(edit board, @trigger.span_length(), density.max_per_slot / @boards.size)
  upgrades.note_report(edit board, report.from)
  board.reported = report.to
  board
}

// The entries are blind stretches that begin before the run (placing.stet).
pub fn Run.add_early_blinds(edit self, entries: [Entry]) {
  claim @trigger == old @trigger and @boards == old @boards
  claim (old self).only_gains_blinds(entries, @ledger)

  @ledger.add_early_blinds(readout_of(entries).blinds)
}

// ## Masks

pub spec fn Run.has_masked(self, entry: Entry) -> Bool { entry.is_masked_by(@boards, @trigger) }

pub spec fn Run.unmasked(self, entries: [Entry]) -> [Entry] {
  claim every entry: Entry {
    result.count_of(entry) == if @has_masked(entry) { 0 } else { entries.count_of(entry) }
  } by {
    count_unmasked(self, entries, entry)
  }

  entries.filter(entry => not @has_masked(entry))
}

// Nothing that a board saw at or after `from` has any bearing on settled time.
spec fn Run.is_past_settled(self, board: Board, from: Time) -> Bool {
  @ledger.length == 0
    or has_cleared(Board { ..board, reported: from }, @trigger, @ledger.length - 1)
}

// Masks a channel's pulses at or after `from`.
pub fn Run.mask(edit self, name: Str, channel: Int, from: Time) {
  claim if succeeds { progress.only_masks(old self, self, name, channel, from) }
  claim if fails or progress.has_ended(old self) { identical(self, old self) }
  claim progress.keeps_masks(old self, self)

  // No settled time could depend on a pulse that it newly masks.
  claim every at, board in old @boards {
    if @boards[at].masks != board.masks { from >= board.reported or @is_past_settled(board, from) }
  }

  // Nor would any settled time have been blind, if the mask had come sooner.
  claim every time in 0..@ledger.length {
    is_unwatched(@boards, @trigger, time) == is_unwatched(old @boards, @trigger, time)
  }

  // A repeat is accepted. So is a new mask that's in time, unless an earlier release saved a
  // shield's vetoes in a way that can't be undone.
  claim if (old @boards).find_where(board => board.name == name) is some(at) {
    board = (old @boards)[at]
    can_undo = upgrades.can_take_back_vetoes(old self, board)
    is_in_time = not progress.has_ended(old self)
      and (from >= board.reported or (can_undo and @is_past_settled(board, from)))
    if 0 <= channel < board.channels
        and (board.mask_of(channel) == some(from)
          or (board.mask_of(channel) is none and is_in_time)) {
      succeeds
    }
  }

  position = @find_board(name)
  board = @boards[position]
  if not 0 <= channel < board.channels { fail Rejection.channel }
  if board.mask_of(channel) is some(earlier) {
    if earlier != from { fail Rejection.masked }
    return
  }

  if @is_too_late(board, from) { fail Rejection.late }
  @boards[position].masks.grow_to(channel + 1, none)
  @boards[position].masks[channel] = from
}

// The run has ended, or a mask from this time could cover a pulse that can't be taken back.
fn Run.is_too_late(self, board: Board, from: Time) -> Bool {
  if @phase() is :ended { return true }
  if from >= board.reported { return false }
  reaches_settled = @ledger.length > 0 and from < @ledger.length - 1 + board.clearance(@trigger)
  reaches_settled or upgrades.blocks_mask(self, board, from)
}

pub fn Run.drop_masked(self, edit entries: List<Entry>) {
  claim entries == @unmasked(old entries)

  entries.retain(entry => not entry.is_masked(@boards, @trigger))
}

// ## Ending

// A board leaves of its own accord. It says where it thinks that its reports ended.
pub fn Run.leave(edit self, name: Str, reported: Time) {
  claim every at, board in old @boards { board.name == name or @boards[at] == board }

  if reported != @resume_time(name) { fail Rejection.stale }
  @drop_board(name)
}

// Stops waiting for a board. What it has already reported still counts.
pub fn Run.drop_board(edit self, name: Str) {
  claim every at, board in old @boards {
    @boards[at] == board
      or (board.name == name and @boards[at] == Board { ..board, is_active: false })
  }

  claim if succeeds {
    any board in @boards { board.name == name and not board.is_active }
  }

  claim if progress.has_ended(old self) { identical(self, old self) }

  position = @find_board(name)
  @boards[position].is_active = false
}

// Cuts off the boards that are still active. The run doesn't go on without them, as it does after
// `drop_board`, so the time that they haven't reported is blind.
pub fn Run.stop(edit self) {
  claim @boards.size == old @boards.size
  claim every at, board in old @boards {
    @boards[at]
      == if board.is_active { Board { ..board, is_active: false, is_cut_off: true } } else { board }
  }

  claim if progress.has_ended(old self) { identical(self, old self) }

  // A time becomes blind just if a board that this cuts off hasn't reported all of its span.
  claim every time: Time {
    is_unreported = any board in old @boards {
      board.is_active and not has_cleared(board, @trigger, time)
    }

    is_unwatched(@boards, @trigger, time)
      == (is_unreported or is_unwatched(old @boards, @trigger, time))
  }

  // Nothing changes that was already settled.
  claim @ledger == old @ledger and every time in 0..@ledger.length {
    is_unwatched(@boards, @trigger, time) == is_unwatched(old @boards, @trigger, time)
  }

  for edit board in @boards {
    if board.is_active {
      board.is_active = false
      board.is_cut_off = true
    }
  }
}

// ## Settling

pub fn Run.horizon(self) -> Time { horizon(@boards, @trigger) }

pub fn Run.can_settle(self) -> Bool {
  // Nothing holds a run back but an active board that hasn't reported far enough.
  claim result
    == (not progress.has_ended(self) and every board in @boards {
      if board.is_active { has_cleared(board, @trigger, @ledger.length) }
    })

  @ledger.length < @horizon()
}

// A pulse outlasts its own time's settling while a later event's lead could reach it.
pub fn Run.earliest_needed(self) -> Int {
  claim result == @ledger.length - if progress.has_ended(self) { 0 } else { @trigger.lead }

  if @phase() is :ended { @ledger.length } else { @ledger.length - @trigger.lead }
}

// Settles the time up to `to`, and returns the events that were accepted in it. `entries` has to
// have all that's unsettled, up to a window and a tail after `to`, and the pulses of the lead
// before it, but none that's masked.
pub fn Run.settle(edit self, entries: [Entry], to: Time) -> List<Event> {
  proved require @ledger.length < to <= @horizon()
  claim @ledger.length == to
  claim every event in result { is_coincidence(event, @trigger) }

  // An event's pulses all come from the entries.
  claim every event in result {
    every pulse in event.pulses { entries.has(:pulse(pulse)) }
  }

  // An event is only final once every active board has reported past it.
  claim every event in result {
    every board in @boards {
      if board.is_active { has_cleared(board, @trigger, event.time) }
    }
  }

  // One channel never makes an event alone, however often it fires.
  claim every event in result {
    window = in_window(event.pulses, @trigger, event.time)
    any pulse in window { pulse.channel != window[0].channel }
  }

  // No board that's still active can send a pulse that belongs in a final event.
  claim every event in result {
    every board in @boards {
      if board.is_active { event.pulses.all(pulse => pulse.time < board.reported) }
    }
  }

  // No event begins while too little was watching.
  claim every event in result { not is_unwatched(@boards, @trigger, event.time) }

  // No event's span overlaps another's, from this batch or any other.
  claim are_apart(result, @trigger) and @searches_from() >= (old self).searches_from()
  claim every event in result {
    (old self).searches_from() <= event.time
      and holdoff_end(@trigger, event.time) <= @searches_from()
  }

  // The totals and the events are exact (accounting.stet).
  claim (old self).counts_time(entries, @ledger)
  claim (old self).finds_events(entries, @ledger, result)
  claim (old self).carries_over(entries, @ledger)
  claim progress.keeps_totals(old self, self)

  var readout = readout_of(entries)
  readout.blinds.append(@gaps())

  proof counts_agree(self, entries, readout, to)
  proof live_time_ends_at_cut_off(self, entries, to)
  @ledger.settle(@trigger, readout, to)
}

// Returns the time that's blind with no busy period to say so. That's the run's start, and the time
// after a shield board has left, STOP has cut a board off, the whole shield is masked, or too few
// detector channels are present and unmasked.
fn Run.gaps(self) -> List<Stretch> {
  claim every time in 0..end_of_time {
    covers(result, time) == is_unwatched(@boards, @trigger, time)
  }

  var gaps: List<Stretch> = [Stretch { from: 0, to: @trigger.lead }]
  for at, board in @boards {
    invariant every time in 0..end_of_time {
      covers(gaps, time)
        == (time < @trigger.lead or any done in @boards[..at] { is_missing(done, @trigger, time) })
    }

    // A shield pulse from before the run would have gone unseen.
    if board.role is :shield {
      gaps.push(Stretch { from: 0, to: @trigger.lead + @trigger.after })
    }

    if board.is_active { continue }
    if board.role is :shield or board.is_cut_off {
      gaps.push(blinded_by(@trigger, board.role, board.reported, end_of_time))
    }
  }

  if end_of_shield(@boards) is some(end) {
    gaps.push(blinded_by(@trigger, :shield, end, end_of_time))
  }

  if start_of_shortage(@boards, @trigger.threshold) is some(start) {
    gaps.push(blinded_by(@trigger, :detector, start, end_of_time))
  }

  gaps
}

fn readout_of(entries: [Entry]) -> Readout {
  claim result.pulses == pulses_in(entries)
  claim result.vetoes == vetoes_in(entries) and result.blinds == blinds_in(entries)

  var readout = Readout { pulses: [], vetoes: [], blinds: [] }
  for entry in entries {
    match entry {
      :pulse(pulse) => readout.pulses.push(pulse)
      :shield_veto(stretch, _) | :legacy_veto(stretch) => readout.vetoes.push(stretch)
      :blind(stretch) => readout.blinds.push(stretch)
    }
  }

  readout
}

// What a board reports, and what each of its records means for the run.
import server/store
import ./boards { Board, Role }
import ./coincidence { Channel, Pulse }
import ./rejection { Rejection }
import ./stretches { Stretch }
import ./trigger { SpanLength, Time, Trigger }

pub const max_records = 100_000  // in one report. It's this server's choice.

// A report covers at most an hour, so that a wild jump in a board's clock isn't believed.
const max_length = 3_600_000_000_000

pub type Record = pulse(time: Time, channel: u8, charge: u32) | busy(from: Time, to: Time)

// Everything that a board saw in `from..to`, in any order.
pub data Report { from: Time, to: Time, records: List<Record> }

// A record, as the event builder needs it. A stretch holds the times at which an event can't begin,
// because of a pulse on a shield's channel, or because a board wasn't listening.
pub type Entry =
  | pulse(Pulse)
  | shield_veto(Stretch, Channel)
  | blind(Stretch)
  | legacy_veto(Stretch)  // Only earlier releases wrote this (upgrades.stet).

pub Entry is store.Row {
  shield_veto as "shield"
  legacy_veto as "veto"
}

// The nanoseconds that the entry covers.
fn Entry.stretch(self) -> Stretch {
  match self {
    :pulse(pulse) => Stretch { from: pulse.time, to: pulse.time + 1 }
    :shield_veto(stretch, _) | :blind(stretch) | :legacy_veto(stretch) => stretch
  }
}

pub fn Entry.time(self) -> Int { @stretch().from }

pub fn Entry.end(self) -> Int { @stretch().to }

// The entry stands for a pulse that one of these boards has masked.
pub fn Entry.is_masked(self, boards: [Board], trigger: Trigger) -> Bool {
  claim result == @is_masked_by(boards, trigger)

  match self {
    :pulse(pulse) => mask_of(boards, pulse.channel) is some(from) and pulse.time >= from
    :shield_veto(stretch, channel) =>
      mask_of(boards, channel) is some(from) and stretch.to >= vetoed_by(trigger, from).to
    :blind(_) | :legacy_veto(_) => false
  }
}

fn mask_of(boards: [Board], channel: Channel) -> Time? {
  boards.get(channel.board)?.mask_of(channel.number)
}

pub spec fn Entry.is_masked_by(self, boards: [Board], trigger: Trigger) -> Bool {
  match self {
    :pulse(pulse) => is_masked_at(boards, pulse.channel, pulse.time)
    :shield_veto(stretch, channel) =>
      is_masked_at(boards, channel, stretch.to - trigger.after - trigger.lead - 1)
    :blind(_) | :legacy_veto(_) => false
  }
}

spec fn is_masked_at(boards: [Board], channel: Channel, time: Int) -> Bool {
  channel.board < boards.size and boards[channel.board].has_masked(channel.number, time)
}

pub spec fn pulses_in(entries: [Entry]) -> [Pulse] {
  claim every pulse: Pulse { result.has(pulse) == entries.has(:pulse(pulse)) }

  entries.filter_map(entry => if entry is :pulse(pulse) { some(pulse) } else { none })
}

pub spec fn vetoes_in(entries: [Entry]) -> [Stretch] {
  claim every stretch: Stretch {
    result.has(stretch) == any entry in entries { entry.veto_stretch() == some(stretch) }
  }

  entries.filter_map(entry => entry.veto_stretch())
}

pub spec fn Entry.veto_stretch(self) -> Stretch? {
  if self is :shield_veto(stretch, _) | :legacy_veto(stretch) { some(stretch) } else { none }
}

pub spec fn blinds_in(entries: [Entry]) -> [Stretch] {
  claim every stretch: Stretch { result.has(stretch) == entries.has(:blind(stretch)) }

  entries.filter_map(entry => if entry is :blind(stretch) { some(stretch) } else { none })
}

pub spec fn Entry.is_early(self) -> Bool {
  self is :shield_veto(stretch, _) | :blind(stretch) and stretch.from < 0
}

pub spec fn Entry.is_early_veto(self) -> Bool {
  self is :shield_veto(stretch, _) and stretch.from < 0
}

pub spec fn Entry.rules_out(self, time: Int) -> Bool {
  dead = if self is :blind(stretch) { some(stretch) } else { @veto_stretch() }
  dead is some(stretch) and stretch.from <= time < stretch.to
}

// No event may begin at `time`, because a board with this role reported the record.
pub spec fn Record.rules_out(self, trigger: Trigger, role: Role, time: Int) -> Bool {
  (opens, closes) = (time - trigger.lead, time + trigger.window + trigger.tail)
  match (self, role) {
    (:pulse(_, _, _), :detector) => false
    (:pulse(at, _, _), :shield) => opens - trigger.after <= at < closes + trigger.before
    (:busy(from, to), :detector) => from < closes and opens < to
    (:busy(from, to), :shield) => from < closes + trigger.before and opens - trigger.after < to
  }
}

// What a record from the board at `position` has to become.
pub spec fn Record.entry(self, trigger: Trigger, role: Role, position: u8) -> Entry {
  match (self, role) {
    (:pulse(time, number, charge), :detector) =>
      :pulse(Pulse { time, channel: Channel { board: position, number }, charge })
    (:pulse(time, number, _), :shield) =>
      :shield_veto(vetoed_by(trigger, time), Channel { board: position, number })
    (:busy(from, to), _) => :blind(blinded_by(trigger, role, from, to))
  }
}

// A record is masked just if it's a pulse at or after the time of its own channel's mask.
pub proof fn masks_are_exact(record: Record, boards: [Board], trigger: Trigger, position: u8) {
  require position < boards.size

  spec board = boards[position]
  claim record.entry(trigger, board.role, position).is_masked_by(boards, trigger)
    == (record is :pulse(time, channel, _) and board.has_masked(channel, time))
}

// It covers at most an hour. Every record is within that time, and on one of the board's channels.
pub spec fn Report.is_valid_for(self, board: Board) -> Bool {
  @from <= @to <= @from + 3_600_000_000_000 and every record in @records {
    match record {
      :pulse(time, number, _) => @from <= time < @to and number < board.channels
      :busy(from, to) => @from <= from < to <= @to
    }
  }
}

// Returns the times at which an event can't begin, if a board was busy in `from..to`.
pub fn blinded_by(trigger: Trigger, role: Role, from: Time, to: Time) -> Stretch {
  // An event is lost just when the busy period overlaps its span, or for a shield, its margins.
  claim every time: Int {
    (opens, closes) = (time - trigger.lead, time + trigger.window + trigger.tail)
    (result.from <= time < result.to) == match role {
      :detector => from < closes and opens < to
      :shield => from < closes + trigger.before and opens - trigger.after < to
    }
  }

  (first, end) = (from - trigger.reach() + 1, to + trigger.lead)
  match role {
    :detector => Stretch { from: first, to: end }
    :shield => Stretch { from: first - trigger.before, to: end + trigger.after }
  }
}

// Returns the times at which an event can't begin, because of a shield pulse.
pub fn vetoed_by(trigger: Trigger, pulse: Time) -> Stretch {
  // An event is lost just when the pulse is in its span, or within the margins on either side.
  claim every time: Int {
    (opens, closes) = (time - trigger.lead, time + trigger.window + trigger.tail)
    (result.from <= time < result.to) == (opens - trigger.after <= pulse < closes + trigger.before)
  }

  Stretch {
    from: pulse - trigger.before - trigger.reach() + 1,
    to: pulse + trigger.after + trigger.lead + 1,
  }
}

// Counts the report's records against its board's share of each slot (density.stet).
pub fn Report.charge_quota(self, edit board: Board, slot_length: SpanLength, share: Int) {
  board.recent_pulses.add(@pulse_times(), slot_length, share)
  if not @is_one_long_busy_period(slot_length) {
    board.recent_busy.add(@busy_times(), slot_length, share)
  }
}

fn Report.pulse_times(self) -> List<Time> {
  @records.filter_map(record => if record is :pulse(time, _, _) { some(time) } else { none })
}

fn Report.busy_times(self) -> List<Time> {
  @records.filter_map(record => if record is :busy(from, _) { some(from) } else { none })
}

// Such a report is a board's way past a slot whose quota it has used up, so it isn't counted. It
// takes the board out of that slot, which can therefore have only one.
fn Report.is_one_long_busy_period(self, slot_length: SpanLength) -> Bool {
  @records is [:busy(from, to)] and to - from >= slot_length
}

// Checks a report from the board at `position`, and returns an entry for each record.
pub fn Report.entries(self, trigger: Trigger, board: Board, position: u8) -> List<Entry> {
  claim succeeds == @is_valid_for(board)
  claim if succeeds {
    result == @records.map(record => record.entry(trigger, board.role, position))
  }

  if @to < @from { fail Rejection.backward }
  if @to - @from > max_length { fail Rejection.far }
  @records.map(record => match record {
    :pulse(time, number, charge) => {
      if not @from <= time < @to { fail Rejection.outside }
      if number >= board.channels { fail Rejection.channel }
      channel = Channel { board: position, number }
      match board.role {
        :detector => Entry.pulse(Pulse { time, channel, charge })
        :shield => Entry.shield_veto(vetoed_by(trigger, time), channel)
      }
    }
    :busy(from, to) => {
      if to <= from { fail Rejection.backward }
      if from < @from or to > @to { fail Rejection.outside }
      Entry.blind(blinded_by(trigger, board.role, from, to))
    }
  })
}

// What a board reports, and what each of its records means for the run.
import ./boards { Board, Role }
import ./coincidence { Channel, Pulse }
import ./rejection { Rejection }
import ./spans { Span }
import ./trigger { Time, Trigger }

pub const max_records = 100_000  // in one report. It's this server's choice.

pub type Record = pulse(time: Time, channel: u8, charge: u32) | busy(from: Time, to: Time)

// Everything that a board saw in `from..to`, in any order.
pub data Report { from: Time, to: Time, records: List<Record> }

// A record, as the event builder needs it. A span holds the times at which an event can't begin,
// because of a shield pulse (`veto`) or because a board wasn't listening (`blind`).
pub type Entry = pulse(Pulse) | veto(Span) | blind(Span)

pub fn Entry.time(self) -> Int {
  match self {
    :pulse(pulse) => pulse.time
    :veto(span) | :blind(span) => span.from
  }
}

// Returns the times at which an event can't begin, if a board was busy in `from..to`.
pub fn blinded_by(trigger: Trigger, role: Role, from: Time, to: Time) -> Span {
  // An event is lost just when the busy period overlaps its window, or for a shield, its margins.
  claim every time: Int {
    (result.from <= time < result.to) == match role {
      :detector => from < time + trigger.window and time < to
      :shield => from < time + trigger.window + trigger.before and time - trigger.after < to
    }
  }

  match role {
    :detector => Span { from: from - trigger.window + 1, to }
    :shield => Span { from: from - trigger.before - trigger.window + 1, to: to + trigger.after }
  }
}

// Returns the times at which an event can't begin, because of a shield pulse.
pub fn vetoed_by(trigger: Trigger, pulse: Time) -> Span {
  // An event is lost just when the pulse is in its window, or within the margins on either side.
  claim every time: Int {
    (result.from <= time < result.to)
      == (time - trigger.after <= pulse < time + trigger.window + trigger.before)
  }

  Span { from: pulse - trigger.before - trigger.window + 1, to: pulse + trigger.after + 1 }
}

pub fn Report.pulse_times(self) -> List<Time> {
  @records.filter_map(record => if record is :pulse(time, _, _) { some(time) } else { none })
}

pub fn Report.busy_times(self) -> List<Time> {
  @records.filter_map(record => if record is :busy(from, _) { some(from) } else { none })
}

// Checks a report from the board at `position`, and returns an entry for each record.
pub fn Report.entries(self, trigger: Trigger, board: Board, position: u8) -> List<Entry> {
  if @to < @from { fail Rejection.backward }
  @records.map(record => match record {
    :pulse(time, number, charge) => {
      if not @from <= time < @to { fail Rejection.outside }
      if number >= board.channels { fail Rejection.channel }
      match board.role {
        :detector =>
          Entry.pulse(Pulse { time, channel: Channel { board: position, number }, charge })
        :shield => Entry.veto(vetoed_by(trigger, time))
      }
    }
    :busy(from, to) => {
      if to <= from { fail Rejection.backward }
      if from < @from or to > @to { fail Rejection.outside }
      Entry.blind(blinded_by(trigger, board.role, from, to))
    }
  })
}

// Which reports a run has to accept, and what it has to make of them. Only claims use this.
part of runs

// ## Which reports

// The active board of this name, if the report begins where its last one ended.
pub spec fn Run.sender_of(self, name: Str, report: Report) -> Board? {
  board = @boards[try @boards.find_where(board => board.name == name)]
  if board.is_active and report.from == board.reported { board } else { none }
}

// It's an active board's next report, and is valid. All of it would fit in what's left of the
// board's share of its latest slot.
pub spec fn Run.fits_quota(self, name: Str, report: Report) -> Bool {
  board = @sender_of(name, report) else return false
  (pulses, busy) = (board.recent_pulses.count, board.recent_busy.count)
  report.is_valid_for(board)
    and 0 <= min(pulses, busy)
    and max(pulses, busy) + report.records.size <= 250_000 / @boards.size
}

// It's an active board's next report, and says that it was busy for a span or more, up to an hour.
pub spec fn Run.is_busy_throughout(self, name: Str, report: Report) -> Bool {
  span = @trigger.lead + @trigger.window + @trigger.tail
  @sender_of(name, report) is not none
    and span <= report.to - report.from <= 3_600_000_000_000
    and report.records == [Record.busy(report.from, report.to)]
}

// ## Their entries

// Some board has reported past the entry, and past the run's start. For a detector pulse, its own
// board has.
pub spec fn Run.has_heard(self, entry: Entry) -> Bool {
  (any board in @boards { max(entry.time(), 0) < board.reported })
    and if entry is :pulse(pulse) { @has_reported(pulse) }
}

pub spec fn Run.has_reported(self, pulse: Pulse) -> Bool {
  pulse.channel.board < @boards.size and pulse.time < @boards[pulse.channel.board].reported
}

// None of the entries begins before the unsettled time, unless it's early and nothing is settled.
pub spec fn Run.can_take(self, entries: [Entry]) -> Bool {
  every entry in entries {
    entry.time() >= @ledger.length or (entry.is_early() and @ledger.length == 0)
  }
}

// The entries that a board's report stands for.
pub spec fn Run.entries_for(self, name: Str, report: Report) -> [Entry] {
  position = @boards.find_where(board => board.name == name) else return []
  number = u8.of(position) else return []
  report.records.map(record => record.entry(@trigger, @boards[position].role, number))
}

// `cause` is the entry for one of a report's shield pulses or busy periods, which means that no
// event may begin at `time` unless it's masked.
pub spec fn Run.is_ruled_out_by(self, name: Str, report: Report, cause: Entry, time: Int) -> Bool {
  position = @boards.find_where(board => board.name == name) else return false
  number = u8.of(position) else return false
  role = @boards[position].role
  any record in report.records {
    record.rules_out(@trigger, role, time) and cause == record.entry(@trigger, role, number)
  }
}

// Each time that an unmasked record of the report rules out is unsettled, and `entries` has the
// record's entry, which rules it out too.
pub spec fn Run.keeps_causes(self, name: Str, report: Report, entries: [Entry]) -> Bool {
  every cause: Entry {
    every time: Time {
      if @is_ruled_out_by(name, report, cause, time) and not @has_masked(cause) {
        time >= @ledger.length and entries.has(cause) and cause.rules_out(time)
      }
    }
  }
}

// `now` is this run's ledger, with those of the entries' blind stretches that have begun.
pub spec fn Run.only_gains_blinds(self, entries: [Entry], now: Ledger) -> Bool {
  now.differs_only_in_blind_until(@ledger) and every time: Time {
    if time >= @ledger.length {
      (time < now.blind_until)
        == (time < @ledger.blind_until or reaches(blinds_in(entries), @ledger.length, time))
    }
  }
}

// Lemmas about a run's reports and its dead time.
part of runs

// An active board has cleared all settled time, so its next report can't reach back into that.
proof fn entries_are_in_time(run: Run, name: Str, report: Report, position: Int, entries: [Entry]) {
  require run.boards.find_where(board => board.name == name) == some(position) and position < 256

  spec board = run.boards[position]

  require board.is_active and report.from == board.reported and report.is_valid_for(board)
  require entries
    == report.records.map(record => record.entry(run.trigger, board.role, u8(position)))

  claim entries == run.entries_for(name, report)
  claim run.can_take(entries)
  claim every entry in entries {
    max(entry.time(), 0) < report.to
      and if entry is :pulse(pulse) { pulse.channel.board == position }
  }

  claim every cause: Entry {
    every time: Time {
      if run.is_ruled_out_by(name, report, cause, time) {
        entries.has(cause) and cause.rules_out(time) and time >= run.ledger.length
      }
    }
  }
}

proof fn counts_agree(run: Run, entries: [Entry], readout: Readout, to: Time) {
  require readout.pulses == pulses_in(entries) and readout.vetoes == vetoes_in(entries)
  require every time in 0..end_of_time {
    covers(readout.blinds, time)
      == (covers(blinds_in(entries), time) or is_unwatched(run.boards, run.trigger, time))
  }

  spec from = run.ledger.length
  spec times = range_list(from, to)
  spec vetoes = readout.vetoes + [Stretch { from, to: run.ledger.veto_until }]
  spec blinds = readout.blinds + [Stretch { from, to: run.ledger.blind_until }]
  claim times.count(time => run.is_vetoed(entries, time)) == count_covered(vetoes, from, to)
  claim times.count(time => run.is_vetoed(entries, time) or run.is_blind(entries, time))
    == count_covered(vetoes + blinds, from, to)
  claim times.count(time => run.is_live(entries, time))
    == times.count(time => run.ledger.is_live(run.trigger, readout, time))

  count_same(times, time => run.is_vetoed(entries, time), time => covers(vetoes, time))
  count_same(
    times,
    time => run.is_vetoed(entries, time) or run.is_blind(entries, time),
    time => covers(vetoes + blinds, time),
  )
}

// Each live nanosecond is one that every cut-off board had cleared, so their count is no greater.
proof fn live_time_ends_at_cut_off(run: Run, entries: [Entry], to: Int) {
  require run.ledger.length <= to
  require every board in run.boards {
    if board.is_active { has_cleared(board, run.trigger, to - 1) }
  }

  decreases to - run.ledger.length

  spec live =
    run.ledger.live + range_list(run.ledger.length, to).count(time => run.is_live(entries, time))
  claim live <= to
  claim every board in run.boards {
    if board.is_cut_off and live > 0 { has_cleared(board, run.trigger, live - 1) }
  }

  if run.ledger.length < to { live_time_ends_at_cut_off(run, entries, to - 1) }
}

// Entries that are a window and a tail or more past the end of a batch make no difference to it.
// Nor do the early vetoes, apart from the longest.
pub proof fn later_entries_are_ignored(
  run: Run,
  taken: [Entry],
  all: [Entry],
  now: Ledger,
  events: [Event],
) {
  require every entry: Entry {
    if entry.time() < now.length + run.trigger.reach() and not entry.is_early_veto() {
      taken.count_of(entry) == all.count_of(entry)
    }
  }

  require has_longest_early_veto(taken, all)
  require run.settles_to(taken, now, events)
  claim run.settles_to(all, now, events)

  (trigger, to, start) = (run.trigger, now.length, max(run.ledger.length, run.ledger.holdoff_until))
  (some_pulses, pulses) = (pulses_in(taken), pulses_in(all))
  prove every pulse: Pulse {
    if pulse.time < to + trigger.window + trigger.tail {
      some_pulses.count_of(pulse) == pulses.count_of(pulse)
    }
  } by {
    count_pulses(taken, pulse)
  }

  coincidence.later_pulses_are_ignored(some_pulses, pulses, trigger, start, to)
  same_dead_time(taken, all, to)
  times = range_list(run.ledger.length, to)
  prove every time in run.ledger.length..to {
    run.is_vetoed(taken, time) == run.is_vetoed(all, time)
      and run.is_blind(taken, time) == run.is_blind(all, time)
      and run.is_live(taken, time) == run.is_live(all, time)
  }

  count_same(
    times,
    time => is_candidate(some_pulses, trigger, start, time),
    time => is_candidate(pulses, trigger, start, time),
  )
}

proof fn count_unmasked(run: Run, entries: [Entry], entry: Entry) {
  claim entries.filter(other => not run.has_masked(other)).count_of(entry)
    == if run.has_masked(entry) { 0 } else { entries.count_of(entry) }

  if entries.size > 0 { count_unmasked(run, entries[..entries.size - 1], entry) }
}

proof fn count_pulses(entries: [Entry], pulse: Pulse) {
  claim pulses_in(entries).count_of(pulse) == entries.count_of(:pulse(pulse))

  if entries.size > 0 { count_pulses(entries[..entries.size - 1], pulse) }
}

// `taken` has only early vetoes from `all`, and one that ends as late as any of them.
pub spec fn has_longest_early_veto(taken: [Entry], all: [Entry]) -> Bool {
  (every entry in taken {
    if entry.is_early_veto() { all.has(entry) }
  })
    and every entry in all {
      if entry.is_early_veto() {
        any last in taken { last.is_early_veto() and entry.end() <= last.end() }
      }
    }
}

proof fn same_dead_time(a: [Entry], b: [Entry], to: Time) {
  require has_longest_early_veto(a, b)
  require every entry: Entry {
    if entry.time() < to and not entry.is_early_veto() { a.count_of(entry) == b.count_of(entry) }
  }

  claim every time in 0..to {
    covers(vetoes_in(a), time) == covers(vetoes_in(b), time)
      and covers(blinds_in(a), time) == covers(blinds_in(b), time)
  }

  claim every time: Int {
    reaches(vetoes_in(a), to, time) == reaches(vetoes_in(b), to, time)
      and reaches(blinds_in(a), to, time) == reaches(blinds_in(b), to, time)
  }

  prove every entry: Entry {
    if entry.time() < to and not entry.is_early_veto() { a.has(entry) == b.has(entry) }
  }

  prove every stretch in vetoes_in(a) {
    if stretch.from < to { vetoes_in(b).has(stretch) }
  }

  prove every stretch in vetoes_in(b) {
    if stretch.from < 0 {
      any last in vetoes_in(a) { last.from < 0 and stretch.to <= last.to }
    }
  }
}

// A board that's active has reported past every settled event, so its leaving can't spoil one.
// Nor can a mask that begins after them all, or after all that its board has reported.
pub proof fn events_still_stand(was: Run, now: Run) {
  require now.trigger == was.trigger
    and now.ledger.length >= was.ledger.length
    and now.searches_from() >= was.searches_from()
    and now.boards.size == was.boards.size
  require every at, board in was.boards {
    later = now.boards[at]
    later.role == board.role
      and later.channels == board.channels
      and later.reported >= board.reported
      and (board.is_active or later == Board { ..board, masks: later.masks })
  }

  require every at, board in was.boards {
    every channel in 0..256 {
      every time in 0..min(
        board.reported,
        was.ledger.length
          - 1
          + was.trigger.reach()
          + if board.role is :shield { was.trigger.before } else { 0 },
      ) {
        was.ledger.length == 0
          or now.boards[at].has_masked(channel, time) == board.has_masked(channel, time)
      }
    }
  }

  claim every event: Event {
    if was.stands_by(event) { now.stands_by(event) }
  } by {
    // The same channels were present and unmasked at the end of its span.
    last = event.time + was.trigger.window + was.trigger.tail - 1
    prove every at, board in was.boards {
      has_left(now.boards[at], last) == has_left(board, last)
        and (has_left(board, last) or now.boards[at].masked_at(last) == board.masked_at(last))
    }
  }
}

// What's true of the stored data from one change to the next. Only claims use this.
part of state

// What every change may rely on.
pub spec fn State.is_valid(self) -> Bool {
  opaque

  latest = @latest_run()
  (latest == 0 or @runs.row(latest) is not none)
    and (every number: Int {
      if @runs.row(number) is some(run) {
        1 <= number <= latest and (number == latest or progress.has_ended(run))
      }
    })
    and @backlog.starts_at(@backlog_start())
    and (every entry: Entry {
      if @backlog.count_of(entry) > 0 {
        @runs.row(latest) is some(run) and run.has_heard(entry) and run.needs(entry)
      }
    })
    and (every entry: Entry {
      if @early_vetoes.has(entry) {
        entry.is_early_veto()
          and @runs.row(latest) is some(run)
          and run.ledger.length == 0
          and run.has_heard(entry)
      }
    })
    and @keeps_events_apart()
    and every key: (Int, Int) {
      if @events.row(key) is some(event) { @runs.row(key.0) is some(run) and run.stands_by(event) }
    }
}

// All that's stored of the latest run's reports.
spec fn State.waiting(self) -> [Entry] { @backlog.entries() + @early_vetoes.entries() }

// Of any two events of a run, one begins at least a span after the other.
spec fn State.keeps_events_apart(self) -> Bool {
  every a: (Int, Int) {
    every b: (Int, Int) {
      if a.0 == b.0
          and a.1 != b.1
          and @runs.row(a.0) is some(run)
          and @events.row(a) is some(first)
          and @events.row(b) is some(second)
          and first.time <= second.time {
        holdoff_end(run.trigger, first.time) <= second.time
      }
    }
  }
}

// No pulse is in two events.
pub proof fn events_share_no_pulse(state: State, number: Int, a: Int, b: Int) {
  require state.is_valid() and a != b
  claim if state.events.row((number, a)) is some(one)
      and state.events.row((number, b)) is some(other) {
    every pulse in one.pulses { not other.pulses.has(pulse) }
  }
}

spec fn State.backlog_start(self) -> Int {
  run = @runs.row(@latest_run()) else return 0
  run.ledger.length - if progress.has_ended(run) { 0 } else { run.trigger.lead }
}

pub proof fn new_state_is_valid() { claim State {}.is_valid() }

// No event of the run begins at `time`, and none ever will, unless `cause` is masked. Either the
// time was settled without one, or it's dead in the ledger, or the cause is still waiting.
pub spec fn State.is_barred(self, number: Int, cause: Entry, time: Time) -> Bool {
  if @runs.row(number) is some(run) and run.has_masked(cause) { return true }
  ledger = @ledger_of(number)
  if time < ledger.length { return not @has_event_at(number, time) }
  time < max(ledger.veto_until, ledger.blind_until)
    or (number == @latest_run()
      and (@backlog.count_of(cause) > 0 or @early_vetoes.has(cause))
      and cause.rules_out(time))
}

spec fn State.has_event_at(self, number: Int, time: Int) -> Bool {
  any id: Int {
    @events.row((number, id)) is some(event) and event.time == time
  }
}

spec fn State.keeps_barred(self, was: State) -> Bool {
  opaque

  every number: Int {
    every cause: Entry {
      every time in 0..end_of_time {
        if was.is_barred(number, cause, time) { @is_barred(number, cause, time) }
      }
    }
  }
}

// `State.report` bars the times near a shield pulse or a busy period, and `State.rules` says that
// every change leaves them barred. This is the last link.
pub proof fn no_event_is_barred(state: State, number: Int, id: Int, cause: Entry) {
  require state.is_valid()
  claim if state.events.row((number, id)) is some(event)
      and state.is_barred(number, cause, event.time) {
    state.runs.row(number) is some(run) and run.has_masked(cause)
  }
}

// ## What the parts of a change do

// The run differs from how it was only in that some of its boards have left or been cut off.
spec fn State.only_drops_boards(self, before: State, number: Int) -> Bool {
  before.runs.row(number) is some(was)
    and @runs.row(number) is some(now)
    and now.trigger == was.trigger
    and now.ledger == was.ledger
    and now.boards.size == was.boards.size
    and every at, board in was.boards {
      later = now.boards[at]
      later == board
        or (board.is_active
          and later == Board { ..board, is_active: false, is_cut_off: later.is_cut_off })
    }
}

// If the latest run has ended, the backlog has lost the lead before its end. Else it's as it was.
spec fn State.has_dropped_lead(self, was: State) -> Bool {
  if @runs.row(@latest_run()) is some(run) and progress.has_ended(run) {
    end = run.ledger.length
    (if was.backlog.starts_at(end - run.trigger.lead) { @backlog.starts_at(end) })
      and every entry: Entry { @backlog.count_of(entry) <= was.backlog.count_of(entry) }
  } else {
    identical(@backlog, was.backlog)
  }
}

// The backlog has gained the entries that aren't early, and the early vetoes have gained theirs.
spec fn State.gains(self, was: State, entries: [Entry]) -> Bool {
  (every entry: Entry {
    added = if entry.is_early() { 0 } else { entries.count_of(entry) }
    @backlog.count_of(entry) == was.backlog.count_of(entry) + added
  })
    and (every entry: Entry {
      is_added = entry.is_early_veto() and entries.has(entry)
      @early_vetoes.has(entry) == (was.early_vetoes.has(entry) or is_added)
    })
    and every time: Int {
      if was.backlog.starts_at(time)
          and (every entry in entries { entry.is_early() or time <= entry.time() }) {
        @backlog.starts_at(time)
      }
    }
}

// `batch` has been taken from the waiting entries, and has all that bear on the time up to `to`.
// Those are the unmasked ones up to a window and a tail past it, and the longest early veto.
spec fn State.gives_up(self, was: State, run: Run, batch: [Entry], to: Int) -> Bool {
  @backlog.starts_at(to + run.trigger.reach())
    and (every entry: Entry { not @early_vetoes.has(entry) })
    and (every entry in batch { run.has_heard(entry) and not run.has_masked(entry) })
    and runs.has_longest_early_veto(batch, run.unmasked(was.waiting()))
    and every entry: Entry {
      (left, had) = (@backlog.count_of(entry), was.backlog.count_of(entry))
      left <= had
        and (entry.is_early_veto() or run.has_masked(entry) or left + batch.count_of(entry) == had)
    }
}

// The backlog has gained just those of the entries that the run still needs.
spec fn State.gets_back(self, was: State, run: Run, entries: [Entry]) -> Bool {
  start = run.earliest_needed()
  (if was.backlog.starts_at(start) { @backlog.starts_at(start) }) and every entry: Entry {
    added = if run.needs(entry) { entries.count_of(entry) } else { 0 }
    @backlog.count_of(entry) == was.backlog.count_of(entry) + added
  }
}

// No run has been added or removed, and only the one with this number may have changed.
spec fn State.edits_only(self, was: State, number: Int) -> Bool {
  @latest_run() == was.latest_run() and @runs.differs_only_at(was.runs, number)
}

// The stored events are those in `was`, and these new ones of a run.
spec fn State.adds_events(self, was: State, number: Int, first_id: Int, added: [Event]) -> Bool {
  @events.has_same_origin(was.events)
    and (every key: (Int, Int) {
      if key.0 == number and 0 <= key.1 - first_id < added.size {
        was.events.row(key) is none and @events.row(key) == some(added[key.1 - first_id])
      } else {
        identical(@events.row(key), was.events.row(key))
      }
    })
    and every run: Int {
      @events.count_in(:under(run))
        == was.events.count_in(:under(run)) + if run == number { added.size } else { 0 }
    }
}

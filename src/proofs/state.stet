// Lemmas about the stored data.
part of state

import ../stretches

// A write is often an edit and then a batch, and each of those keeps what's barred.
proof fn barred_stays_barred(first: State, second: State, third: State) {
  about second.keeps_barred(first), third.keeps_barred(second)
  claim if second.keeps_barred(first) and third.keeps_barred(second) { third.keeps_barred(first) }
}

proof fn begun_blinds_are_early(run: Run, entries: [Entry]) {
  require run.can_take(entries)

  spec early = entries.filter(entry => place_of(entry) is :ledger)
  claim every time: Int {
    stretches.reaches(reports.blinds_in(early), run.ledger.length, time)
      == stretches.reaches(reports.blinds_in(entries), run.ledger.length, time)
  }
}

proof fn retiring_keeps_valid(before: State, after: State, number: Int) {
  require before.is_valid() and after.only_drops_boards(before, number)
  require after.edits_only(before, number) and identical(after.events, before.events)
  require identical(after.early_vetoes, before.early_vetoes)
  require if number == after.latest_run() {
    after.has_dropped_lead(before)
  } else {
    identical(after.backlog, before.backlog)
  }

  claim after.is_valid() and after.keeps_barred(before)

  if before.runs.row(number) is some(was) and after.runs.row(number) is some(now) {
    runs.events_still_stand(was, now)
    if number == after.latest_run() and progress.has_ended(now) {
      backlog.nothing_is_earlier(after.backlog, now.ledger.length)

      // The backlog had only that lead, and now it's empty.
      prove every entry: Entry {
        if before.backlog.count_of(entry) > 0 {
          entry is :pulse(_) and entry.time() < now.ledger.length
        }
      }

      prove every entry: Entry { after.backlog.count_of(entry) == 0 }
    }
  }
}

proof fn report_keeps_valid(before: State, after: State, number: Int, entries: [Entry]) {
  require after.edits_only(before, number) and identical(after.events, before.events)
  require after.gains(before, entries)
  require before.runs.row(number) is some(was)
    and after.runs.row(number) is some(now)
    and progress.is_fair(was, now)
    and not progress.has_ended(now)
    and was.only_gains_blinds(entries, now.ledger)
    and was.can_take(entries)
    and (every entry in entries { now.has_heard(entry) })
    and every at, board in was.boards { now.boards[at].masks == board.masks }
  claim if before.is_valid() { after.is_valid() and after.keeps_barred(before) }

  if before.is_valid()
      and before.runs.row(number) is some(was)
      and after.runs.row(number) is some(run) {
    prove every entry: Entry {
      (if was.has_heard(entry) { run.has_heard(entry) })
        and run.has_masked(entry) == was.has_masked(entry)
    }

    prove number == after.latest_run()
    prove after.backlog.starts_at(run.ledger.length - run.trigger.lead)
    prove every entry: Entry {
      if after.backlog.count_of(entry) > 0 { run.has_heard(entry) and run.needs(entry) }
    }

    prove every entry: Entry {
      if after.early_vetoes.has(entry) {
        entry.is_early_veto() and run.ledger.length == 0 and run.has_heard(entry)
      }
    }

    runs.events_still_stand(was, run)
  }
}

proof fn early_vetoes_wait_apart(state: State, run: Run) {
  require state.is_valid()
  claim every entry: Entry {
    if entry.is_early_veto() {
      state.backlog.count_of(entry) == 0
        and run.unmasked(state.waiting()).has(entry)
          == (state.early_vetoes.has(entry) and not run.has_masked(entry))
    }
  }
}

// `emptied` is the state once the batch has been taken out of it.
proof fn batch_keeps_valid(
  before: State,
  emptied: State,
  after: State,
  batch: [Entry],
  events: [Event],
) {
  spec latest = before.latest_run()

  require before.is_valid() and after.edits_only(before, latest)
  require identical(after.early_vetoes, emptied.early_vetoes)
  require before.runs.row(latest) is some(was)
    and after.runs.row(latest) is some(now)
    and now.boards == was.boards
    and now.trigger == was.trigger
    and was.ledger.length < now.ledger.length
    and was.searches_from() <= now.searches_from()
    and not progress.has_ended(was)
    and emptied.gives_up(before, was, batch, now.ledger.length)
    and after.gets_back(emptied, now, batch)
    and was.settles_to(batch, now.ledger, events)
    and after.adds_events(before, latest, was.ledger.accepted + 1, events)
    and coincidence.are_apart(events, was.trigger)
    and every event in events { was.searches_from() <= event.time and now.stands_by(event) }

  claim after.is_valid() and after.keeps_barred(before)
  claim before.runs.row(latest) is some(was)
    and was.settles_to(was.unmasked(before.waiting()), after.ledger_of(latest), events)
  claim after.runs.row(latest) is some(now) and every entry: Entry {
    kept = if now.needs(entry) { before.backlog.count_of(entry) } else { 0 }
    after.backlog.count_of(entry) == kept
      or (now.has_masked(entry) and after.backlog.count_of(entry) < kept)
  }

  if before.runs.row(latest) is some(was) and after.runs.row(latest) is some(now) {
    (all, end) = (was.unmasked(before.waiting()), now.ledger.length + was.trigger.reach())
    backlog.nothing_is_earlier(before.backlog, before.backlog_start())
    backlog.nothing_is_earlier(emptied.backlog, end)

    runs.events_still_stand(was, now)
    runs.later_entries_are_ignored(was, batch, all, now.ledger, events)
    settling_keeps_barred(before, after, was, events)
    settling_keeps_events_apart(before, after, was, events)
  }
}

proof fn settling_keeps_barred(before: State, after: State, run: Run, events: [Event]) {
  spec latest = before.latest_run()
  spec (all, now) = (run.unmasked(before.waiting()), after.ledger_of(latest))

  require before.is_valid() and before.runs.row(latest) == some(run)
  require after.latest_run() == latest and after.runs.differs_only_at(before.runs, latest)
  require after.runs.row(latest) is some(later)
    and later.boards == run.boards
    and later.trigger == run.trigger
  require run.ledger.length < now.length and run.settles_to(all, now, events)
  require after.adds_events(before, latest, run.ledger.accepted + 1, events)
  require every entry: Entry {
    if entry.time() >= now.length and not run.has_masked(entry) {
      after.backlog.count_of(entry) == before.backlog.count_of(entry)
    }
  }

  claim after.keeps_barred(before)

  prove every cause: Entry {
    every time in run.ledger.length..end_of_time {
      if before.is_barred(latest, cause, time) { after.is_barred(latest, cause, time) }
    }
  } by {
    if (before.backlog.count_of(cause) > 0 or before.early_vetoes.has(cause))
        and cause.rules_out(time)
        and not run.has_masked(cause) {
      prove all.has(cause)
      prove if cause.veto_stretch() is some(stretch) { reports.vetoes_in(all).has(stretch) }
      prove if cause is :blind(stretch) { reports.blinds_in(all).has(stretch) }
      prove run.carries_over(all, now)
      prove if cause.time() >= now.length { before.backlog.count_of(cause) > 0 }
      prove if time < now.length {
        not run.is_live(all, time)
      } else {
        after.is_barred(latest, cause, time)
      }
    }

    if time < now.length {
      prove run.finds_events(all, now, events)

      // Every older event is in time that was already settled, so only a new one could begin here.
      prove if after.has_event_at(latest, time) { coincidence.begins_at(events, time) }
    }
  }
}

// A batch's events come after the holdoff of each one that's stored.
proof fn settling_keeps_events_apart(before: State, after: State, was: Run, events: [Event]) {
  spec latest = before.latest_run()

  require before.is_valid() and before.runs.row(latest) == some(was)
  require after.runs.differs_only_at(before.runs, latest)
  require after.runs.row(latest) is some(now) and now.trigger == was.trigger
  require after.adds_events(before, latest, was.ledger.accepted + 1, events)
  require coincidence.are_apart(events, was.trigger)
  require every j in 0..events.size {
    was.searches_from() <= events[j].time and every i in 0..j { events[i].time < events[j].time }
  }

  claim after.keeps_events_apart()
}

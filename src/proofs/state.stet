// Lemmas about the stored data.
part of state

import ../stretches

// A write is often an edit and then a batch, and each of those keeps what's barred.
proof fn barred_stays_barred(first: State, second: State, third: State) {
  about second.keeps_barred(first), third.keeps_barred(second)
  claim if second.keeps_barred(first) and third.keeps_barred(second) { third.keeps_barred(first) }
}

proof fn begun_blinds_are_early(run: Run, entries: [Entry]) {
  require run.can_take(entries)

  spec early = entries.filter(entry => place_of(entry) is :ledger)
  claim every time: Int {
    stretches.reaches(reports.blinds_in(early), run.ledger.length, time)
      == stretches.reaches(reports.blinds_in(entries), run.ledger.length, time)
  }
}

proof fn settling_keeps_barred(before: State, after: State, run: Run, events: [Event]) {
  spec latest = before.latest_run()
  spec (all, now) = (run.unmasked(before.waiting()), after.ledger_of(latest))

  require before.is_valid() and before.runs.row(latest) == some(run)
  require after.latest_run() == latest and after.runs.differs_only_at(before.runs, latest)
  require after.runs.row(latest) is some(later)
    and later.boards == run.boards
    and later.trigger == run.trigger
  require run.ledger.length < now.length and run.settles_to(all, now, events)
  require after.adds_events(before, latest, run.ledger.accepted + 1, events)
  require every entry: Entry {
    if entry.time() >= now.length and not run.has_masked(entry) {
      after.backlog.count_of(entry) == before.backlog.count_of(entry)
    }
  }

  claim after.keeps_barred(before)

  prove every cause: Entry {
    every time in run.ledger.length..end_of_time {
      if before.is_barred(latest, cause, time) { after.is_barred(latest, cause, time) }
    }
  } by {
    if (before.backlog.count_of(cause) > 0 or before.early_vetoes.has(cause))
        and cause.rules_out(time)
        and not run.has_masked(cause) {
      prove all.has(cause)
      prove if cause.veto_stretch() is some(stretch) { reports.vetoes_in(all).has(stretch) }
      prove if cause is :blind(stretch) { reports.blinds_in(all).has(stretch) }
      prove run.carries_over(all, now)
      prove if cause.time() >= now.length { before.backlog.count_of(cause) > 0 }
      prove if time < now.length {
        not run.is_live(all, time)
      } else {
        after.is_barred(latest, cause, time)
      }
    }

    if time < now.length { prove run.finds_events(all, now, events) }
  }
}

// A step's events come after the holdoff of each one that's stored.
proof fn settling_keeps_events_apart(before: State, after: State, was: Run, events: [Event]) {
  spec latest = before.latest_run()

  require before.is_valid() and before.runs.row(latest) == some(was)
  require after.runs.differs_only_at(before.runs, latest)
  require after.runs.row(latest) is some(now) and now.trigger == was.trigger
  require after.adds_events(before, latest, was.ledger.accepted + 1, events)
  require coincidence.are_apart(events, was.trigger)
  require every j in 0..events.size {
    was.searches_from() <= events[j].time and every i in 0..j { events[i].time < events[j].time }
  }

  claim after.keeps_events_apart()
}

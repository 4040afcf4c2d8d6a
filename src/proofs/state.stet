// Lemmas about the stored data.
part of state

proof fn settling_keeps_barred(before: State, after: State, run: Run, events: [Event]) {
  spec latest = before.latest_run()
  spec (all, now) = (before.backlog.entries(), after.ledger_of(latest))

  require before.is_valid() and before.runs.row(latest) == some(run)
  require after.latest_run() == latest and after.runs.differs_only_at(before.runs, latest)
  require run.ledger.length < now.length and run.settles_to(all, now, events)
  require after.adds_events(before, latest, run.ledger.accepted + 1, events)
  require every entry: Entry {
    if entry.time() >= now.length {
      after.backlog.count_of(entry) == before.backlog.count_of(entry)
    }
  }

  claim after.keeps_barred(before)

  prove every time in run.ledger.length..end_of_time {
    if before.is_barred(latest, time) { after.is_barred(latest, time) }
  } by {
    prove every entry: Entry {
      if before.backlog.count_of(entry) > 0 and entry.rules_out(time) {
        if time < now.length { not run.is_live(all, time) } else { after.is_barred(latest, time) }
      }
    } by {
      prove match entry {
        :pulse(_) => false
        :veto(span) | :shield(span, _) => reports.vetoes_in(all).has(span)
        :blind(span) => reports.blinds_in(all).has(span)
      }
    }

    if time < now.length { prove run.finds_events(all, now, events) }
  }
}

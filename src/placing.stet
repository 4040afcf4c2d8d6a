// Where each entry of a report waits until its time is settled, and why.
part of state

type Place = backlog | early_vetoes | ledger

// Dead time reaches back from the record that causes it. It never reaches settled time, since the
// board had cleared that, but it can begin before the run. Such a stretch is *early*. The quota
// doesn't bound their number, so they can't wait in the backlog, whose first batch would have to
// hold them all.
fn place_of(entry: Entry) -> Place {
  match entry {
    // A mask can still take this back, so each one is kept.
    :shield_veto(stretch, _) if stretch.is_early() => :early_vetoes

    // Nothing can take this back, so the ledger only has to remember the latest end.
    :blind(stretch) if stretch.is_early() => :ledger
    else => :backlog
  }
}

// `run` is the caller's copy of the latest run, which it then has to store.
fn State.keep(edit self, take entries: List<Entry>, edit run: Run) {
  claim identical(self, State { ..old self, backlog: @backlog, early_vetoes: @early_vetoes })
  claim @gains(old self, old entries)
  claim run.trigger == old run.trigger and run.boards == old run.boards
  claim if (old run).can_take(old entries) { (old run).only_gains_blinds(old entries, run.ledger) }

  proof if run.can_take(entries) { begun_blinds_are_early(run, entries) }
  run.add_early_blinds(entries.filter(entry => place_of(entry) is :ledger))
  @early_vetoes.add(entries.filter(entry => place_of(entry) is :early_vetoes))
  entries.retain(entry => place_of(entry) is :backlog)
  @backlog.add(entries)
}

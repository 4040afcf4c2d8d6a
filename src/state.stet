// The stored data. A change edits a draft of it, which is discarded if the change fails.
part invariants, placing, proofs/state

import server/saved_state
import server/store
import ./backlog { Backlog }
import ./boards { Board }
import ./coincidence { Event, holdoff_end }
import ./early_vetoes { EarlyVetoes }
import ./ledger { Ledger }
import ./progress
import ./rejection { Rejection }
import ./reports { Entry, Report }
import ./runs { Run }
import ./trigger { end_of_time, Time }

// About how many entries one change settles, so that a board's catching up doesn't stall the
// others.
pub const usual_batch_size = 10_000

// A span with more entries than about this is crowded.
const crowded_size = 1_000

// A page of events ends once it has this many pulses.
const pulses_per_page = 10_000

pub type State {
  // Runs are numbered from 1. All but the latest have ended.
  runs: store.Table<Int, Run> = store.Table(),
  backlog: Backlog = Backlog(),               // the latest run's
  early_vetoes: EarlyVetoes = EarlyVetoes(),  // the latest run's too

  // The accepted events, by run and then by their number in it, which starts at 1.
  events: store.Table<(Int, Int), Event, store.OnDisk> = store.Table(),
}

pub State is store.Tables

pub const database = saved_state.Database<State>.new()

pub State is saved_state.Stored {
  // This runs after every change, and nothing is saved if a rule is broken.
  fn rules(before: State, after: State, edit tx: saved_state.Tx) {
    events_are_final = after.events.all_old_rows(before.events, _ => false)
    kept_events = tx.keeps_rule("an event is never changed or removed", events_are_final)
    proved require kept_events

    // With the rule above, these two say that a run's events are numbered from 1 to `accepted`.
    counts_agree = after.runs.all_changes(before.runs, (number, was, now) => {
      added = (now?.ledger.accepted else 0) - (was?.ledger.accepted else 0)

      // Counting reads the disk. If none was accepted, the next rule refuses any new event.
      added == 0 or after.events.count_under(number) == before.events.count_under(number) + added
    })

    kept_counts = tx.keeps_rule("a run has as many events as it has accepted", counts_agree)
    proved require kept_counts

    events_are_new = after.events.all_changes(before.events, ((number, id), _, row) => {
      event = row else return true
      (was, now) = (before.ledger_of(number), after.ledger_of(number))
      was.accepted < id <= now.accepted and was.length <= event.time < now.length
    })

    kept_new_events = tx.keeps_rule("an event is saved when its time is settled", events_are_new)
    proved require kept_new_events

    // Each walk copies the edited run, so the other seven rules first try to pass in a single one.
    is_fair = all_runs(before, after, progress.is_fair)

    is_same_run = is_fair or all_runs(before, after, progress.keeps_setup)
    kept_setup = tx.keeps_rule("a run keeps its trigger and its boards", is_same_run)
    proved require kept_setup

    totals_rise = is_fair or all_runs(before, after, progress.keeps_totals)
    kept_totals = tx.keeps_rule("settled time never goes back", totals_rise)
    proved require kept_totals

    reports_rise = is_fair or all_runs(before, after, progress.keeps_reports)
    kept_reports = tx.keeps_rule("a board's reported time never goes back", reports_rise)
    proved require kept_reports

    has_no_jump = is_fair or all_runs(before, after, progress.keeps_pace)
    kept_pace = tx.keeps_rule("a board moves on by at most an hour at once", has_no_jump)
    proved require kept_pace

    stays_out = is_fair or all_runs(before, after, progress.keeps_departures)
    kept_departures = tx.keeps_rule("a board that has left stays out", stays_out)
    proved require kept_departures

    masks_stay = is_fair or all_runs(before, after, progress.keeps_masks)
    kept_masks = tx.keeps_rule("a mask is never moved or lifted", masks_stay)
    proved require kept_masks

    only_open_runs =
      is_fair or after.runs.all_old_rows(before.runs, run => not progress.has_ended(run))
    kept_ended_runs = tx.keeps_rule("an ended run never changes", only_open_runs)
    proved require kept_ended_runs

    // These read all of the data, so they're only proved, and not checked as the server runs.
    if not tx.skips_proof {
      proved require if before.is_valid() { after.is_valid() }
      proved require if before.is_valid() { after.keeps_barred(before) }
    }
  }
}

// No run was removed, and `rule` holds of each one that was edited, as it was and as it is now.
fn all_runs(before: State, after: State, rule: fn(Run, Run) -> Bool) -> Bool {
  after.runs.all_changes(before.runs, (_, old_run, new_run) => {
    was = old_run else return true
    new_run is some(now) and rule(was, now)
  })
}

// A run that doesn't exist has settled nothing.
fn State.ledger_of(self, number: Int) -> Ledger {
  @runs.read(number, run => run.ledger) else Ledger()
}

pub fn State.latest_run(self) -> Int { @runs.size() }

pub fn State.run(self, number: Int) -> Run { @runs.get(number) else fail Rejection.missing }

// Returns the next page of a run's events, with their numbers. It's empty only if there are no
// more.
pub fn State.events_after(self, number: Int, after: Int) -> List<(Int, Event)> {
  var page = List<(Int, Event)>(), pulses = 0
  for row in @events.all().under(number).after((number, after)) {
    event = row.value()
    pulses += event.pulses.size
    page.push((row.key().1, event))
    if pulses >= pulses_per_page { break }
  }

  page
}

// Returns the new run's number.
pub fn State.start(edit self, take run: Run) -> Int {
  require run.ledger == Ledger()
  claim if (old self).is_valid() { @is_valid() and @keeps_barred(old self) }

  // A run begins with nothing from the last one.
  claim if (old self).is_valid() and succeeds {
    every entry: Entry {
      @backlog.count_of(entry) == 0 and not @early_vetoes.has(entry)
    }
  }

  proof if @is_valid() { backlog.nothing_is_earlier(@backlog, @backlog_start()) }

  if @runs.get(@latest_run()) is some(last) and last.phase() is not :ended {
    fail Rejection.running
  }

  number = @latest_run() + 1
  @runs.insert(number, run)
  number
}

// Carries out a LEAVE, a DROP or a STOP.
pub fn State.retire_boards(edit self, number: Int, retire: fn(edit Run) fails Rejection) {
  claim if (old self).is_valid() and @only_drops_boards(old self, number) {
    @is_valid() and @keeps_barred(old self)
  }

  // The latest run keeps all of its backlog, unless it's the one that's named and has now ended.
  claim if number != @latest_run()
      or (@runs.row(number) is some(run) and not progress.has_ended(run)) {
    identical(@backlog, old @backlog)
  }

  if not @runs.update(number, run => retire(edit run)) { fail Rejection.missing }
  if number == @latest_run() { @drop_lead_if_ended() }
  proof if (old self).is_valid() and @only_drops_boards(old self, number) {
    retiring_keeps_valid(old self, self, number)
  }
}

// A run's last batch usually drops the pulses that were kept for a later event's lead. But with a
// window of 1 ns and no tail, all of its time may be settled before its last board goes.
fn State.drop_lead_if_ended(edit self) {
  claim identical(self, State { ..old self, backlog: @backlog })
  claim @has_dropped_lead(old self)

  if @runs.get(@latest_run()) is some(run) and run.phase() is :ended {
    _ = @backlog.take_entries(run.ledger.length - run.trigger.lead, run.ledger.length)
  }
}

pub fn State.report(edit self, number: Int, board: Str, report: Report) {
  claim if (old self).is_valid() and succeeds { @is_valid() and @keeps_barred(old self) }

  // It's only refused if the run refuses it, and then nothing changes.
  claim if fails { (old @runs).row(number) is none or Run.accept failed _ }
  claim if fails { identical(self, old self) }

  // The stored run has moved that board on, and no other.
  claim if succeeds {
    (old @runs).row(number) is some(was)
      and @runs.row(number) is some(now)
      and progress.only_moves_on(was, now, board, report.from, report.to)
  }

  // From now on, no event can begin near one of its busy periods or unmasked shield pulses.
  claim if (old self).is_valid() and succeeds and (old @runs).row(number) is some(run) {
    every cause: Entry {
      every time: Time {
        if run.is_ruled_out_by(board, report, cause, time) { @is_barred(number, cause, time) }
      }
    }
  }

  // The backlog gains the report's entries, each once, apart from masked ones and early ones.
  claim if (old self).is_valid() and succeeds {
    number == @latest_run() and (old @runs).row(number) is some(run) and every entry: Entry {
      added = if entry.time() < run.ledger.length or run.has_masked(entry) {
        0
      } else {
        run.entries_for(board, report).count_of(entry)
      }

      @backlog.count_of(entry) == (old @backlog).count_of(entry) + added
    }
  }

  // The early vetoes gain the report's unmasked vetoes that begin before the run.
  claim if succeeds and (old @runs).row(number) is some(run) {
    every entry: Entry {
      is_early = entry.is_early_veto() and not run.has_masked(entry)
      @early_vetoes.has(entry)
        == ((old @early_vetoes).has(entry)
          or (is_early and run.entries_for(board, report).has(entry)))
    }
  }

  // The ledger gains just the blind time that begins before the run.
  claim if succeeds and (old @runs).row(number) is some(run) {
    run.only_gains_blinds(run.entries_for(board, report), @ledger_of(number))
  }

  var run = @run(number)
  entries = run.accept(board, report)
  spec kept = entries
  @keep(entries, edit run)
  @runs.put(number, run)
  proof report_keeps_valid(old self, self, number, kept)
}

pub fn State.mask(edit self, number: Int, board: Str, channel: Int, from: Time) {
  claim if (old self).is_valid() and succeeds { @is_valid() and @keeps_barred(old self) }
  claim if fails { identical(self, old self) }

  // The stored run has that mask, and nothing else changes.
  claim identical(self, State { ..old self, runs: @runs })
  claim if succeeds {
    (old @runs).row(number) is some(was)
      and @runs.row(number) is some(now)
      and progress.only_masks(was, now, board, channel, from)
  }

  if not @runs.update(number, run => run.mask(board, channel, from)) { fail Rejection.missing }
  proof if (old @runs).row(number) is some(was) and @runs.row(number) is some(now) {
    runs.events_still_stand(was, now)
  }
}

pub fn State.can_settle(self) -> Bool { @runs.get(@latest_run())?.can_settle() else false }

// A batch takes in all of its first span, and rewrites the span around its end, however little
// time it settles. So it's only cheap if neither of those is crowded.
pub fn State.can_settle_cheaply(self) -> Bool {
  run = @runs.get(@latest_run()) else return false
  run.can_settle() and [run.ledger.length, @batch_end(run, usual_batch_size)].all(time => {
    (from, to) = (time - run.trigger.lead, time + run.trigger.reach())
    @backlog.end_of_batch(from, to, crowded_size) == to
  })
}

// The boards are still reporting, and have cleared less than a span that isn't settled.
pub fn State.is_creeping(self) -> Bool {
  @runs.get(@latest_run()) is some(run)
    and run.phase() is :running
    and run.horizon() < run.ledger.length + run.trigger.span_length()
}

// A batch has to read an extra span anyway, so it covers at least that much if it can. Its lead
// counts towards its size, so that it never has to hold two crowded spans that are far apart.
fn State.batch_end(self, run: Run, batch_size: Int) -> Time {
  claim if run.ledger.length < run.horizon() { run.ledger.length < result <= run.horizon() }

  (from, horizon) = (run.ledger.length, run.horizon())
  full_at = @backlog.end_of_batch(from - run.trigger.lead, horizon, batch_size)
  min(max(full_at, from + run.trigger.span_length()), horizon)
}

// Settles the next batch of the latest run's backlog, if its boards have reported far enough.
pub fn State.settle_batch(edit self, batch_size: Int = usual_batch_size) {
  claim if (old self).is_valid() { @is_valid() }
  claim if (old self).is_valid() { @keeps_barred(old self) }

  // It settles some time if it can, and exactly as the unmasked entries that were waiting say.
  claim if (old self).is_valid()
      and (old @runs).row(@latest_run()) is some(was)
      and was.can_settle() {
    now = @ledger_of(@latest_run())
    now.length > was.ledger.length and any events: List<Event> {
      was.settles_to(was.unmasked((old self).waiting()), now, events)
        and @adds_events(old self, @latest_run(), was.ledger.accepted + 1, events)
    }
  }

  // It never drops a board, or moves one on, to get there.
  claim every number: Int { @runs.row(number)?.boards == (old @runs).row(number)?.boards }

  // The backlog loses just the entries that are now settled, and that no later lead can reach.
  // It may lose masked ones too.
  claim if (old self).is_valid() {
    every entry: Entry {
      is_needed = @runs.row(@latest_run()) is some(now) and now.needs(entry)
      kept = if is_needed { (old @backlog).count_of(entry) } else { 0 }
      is_masked = @runs.row(@latest_run()) is some(now) and now.has_masked(entry)
      @backlog.count_of(entry) == kept or (is_masked and @backlog.count_of(entry) < kept)
    }
  }

  proof if @is_valid() { backlog.nothing_is_earlier(@backlog, @backlog_start()) }

  if not @can_settle() { return }
  number = @latest_run()
  var run = @runs.get(number) else panic("only a run can be settled")
  (to, first_id) = (@batch_end(run, batch_size), run.ledger.accepted + 1)
  batch = @take_batch(run, to)
  events = run.settle(batch, to)
  spec (emptied, taken, accepted) = (self, batch, events)
  @save_events(number, first_id, events)
  @put_back(batch, run)
  @runs.put(number, run)
  proof if (old self).is_valid() { batch_keeps_valid(old self, emptied, self, taken, accepted) }
}

// Removes and returns what the latest run needs to settle the time up to `to`.
fn State.take_batch(edit self, run: Run, to: Time) -> List<Entry> {
  claim identical(self, State { ..old self, backlog: @backlog, early_vetoes: @early_vetoes })
  claim if (old self).is_valid() and @runs.row(@latest_run()) == some(run) {
    @gives_up(old self, run, result, to)
  }

  proof if @is_valid() { early_vetoes_wait_apart(self, run) }

  var batch = @backlog.take_entries(run.earliest_needed(), to + run.trigger.reach())
  run.drop_masked(edit batch)  // They may have been reported before their MASK.
  if @early_vetoes.longest(run) is some(veto) { batch.push(veto) }
  @early_vetoes.clear()
  batch
}

// The run has settled this batch. What it still needs of it goes back in the backlog.
fn State.put_back(edit self, take batch: List<Entry>, run: Run) {
  claim identical(self, State { ..old self, backlog: @backlog })
  claim @gets_back(old self, run, old batch)

  (earliest, length) = (run.earliest_needed(), run.ledger.length)
  batch.retain(entry => entry.time() >= if entry is :pulse(_) { earliest } else { length })
  @backlog.add(batch)
}

pub fn State.needs_sweep(self) -> Bool { @early_vetoes.needs_sweep() }

// Frees some of the disk that settled early vetoes take up.
pub fn State.sweep(edit self) {
  claim if (old self).is_valid() { @is_valid() and @keeps_barred(old self) }

  @early_vetoes.sweep()
}

fn State.save_events(edit self, number: Int, first_id: Int, take events: List<Event>) {
  claim identical(self, State { ..old self, events: @events })
  claim @adds_events(old self, number, first_id, old events)

  for at, event in take events {
    invariant @adds_events(old self, number, first_id, (old events)[..at])

    @events.insert((number, first_id + at), event)
  }
}

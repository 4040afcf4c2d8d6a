// Lemmas about the ledger's totals.
part of ledger

proof fn count_live(ledger: Ledger, trigger: Trigger, readout: Readout, dead: [Stretch], to: Int) {
  require ledger.length <= to
  require every time in ledger.length..to {
    covers(dead, time) != ledger.is_live(trigger, readout, time)
  }

  decreases to - ledger.length
  claim range_list(ledger.length, to).count(time => ledger.is_live(trigger, readout, time))
    == to - ledger.length - count_covered(dead, ledger.length, to)

  if ledger.length < to { count_live(ledger, trigger, readout, dead, to - 1) }
}

proof fn count_candidates(
  pulses: [Pulse],
  trigger: Trigger,
  start: Int,
  events: [Event],
  from: Int,
  to: Int,
) {
  require from <= to and every event in events { from <= event.time < to }
  require every i in 1..events.size { events[i - 1].time < events[i].time }
  require every time in from..to {
    begins_at(events, time) == is_candidate(pulses, trigger, start, time)
  }

  decreases to - from
  claim events.size
    == range_list(from, to).count(time => is_candidate(pulses, trigger, start, time))

  if from < to {
    earlier = if begins_at(events, to - 1) { events[..events.size - 1] } else { events[..] }
    count_candidates(pulses, trigger, start, earlier, from, to - 1)
  }
}

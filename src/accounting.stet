// What settling has to come to, a nanosecond at a time. Only claims use this.
part of runs

// These three say what becomes of a time that isn't settled yet, if `entries` is the backlog.
pub spec fn Run.is_vetoed(self, entries: [Entry], time: Int) -> Bool {
  time < @ledger.veto_until or covers(vetoes_in(entries), time)
}

pub spec fn Run.is_blind(self, entries: [Entry], time: Int) -> Bool {
  time < @ledger.blind_until
    or covers(blinds_in(entries), time)
    or is_unwatched(@boards, @trigger, time)
}

pub spec fn Run.is_live(self, entries: [Entry], time: Int) -> Bool {
  not @is_vetoed(entries, time)
    and not @is_blind(entries, time)
    and not @ledger.is_held_off(@trigger, pulses_in(entries), time)
}

// Enough detector channels were present and unmasked all through the span at `time`. Masks left
// something to veto with in its margins too.
pub spec fn Run.has_channels_for(self, time: Int) -> Bool {
  (opens, closes) = (time - @trigger.lead, time + @trigger.window + @trigger.tail)
  (every moment in opens..closes { unmasked_channels_at(@boards, moment) >= @trigger.threshold })
    and every moment in opens - @trigger.after..closes + @trigger.before {
      not is_shield_masked(@boards, moment)
    }
}

pub proof fn live_time_has_channels(run: Run, entries: [Entry], time: Int) {
  claim if run.is_live(entries, time) { run.has_channels_for(time) }
}

// A run stands by each of its stored events, whatever is masked later (invariants.stet).
pub proof fn events_have_channels(run: Run, event: Event) {
  claim if run.stands_by(event) { run.has_channels_for(event.time) }
}

// The entry isn't settled yet, or it's a pulse that could be in a later event's lead.
pub spec fn Run.needs(self, entry: Entry) -> Bool {
  lead = if entry is :pulse(_) and not progress.has_ended(self) { @trigger.lead } else { 0 }
  entry.time() >= @ledger.length - lead
}

// No later candidate begins before this time.
pub spec fn Run.searches_from(self) -> Int { max(@ledger.length, @ledger.holdoff_until) }

// The event is a coincidence in settled time, no later span can overlap its own, no board that it
// needed was missing, and none of its pulses is masked.
pub spec fn Run.stands_by(self, event: Event) -> Bool {
  event.time < @ledger.length
    and holdoff_end(@trigger, event.time) <= @searches_from()
    and is_coincidence(event, @trigger)
    and not is_unwatched(@boards, @trigger, event.time)
    and every pulse in event.pulses { @has_reported(pulse) and not @has_masked(:pulse(pulse)) }
}

// `now` and `events` are what this run and its backlog come to, up to `now.length`.
pub spec fn Run.settles_to(self, entries: [Entry], now: Ledger, events: [Event]) -> Bool {
  opaque

  @counts_time(entries, now) and @finds_events(entries, now, events) and @carries_over(entries, now)
}

// Each nanosecond counts under the first cause that applies to it, or else as live. The totals add
// up to the length, so the rest is holdoff.
pub spec fn Run.counts_time(self, entries: [Entry], now: Ledger) -> Bool {
  times = range_list(@ledger.length, now.length)
  blocked = times.count(time => @is_vetoed(entries, time) or @is_blind(entries, time))
  now.live == @ledger.live + times.count(time => @is_live(entries, time))
    and now.veto == @ledger.veto + times.count(time => @is_vetoed(entries, time))
    and now.veto + now.blind == @ledger.veto + @ledger.blind + blocked
}

// The events are the coincidences that begin in live time, in order, each with all of its span's
// pulses. Every other candidate is counted as rejected.
pub spec fn Run.finds_events(self, entries: [Entry], now: Ledger, events: [Event]) -> Bool {
  (pulses, start) = (pulses_in(entries), max(@ledger.length, @ledger.holdoff_until))
  candidates = range_list(@ledger.length, now.length)
    .count(time => is_candidate(pulses, @trigger, start, time))
  (every time in @ledger.length..now.length {
    begins_at(events, time) == (@is_live(entries, time) and fires_at(pulses, @trigger, time))
  })
    and (every event in events {
      @ledger.length <= event.time < now.length
        and is_permutation(event.pulses, in_span(pulses, @trigger, event.time))
    })
    and (every i in 1..events.size { events[i - 1].time < events[i].time })
    and now.accepted == @ledger.accepted + events.size
    and now.rejected == @ledger.rejected + candidates - events.size
}

// `now` remembers just the dead time that has begun, so the next batch needs no earlier entry.
pub spec fn Run.carries_over(self, entries: [Entry], now: Ledger) -> Bool {
  (start, to) = (max(@ledger.length, @ledger.holdoff_until), now.length)
  max(to, now.holdoff_until) == max(to, search_resumes(pulses_in(entries), @trigger, start, to))
    and every time in to..end_of_time {
      is_vetoed = time < @ledger.veto_until or reaches(vetoes_in(entries), to, time)
      is_blind = time < @ledger.blind_until or reaches(blinds_in(entries), to, time)
      (time < now.veto_until) == is_vetoed
        and if time < now.blind_until {
          is_blind or is_unwatched(@boards, @trigger, time)
        } else {
          not is_blind
        }
    }
}

// The settled part of a run: which candidates survived, and what became of each nanosecond.
part proofs/ledger

import server/store
import ./coincidence {
  are_apart, begins_at, candidates_in, Event, fires_at, holdoff_end, in_span, is_candidate,
  is_coincidence, Pulse, search_resumes,
}
import ./stretches { count_covered, covered_length, covers, reaches, Stretch, which_covered }
import ./trigger { Time, Trigger }

// A nanosecond is live if an event that began then would be accepted. A dead one counts under the
// first cause here that applies.
pub type Ledger {
  pub readonly length: Time = 0,  // Everything before this time is final.
  pub readonly live: Time = 0,
  pub readonly veto: Time = 0,     // near a shield pulse
  pub readonly blind: Time = 0,    // A board wasn't listening.
  pub readonly holdoff: Time = 0,  // less than a span after an earlier candidate
  pub readonly accepted: Size = 0,
  pub readonly rejected: Size = 0,

  // For each cause, how far the dead time that has already begun goes on past `length`.
  pub readonly veto_until: Int = 0,
  pub readonly blind_until: Int = 0,
  pub readonly holdoff_until: Int = 0,
}
  claim @live + @veto + @blind + @holdoff == @length

pub Ledger is store.Row

pub fn Ledger.new() -> Ledger { Ledger {} }

pub fn Ledger.dead(self) -> Int {
  claim @live + result == @length

  @veto + @blind + @holdoff
}

// What the boards saw, in any order.
pub data Readout { pulses: List<Pulse>, vetoes: List<Stretch>, blinds: List<Stretch> }

// A candidate began less than a span before `time`.
pub spec fn Ledger.is_held_off(self, trigger: Trigger, pulses: [Pulse], time: Int) -> Bool {
  time < search_resumes(pulses, trigger, max(@length, @holdoff_until), time)
}

// An event that began at `time`, which isn't settled yet, would be accepted.
pub spec fn Ledger.is_live(self, trigger: Trigger, readout: Readout, time: Int) -> Bool {
  time >= @veto_until
    and not covers(readout.vetoes, time)
    and time >= @blind_until
    and not covers(readout.blinds, time)
    and not @is_held_off(trigger, readout.pulses, time)
}

pub spec fn Ledger.differs_only_in_blind_until(self, other: Ledger) -> Bool {
  self == Ledger { ..other, blind_until: @blind_until }
}

// Records blind stretches that begin before the run.
pub fn Ledger.add_early_blinds(edit self, blinds: [Stretch]) {
  claim every stretch in blinds { stretch.from >= @length or stretch.to <= @blind_until }

  // Those are the only times that become dead.
  claim @veto_until == old @veto_until and every time: Int {
    if time >= @length {
      (time < @blind_until) == (time < old @blind_until or reaches(blinds, @length, time))
    }
  }

  @blind_until = max(@blind_until, last_end(blinds, @length))
}

// Settles the time from `length` up to `to`, and returns the events that were accepted in it. The
// readout has to have every dead stretch that begins in that time, and every pulse from a lead
// before it to a window and a tail after it.
pub fn Ledger.settle(edit self, trigger: Trigger, readout: Readout, to: Time) -> List<Event> {
  require @length < to
  claim @length == to and @accepted == old @accepted + result.size
  claim every event in result {
    is_coincidence(event, trigger) and old @length <= event.time < to
  }

  spec start = max(old @length, old @holdoff_until)
  spec all_vetoes = readout.vetoes + [Stretch { from: old @length, to: old @veto_until }]
  spec all_blinds = readout.blinds + [Stretch { from: old @length, to: old @blind_until }]

  // A nanosecond counts once, however many vetoes and blind stretches cover it.
  claim @veto == old @veto + count_covered(all_vetoes, old @length, to)
  claim @veto + @blind
    == old @veto + old @blind + count_covered(all_vetoes + all_blinds, old @length, to)

  // The live time is the number of nanoseconds that are live, and an event is accepted just when a
  // coincidence begins in one of them. It's accepted once, with all of its span's pulses.
  claim @live
    == old @live
      + range_list(old @length, to).count(time => (old self).is_live(trigger, readout, time))
  claim every time in old @length..to {
    begins_at(result, time)
      == ((old self).is_live(trigger, readout, time) and fires_at(readout.pulses, trigger, time))
  }

  claim every i in 1..result.size { result[i - 1].time < result[i].time }
  claim every event in result {
    is_permutation(event.pulses, in_span(readout.pulses, trigger, event.time))
  }

  // No event's span overlaps another's, from this call or a later one.
  claim are_apart(result, trigger)
  claim every event in result { holdoff_end(trigger, event.time) <= max(to, @holdoff_until) }
  claim max(to, @holdoff_until) >= old @holdoff_until

  // Every other candidate is counted as rejected.
  claim result.size + @rejected - old @rejected
    == range_list(old @length, to).count(time => is_candidate(readout.pulses, trigger, start, time))

  // No total goes down.
  claim @blind >= old @blind and @holdoff >= old @holdoff and @rejected >= old @rejected

  // The next call goes on with the search where this one would have.
  claim max(to, @holdoff_until) == max(to, search_resumes(readout.pulses, trigger, start, to))

  // A dead stretch that has begun is remembered, so the next call doesn't need it.
  claim every stretch in all_vetoes { stretch.from >= to or stretch.to <= @veto_until }
  claim every stretch in all_blinds { stretch.from >= to or stretch.to <= @blind_until }

  // Nothing else is.
  claim every time: Int {
    if time >= to {
      (time < @veto_until) == reaches(all_vetoes, to, time)
        and (time < @blind_until) == reaches(all_blinds, to, time)
    }
  }

  from = @length
  candidates = candidates_in(readout.pulses, trigger, max(from, @holdoff_until), to)

  vetoes = readout.vetoes + [Stretch { from, to: @veto_until }]
  blinds = readout.blinds + [Stretch { from, to: @blind_until }]
  holdoffs = candidates.map(event => Stretch {
    from: event.time + 1,
    to: event.time + trigger.span_length(),
  }) + [Stretch { from, to: @holdoff_until }]

  blocks = vetoes + blinds
  events = outside(blocks, candidates)

  prove every time in from..to {
    covers(holdoffs, time) == @is_held_off(trigger, readout.pulses, time)
  }

  proof count_live(self, trigger, readout, blocks + holdoffs, to)
  proof count_candidates(readout.pulses, trigger, start, candidates, from, to)

  vetoed = covered_length(vetoes, from, to)
  blocked = covered_length(blocks, from, to)
  dead = covered_length(blocks + holdoffs, from, to)
  @length = to
  @live += to - from - dead
  @veto += vetoed
  @blind += blocked - vetoed
  @holdoff += dead - blocked
  @accepted += events.size
  @rejected += candidates.size - events.size
  @veto_until = last_end(vetoes, to)
  @blind_until = last_end(blinds, to)
  @holdoff_until = last_end(holdoffs, to + 1)  // A holdoff begins just after its candidate.
  events
}

// Returns the events that begin outside all of the stretches.
fn outside(blocks: [Stretch], events: [Event]) -> List<Event> {
  require every i in 1..events.size { events[i - 1].time < events[i].time }
  claim every i in 1..result.size { result[i - 1].time < result[i].time }
  claim result.size <= events.size
  claim every event in result { events.has(event) and not covers(blocks, event.time) }
  claim every event in events { covers(blocks, event.time) or result.has(event) }

  is_blocked = which_covered(blocks, events.map(event => Int(event.time)))
  var kept = List<Event>()
  for at, event in events {
    if not is_blocked[at] { kept.push(event) }
  }

  kept
}

// Returns the latest end of a stretch that begins before `time`, or 0.
fn last_end(all: [Stretch], time: Int) -> Int {
  claim every stretch in all { stretch.from >= time or stretch.to <= result }
  claim result == 0 or any stretch in all { stretch.from < time and stretch.to == result }

  all.filter(stretch => stretch.from < time).map(stretch => stretch.to).max() else 0
}

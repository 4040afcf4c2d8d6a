// Finds the moments when enough different channels fired together.
part proofs/coincidence

import ./trigger { Time, Trigger }

// `board` is a position in the run's list of boards.
pub data Channel { board: u8, number: u8 }
pub data Pulse { time: Time, channel: Channel, charge: u32 }

// An event's time is the start of its window. It has all the pulses in its span, which runs from
// the lead before that window to the tail after it.
pub data Event { time: Time, pulses: List<Pulse> }

pub spec fn is_in_order(pulses: [Pulse]) -> Bool {
  every later in 0..pulses.size {
    every earlier in 0..later { pulses[earlier].time <= pulses[later].time }
  }
}

// The number of different channels, which counts each one at its first pulse.
pub spec fn channel_count(pulses: [Pulse]) -> Int {
  claim result >= 0
  claim if result >= 2 {
    any pulse in pulses { pulse.channel != pulses[0].channel }
  }

  last = pulses.last() else return 0
  earlier = pulses[..pulses.size - 1]
  channel_count(earlier) + Int(not earlier.any(pulse => pulse.channel == last.channel))
}

// Enough different channels fired within the event's window, and it has no pulse outside its span.
pub spec fn is_coincidence(event: Event, trigger: Trigger) -> Bool {
  channel_count(in_window(event.pulses, trigger, event.time)) >= trigger.threshold
    and every pulse in event.pulses {
      event.time - trigger.lead <= pulse.time < event.time + trigger.window + trigger.tail
    }
}

// The pulses in the window that opens at `time`.
pub spec fn in_window(pulses: [Pulse], trigger: Trigger, time: Int) -> [Pulse] {
  pulses.filter(pulse => time <= pulse.time < time + trigger.window)
}

// The pulses in the span around that window.
pub spec fn in_span(pulses: [Pulse], trigger: Trigger, time: Int) -> [Pulse] {
  pulses.filter(pulse => time - trigger.lead <= pulse.time < time + trigger.window + trigger.tail)
}

// The search goes on from here after a candidate at `time`, so that their spans don't overlap.
pub spec fn holdoff_end(trigger: Trigger, time: Int) -> Int {
  time + trigger.lead + trigger.window + trigger.tail
}

// A pulse opens a window at `time`, and enough different channels fire in it.
pub spec fn fires_at(pulses: [Pulse], trigger: Trigger, time: Int) -> Bool {
  opaque

  (any pulse in pulses { pulse.time == time })
    and channel_count(in_window(pulses, trigger, time)) >= trigger.threshold
}

// Goes through `start..time` a nanosecond at a time, and returns the end of the last candidate's
// holdoff, or else `start`.
pub spec fn search_resumes(pulses: [Pulse], trigger: Trigger, start: Int, time: Int) -> Int {
  decreases time - start
  claim result >= start

  if time <= start { return start }
  earlier = search_resumes(pulses, trigger, start, time - 1)
  opens_window = earlier <= time - 1 and fires_at(pulses, trigger, time - 1)
  if opens_window { holdoff_end(trigger, time - 1) } else { earlier }
}

pub spec fn is_candidate(pulses: [Pulse], trigger: Trigger, start: Int, time: Int) -> Bool {
  fires_at(pulses, trigger, time) and search_resumes(pulses, trigger, start, time) <= time
}

pub spec fn begins_at(events: [Event], time: Int) -> Bool {
  any event in events { event.time == time }
}

// No two of their spans overlap.
pub spec fn are_apart(events: [Event], trigger: Trigger) -> Bool {
  every a in events {
    every b in events { a.time >= b.time or holdoff_end(trigger, a.time) <= b.time }
  }
}

spec fn is_taken(events: [Event], trigger: Trigger, time: Int) -> Bool {
  any event in events { event.time <= time < holdoff_end(trigger, event.time) }
}

// Returns the candidate events that begin in `from..to`, for pulses that are in any order.
pub fn candidates_in(pulses: [Pulse], trigger: Trigger, from: Int, to: Int) -> List<Event> {
  claim every event in result {
    is_coincidence(event, trigger)
      and from <= event.time < to
      and is_permutation(event.pulses, in_span(pulses, trigger, event.time))
  }

  claim every i in 1..result.size { result[i - 1].time < result[i].time }
  claim are_apart(result, trigger)

  // They're the ones that a search of every nanosecond finds.
  claim every time: Int {
    if time < to {
      begins_at(result, time) == is_candidate(pulses, trigger, from, time)
    }
  }

  claim every time: Int {
    if time <= to {
      is_last_end(search_resumes(pulses, trigger, from, time), result, trigger, from, time)
    }
  }

  var sorted = copy pulses

  // Ties are broken too, so that an event doesn't depend on which board reported first.
  sorted.sort_by(pulse => (pulse.time, pulse.channel.board, pulse.channel.number, pulse.charge))
  candidates = find_candidates(sorted, trigger, from, to)
  proof order_is_ignored(sorted, pulses, trigger)
  proof search_agrees(pulses, trigger, candidates, from, to)
  proof spans_are_apart(candidates, trigger, candidates.size)
  candidates
}

// `end` is the latest end of the holdoff of an event before `time`, or else `start`.
pub spec fn is_last_end(
  end: Int,
  events: [Event],
  trigger: Trigger,
  start: Int,
  time: Int,
) -> Bool {
  (every event in events {
    event.time >= time or holdoff_end(trigger, event.time) <= end
  })
    and (end == start or any event in events {
      event.time < time and holdoff_end(trigger, event.time) == end
    })
}

// Returns the candidate events that begin in `from..to`. Each pulse in turn opens a window. If that
// has enough channels it's a candidate, and the search goes on a span later. `pulses` has to have
// all of the span of each window that could open.
fn find_candidates(pulses: [Pulse], trigger: Trigger, from: Int, to: Int) -> List<Event> {
  proved require is_in_order(pulses)
  claim every event in result { is_coincidence(event, trigger) and from <= event.time < to }

  // No two spans overlap, so no pulse is in two events.
  claim every i in 1..result.size { holdoff_end(trigger, result[i - 1].time) <= result[i].time }

  // An event has every pulse in its span, each as often as it was reported.
  claim every event in result {
    fires_at(pulses, trigger, event.time) and event.pulses == in_span(pulses, trigger, event.time)
  }

  // No coincidence is missed: it begins an event, or is in an earlier one's holdoff.
  claim every time in from..to {
    if fires_at(pulses, trigger, time) { is_taken(result, trigger, time) }
  }

  var candidates = List<Event>(), range = PulseRange {}, free_from = from
  for first, pulse in pulses {
    invariant range.first == first and range.slides_over(pulses)

    invariant every event in candidates {
      is_coincidence(event, trigger)
        and from <= event.time < to
        and holdoff_end(trigger, event.time) <= free_from
        and fires_at(pulses, trigger, event.time)
        and event.pulses == in_span(pulses, trigger, event.time)
    }

    invariant free_from == from or any event in candidates {
      first > 0
        and event.time <= pulses[first - 1].time
        and free_from == holdoff_end(trigger, event.time)
    }

    invariant every i in first..range.end {
      first > 0 and pulses[i].time < pulses[first - 1].time + trigger.window
    }

    invariant every done in pulses[..first] {
      if done.time >= from and fires_at(pulses, trigger, done.time) {
        is_taken(candidates, trigger, done.time)
      }
    }

    if pulse.time >= to { break }
    closes = pulse.time + trigger.window
    while range.end < pulses.size and pulses[range.end].time < closes { range.take_next(pulses) }

    proof window_opened_by(pulses, trigger, first, range.end)
    if pulse.time >= free_from and range.latest.size >= trigger.threshold {
      proof span_has_its_window(pulses, trigger, pulse.time)
      candidates.push(Event { time: pulse.time, pulses: copy span_around(pulses, trigger, first) })
      free_from = pulse.time + trigger.span_length()
    }

    range.drop_first(pulses)
  }

  candidates
}

// Returns the pulses in the span of the window that the one at `opener` opens.
fn span_around(pulses: [Pulse], trigger: Trigger, opener: Size) -> [Pulse] {
  proved require is_in_order(pulses) and opener < pulses.size
  claim result == in_span(pulses, trigger, pulses[opener].time)

  time = pulses[opener].time
  var first = opener, end = opener
  while first > 0 and pulses[first - 1].time >= time - trigger.lead { first -= 1 }
  while end < pulses.size and pulses[end].time < time + trigger.reach() { end += 1 }

  pulses[first..end]
}

// The pulses at the positions `first..end`, which are those of one window. Sliding it takes
// constant time for each pulse, however noisy one channel is.
type PulseRange {
  first: Size = 0,
  end: Size = 0,
  latest: Map<Channel, Size> = Map(),  // the position of each channel's last pulse in the range
}

spec fn PulseRange.slides_over(self, pulses: [Pulse]) -> Bool {
  @first <= @end <= pulses.size
    and @latest.size == channel_count(pulses[@first..@end])
    and (every channel, at in @latest { @first <= at < @end and pulses[at].channel == channel })
    and every i in @first..@end { @latest.get(pulses[i].channel) is some(at) and i <= at }
}

fn PulseRange.take_next(edit self, pulses: [Pulse]) {
  proved require @slides_over(pulses) and @end < pulses.size
  claim @slides_over(pulses) and @first == old @first and @end == old @end + 1

  @latest[pulses[@end].channel] = @end
  @end += 1
}

fn PulseRange.drop_first(edit self, pulses: [Pulse]) {
  proved require @slides_over(pulses) and @first < @end
  claim @slides_over(pulses) and @first == old @first + 1 and @end == old @end

  proof count_without_first(pulses[@first..@end])
  channel = pulses[@first].channel
  if @latest.get(channel) == some(@first) { @latest.swap_remove(channel) }
  @first += 1
}

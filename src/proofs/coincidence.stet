// Lemmas about windows and the channels in them.
part of coincidence

proof fn count_without_first(pulses: [Pulse]) {
  require pulses.size > 0
  claim channel_count(pulses)
    == channel_count(pulses[1..])
      + Int(not pulses[1..].any(pulse => pulse.channel == pulses[0].channel))

  if pulses.size > 1 { count_without_first(pulses[..pulses.size - 1]) }
}

// The first pulse at a time sees the whole window. One that ties with it sees no more channels.
proof fn window_opened_by(pulses: [Pulse], trigger: Trigger, first: Int, end: Int) {
  require is_in_order(pulses) and 0 <= first < end <= pulses.size

  spec time = pulses[first].time

  require pulses[end - 1].time < time + trigger.window
  require end == pulses.size or pulses[end].time >= time + trigger.window

  claim if channel_count(pulses[first..end]) >= trigger.threshold {
    fires_at(pulses, trigger, time)
  }

  claim if first == 0 or pulses[first - 1].time < time {
    pulses[first..end] == in_window(pulses, trigger, time)
      and fires_at(pulses, trigger, time)
        == (channel_count(pulses[first..end]) >= trigger.threshold)
  }

  count_of_fewer(pulses[first..end], in_window(pulses, trigger, time))
}

proof fn span_has_its_window(pulses: [Pulse], trigger: Trigger, time: Int) {
  claim in_window(in_span(pulses, trigger, time), trigger, time) == in_window(pulses, trigger, time)
}

// Leaving pulses out never adds a channel.
proof fn count_of_fewer(fewer: [Pulse], more: [Pulse]) {
  require every pulse in fewer { more.has(pulse) }
  decreases more.size + fewer.size
  claim channel_count(fewer) <= channel_count(more)

  if fewer.size > 0 {
    channel = fewer[fewer.size - 1].channel

    // Both lists have this channel, so taking it out lowers both counts by one.
    count_without_channel(fewer, channel)
    count_without_channel(more, channel)
    count_of_fewer(without(fewer, channel), without(more, channel))
  }
}

spec fn without(pulses: [Pulse], channel: Channel) -> [Pulse] {
  pulses.filter(pulse => pulse.channel != channel)
}

proof fn count_without_channel(pulses: [Pulse], channel: Channel) {
  claim channel_count(pulses)
    == channel_count(without(pulses, channel)) + Int(pulses.any(pulse => pulse.channel == channel))

  if pulses.size > 0 {
    (earlier, last) = (pulses[..pulses.size - 1], pulses[pulses.size - 1])
    count_without_channel(earlier, channel)
    if last.channel != channel {
      prove earlier.any(pulse => pulse.channel == last.channel)
        == without(earlier, channel).any(pulse => pulse.channel == last.channel)
    }
  }
}

proof fn order_is_ignored(a: [Pulse], b: [Pulse], trigger: Trigger) {
  require is_permutation(a, b)
  claim every time: Int {
    is_permutation(in_span(a, trigger, time), in_span(b, trigger, time))
      and fires_at(a, trigger, time) == fires_at(b, trigger, time)
  } by {
    count_of_fewer(in_window(a, trigger, time), in_window(b, trigger, time))
    count_of_fewer(in_window(b, trigger, time), in_window(a, trigger, time))
  }
}

// Only one list of events meets the claims of `find_candidates`, and a search of every nanosecond
// finds it.
proof fn search_agrees(pulses: [Pulse], trigger: Trigger, events: [Event], from: Int, to: Int) {
  require every event in events { from <= event.time and fires_at(pulses, trigger, event.time) }
  require every i in 1..events.size { holdoff_end(trigger, events[i - 1].time) <= events[i].time }
  require every time in from..to {
    if fires_at(pulses, trigger, time) { is_taken(events, trigger, time) }
  }

  decreases to - from
  claim every time: Int {
    if time <= to {
      is_last_end(search_resumes(pulses, trigger, from, time), events, trigger, from, time)
    }
  }

  claim every time: Int {
    if time < to {
      begins_at(events, time) == is_candidate(pulses, trigger, from, time)
    }
  }

  if from < to {
    search_agrees(pulses, trigger, events, from, to - 1)
    spans_are_apart(events, trigger, events.size)
  }
}

proof fn spans_are_apart(events: [Event], trigger: Trigger, size: Int) {
  require 0 <= size <= events.size
  require every i in 1..events.size { holdoff_end(trigger, events[i - 1].time) <= events[i].time }
  claim every j in 0..size {
    every i in 0..j { holdoff_end(trigger, events[i].time) <= events[j].time }
  }

  if size > 0 { spans_are_apart(events, trigger, size - 1) }
}

// A search up to `to` only depends on the pulses that are less than a window and a tail past it.
pub proof fn later_pulses_are_ignored(
  a: [Pulse],
  b: [Pulse],
  trigger: Trigger,
  start: Int,
  to: Int,
) {
  require every pulse: Pulse {
    if pulse.time < to + trigger.window + trigger.tail { a.count_of(pulse) == b.count_of(pulse) }
  }

  claim every time: Int {
    if time <= to {
      is_permutation(in_span(a, trigger, time), in_span(b, trigger, time))
        and fires_at(a, trigger, time) == fires_at(b, trigger, time)
    }
  } by {
    prove is_permutation(in_window(a, trigger, time), in_window(b, trigger, time))
    count_of_fewer(in_window(a, trigger, time), in_window(b, trigger, time))
    count_of_fewer(in_window(b, trigger, time), in_window(a, trigger, time))
  }

  claim every time: Int {
    if time <= to {
      search_resumes(a, trigger, start, time) == search_resumes(b, trigger, start, time)
    }
  }
}

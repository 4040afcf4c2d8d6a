// Lemmas about windows and the channels in them.
part of coincidence

proof fn count_without_first(pulses: [Pulse]) {
  require pulses.size > 0
  claim channel_count(pulses)
    == channel_count(pulses[1..])
      + Int(not pulses[1..].any(pulse => pulse.channel == pulses[0].channel))

  if pulses.size > 1 { count_without_first(pulses[..pulses.size - 1]) }
}

// The first pulse at a time sees the whole window. One that ties with it sees no more channels.
proof fn window_opened_by(pulses: [Pulse], trigger: Trigger, first: Int, end: Int) {
  require is_in_order(pulses) and 0 <= first < end <= pulses.size

  spec time = pulses[first].time

  require pulses[end - 1].time < time + trigger.window
  require end == pulses.size or pulses[end].time >= time + trigger.window

  claim if channel_count(pulses[first..end]) >= trigger.threshold {
    fires_at(pulses, trigger, time)
  }

  claim if first == 0 or pulses[first - 1].time < time {
    pulses[first..end] == in_window(pulses, trigger, time)
      and fires_at(pulses, trigger, time)
        == (channel_count(pulses[first..end]) >= trigger.threshold)
  }

  prove every pulse in pulses[first..end] { in_window(pulses, trigger, time).has(pulse) }
  count_of_fewer(pulses[first..end], in_window(pulses, trigger, time))
  if first == 0 or pulses[first - 1].time < time {
    (earlier, inside, later) = (pulses[..first], pulses[first..end], pulses[end..])
    prove pulses == earlier + inside + later
    prove in_window(earlier, trigger, time) == [] and in_window(later, trigger, time) == []
    prove in_window(inside, trigger, time) == inside
  }
}

// Leaving pulses out never adds a channel.
proof fn count_of_fewer(fewer: [Pulse], more: [Pulse]) {
  require every pulse in fewer { more.has(pulse) }
  decreases more.size + fewer.size
  claim channel_count(fewer) <= channel_count(more)

  if fewer.size > 0 {
    channel = fewer[fewer.size - 1].channel
    count_without_channel(fewer, channel)
    count_without_channel(more, channel)
    count_of_fewer(without(fewer, channel), without(more, channel))
  }
}

spec fn without(pulses: [Pulse], channel: Channel) -> [Pulse] {
  pulses.filter(pulse => pulse.channel != channel)
}

proof fn count_without_channel(pulses: [Pulse], channel: Channel) {
  claim channel_count(pulses)
    == channel_count(without(pulses, channel)) + Int(pulses.any(pulse => pulse.channel == channel))

  if pulses.size > 0 {
    (earlier, last) = (pulses[..pulses.size - 1], pulses[pulses.size - 1])
    count_without_channel(earlier, channel)
    prove pulses == earlier + [last]
    filter_join(earlier, [last], pulse => pulse.channel != channel)
    if last.channel != channel {
      prove without(pulses, channel) == without(earlier, channel) + [last]
      prove earlier.any(pulse => pulse.channel == last.channel)
        == without(earlier, channel).any(pulse => pulse.channel == last.channel)
    } else {
      prove without(pulses, channel) == without(earlier, channel)
    }
  }
}

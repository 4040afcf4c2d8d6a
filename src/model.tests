// A slow, plain version of a run, written from README.md. It sees all of the data at once, goes
// through it a nanosecond at a time, and calls nothing of the server's.

pub data Hit { time: Int, channel: Int, charge: Int }

// All that a board will ever report. It leaves at `end`.
pub data Tape {
  is_shield: Bool,
  channels: Int,
  hits: List<Hit>,
  busy: List<(Int, Int)>,
  end: Int,
  masks: Map<Int, Int> = Map(),  // by channel, whenever they were confirmed
}

pub data World {
  window: Int,
  threshold: Int,
  before: Int,
  after: Int,
  tapes: List<Tape>,
  lead: Int = 0,
  tail: Int = 0,
}

// The operator drops a board that has reported up to `end`, so the rest of its tape never arrives.
pub fn Tape.cut(edit self, end: Int) {
  @hits.retain(hit => hit.time < end)
  @busy = @busy.filter(((from, _)) => from < end).map(((from, to)) => (from, min(to, end)))
  @end = end
}

// The operator stops the run while these boards are active, each given by its position and the time
// that it has reported. A detector board among them is busy from then to the end of the run.
pub fn World.stop(edit self, active: [(Int, Int)]) {
  for (at, reported) in active { @tapes[at].cut(reported) }

  length = @length()
  for (at, reported) in active {
    if not @tapes[at].is_shield and reported < length { @tapes[at].busy.push((reported, length)) }
  }
}

pub fn World.length(self) -> Int {
  @tapes.map(tape => tape.end).max() else panic("a run has boards")
}

// An event is its time and its pulses. A pulse is its time, board, channel and charge.
pub data Outcome {
  events: List<(Int, List<(Int, Int, Int, Int)>)> = [],
  rejected: Int = 0,
  live: Int = 0,
  veto: Int = 0,
  blind: Int = 0,
  holdoff: Int = 0,
}

// Returns what the first `length` nanoseconds come to.
pub fn World.outcome(self, length: Int) -> Outcome {
  var outcome = Outcome {}, free_from = 0
  for time in 0..length {
    (is_vetoed, is_blind, is_free) = (@is_vetoed(time), @is_blind(time), time >= free_from)
    if is_vetoed {
      outcome.veto += 1
    } else if is_blind {
      outcome.blind += 1
    } else if not is_free {
      outcome.holdoff += 1
    } else {
      outcome.live += 1
    }

    pulses = @pulses_in(time, time + @window)
    channels = Set.of(pulses.map(pulse => (pulse.1, pulse.2)))
    if is_free and channels.size >= @threshold and pulses[0].0 == time {
      free_from = time + @lead + @window + @tail
      if is_vetoed or is_blind {
        outcome.rejected += 1
      } else {
        outcome.events.push((time, @pulses_in(time - @lead, time + @window + @tail)))
      }
    }
  }

  outcome
}

fn World.pulses_in(self, from: Int, to: Int) -> List<(Int, Int, Int, Int)> {
  var pulses = List<(Int, Int, Int, Int)>()
  for board, tape in @tapes {
    for hit in tape.hits {
      if not tape.is_shield and from <= hit.time < to and tape.counts(hit) {
        pulses.push((hit.time, board, hit.channel, hit.charge))
      }
    }
  }

  pulses.sorted()
}

fn World.is_vetoed(self, time: Int) -> Bool {
  for moment in time - @lead..time + @window + @tail {
    for tape in @tapes {
      if tape.is_shield and tape.hits.any(hit => {
        hit.time - @before <= moment <= hit.time + @after and tape.counts(hit)
      }) {
        return true
      }
    }
  }

  false
}

fn World.is_blind(self, time: Int) -> Bool {
  detectors = @tapes.filter(tape => not tape.is_shield)
  for moment in time - @lead..time + @window + @tail {
    if moment < 0 { return true }
    channels =
      detectors.sum(tape => if moment < tape.end { tape.unmasked_channels(moment) } else { 0 })
    if channels < @threshold or detectors.any(tape => tape.is_busy(moment)) { return true }
  }

  shields = @tapes.filter(tape => tape.is_shield)
  if shields.is_empty() { return false }
  for moment in time - @lead - @after..time + @window + @tail + @before {
    if shields.any(tape => tape.is_busy(moment) or not 0 <= moment < tape.end) { return true }
    if shields.all(tape => tape.unmasked_channels(moment) == 0) { return true }
  }

  false
}

pub fn Tape.counts(self, hit: Hit) -> Bool { not @is_masked(hit.channel, hit.time) }

fn Tape.is_masked(self, channel: Int, moment: Int) -> Bool {
  @masks.get(channel) is some(from) and moment >= from
}

fn Tape.unmasked_channels(self, moment: Int) -> Int {
  @channels - @masks.count((_, from) => moment >= from)
}

fn Tape.is_busy(self, moment: Int) -> Bool { @busy.any(((from, to)) => from <= moment < to) }

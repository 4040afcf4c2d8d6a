const threefold = Trigger { window: 10, threshold: 3, before: 0, after: 0 }

fn pulse(time: Time, number: u8, board: u8 = 0) -> Pulse {
  Pulse { time, channel: Channel { board, number }, charge: 1 }
}

// Returns each candidate's time and its number of pulses.
fn found(
  pulses: [Pulse],
  from: Int = 0,
  to: Int = 1_000,
  trigger: Trigger = threefold,
) -> List<(Int, Int)> {
  find_candidates(pulses.sorted_by(pulse => pulse.time), trigger, from, to)
    .map(event => (Int(event.time), Int(event.pulses.size)))
}

test "a window includes its start and not its end" {
  expect found([pulse(5, 0), pulse(5, 1), pulse(14, 2)]) == [(5, 3)]
  expect found([pulse(5, 0), pulse(5, 1), pulse(15, 2)]) == []
}

test "repeated pulses count as one channel, but are all kept in an event" {
  expect found([pulse(1, 0), pulse(1, 0), pulse(2, 0), pulse(3, 1)]) == []
  expect found([pulse(1, 0), pulse(1, 0), pulse(2, 2), pulse(3, 1)]) == [(1, 4)]
}

test "the same number on another board is another channel" {
  expect found([pulse(1, 0), pulse(2, 0, board: 1), pulse(3, 0, board: 2)]) == [(1, 3)]
}

test "a stray pulse doesn't hide a coincidence that begins in its window" {
  expect found([pulse(0, 0), pulse(8, 0), pulse(12, 1), pulse(17, 2)]) == [(8, 3)]
}

test "a long burst is cut into windows that share no pulse" {
  burst = List.filled_by(25, i => pulse(i, u8(i % 3)))
  expect found(burst) == [(0, 10), (10, 10), (20, 5)]
  expect found(burst, from: 3, to: 23) == [(3, 10), (13, 10)]
}

const widened = Trigger { ..threefold, lead: 30, tail: 100 }

fn triple(time: Time) -> List<Pulse> { List.filled_by(3, i => pulse(time, u8(i))) }

test "a span includes its start and not its end" {
  edges = [pulse(169, 0), pulse(170, 0), pulse(309, 0), pulse(310, 0)]
  [event] = candidates_in(edges + triple(200), widened, 0, 1_000) else panic("one was expected")
  expect event.time == 200
  expect event.pulses.map(pulse => pulse.time) == [170, 200, 200, 200, 309]
}

test "pulses in the lead or the tail never make a candidate" {
  expect found([pulse(190, 2), pulse(200, 0), pulse(209, 1), pulse(219, 2)], trigger: widened) == []
}

test "the search goes on a whole span after a candidate" {
  expect found(triple(200) + triple(339), trigger: widened) == [(200, 3)]
  expect found(triple(200) + triple(340), trigger: widened) == [(200, 3), (340, 3)]
}

test "a long burst is cut into spans that share no pulse" {
  burst = List.filled_by(400, i => pulse(i, u8(i % 3)))
  expect found(burst, from: 30, trigger: widened) == [(30, 140), (170, 140), (310, 120)]
}

import ./coincidence { Channel }

const twofold = Trigger { window: 10, threshold: 2, before: 0, after: 0 }

// Two channels fire at each of the times.
fn readout(times: [Time], vetoes: [(Int, Int)] = [], blinds: [(Int, Int)] = []) -> Readout {
  Readout {
    pulses: times.flat_map(time => [pulse(time, 0), pulse(time, 1)]),
    vetoes: vetoes.map(((from, to)) => Stretch { from, to }),
    blinds: blinds.map(((from, to)) => Stretch { from, to }),
  }
}

fn pulse(time: Time, number: u8) -> Pulse {
  Pulse { time, channel: Channel { board: 0, number }, charge: 1 }
}

fn Ledger.times(self) -> (Int, Int, Int, Int) { (@live, @veto, @blind, @holdoff) }

test "each dead nanosecond counts under one cause" {
  var ledger = Ledger()
  seen = readout([45, 80], vetoes: [(10, 30), (20, 40)], blinds: [(35, 50)])
  expect ledger.settle(twofold, seen, 100).map(event => event.time) == [80]
  expect ledger.times() == (46, 30, 10, 14)
  expect (ledger.accepted, ledger.rejected, ledger.dead()) == (1, 1, 54)
}

test "a veto or a blind stretch goes on into the next batch" {
  var ledger = Ledger()
  expect ledger.settle(twofold, readout([], vetoes: [(90, 120)], blinds: [(99, 150)]), 100) == []
  expect ledger.settle(twofold, readout([110, 140, 150]), 200).map(event => event.time) == [150]
  expect ledger.times() == (131, 30, 30, 9)
}

test "a candidate at the end of a batch keeps its whole window" {
  var ledger = Ledger()
  expect ledger.settle(twofold, readout([99, 105]), 100).map(event => event.pulses.size) == [4]
  expect ledger.settle(twofold, readout([105]), 200) == []
  expect ledger.times() == (191, 0, 0, 9)
}

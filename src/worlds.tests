// Random runs, for the tests that compare the server with the model.
import random
import ./model { Hit, Tape, World }
import ./reports { Record, Report }

// The most that a run has of each thing. One report of a crowded run can fill several chunks of the
// backlog.
pub table Scale | length: Int | hits: Int | shield_hits: Int | report_length: Int
    | batch_size: Int {
  small   | 200 | 60    | 6  | 150 | 40
  crowded | 600 | 1_200 | 18 | 600 | 600
}

fn random_tape(edit rng: random.Rng, scale: Scale, is_shield: Bool) -> Tape {
  channels = 1 + rng.below(3)
  end = scale.length - rng.below(if rng.below(4) == 0 { scale.length } else { 10 })
  var hits = List<Hit>(), busy = List<(Int, Int)>()
  for _ in 0..rng.below(if is_shield { scale.shield_hits } else { scale.hits }) {
    hits.push(Hit { time: rng.below(end), channel: rng.below(channels), charge: rng.below(3) })
  }

  for _ in 0..rng.below(3) {
    from = rng.below(end)
    busy.push((from, min(from + 1 + rng.below(15), end)))
  }

  Tape { is_shield, channels, hits, busy, end }
}

pub fn random_world(edit rng: random.Rng, scale: Scale) -> World {
  var tapes = List<Tape>()
  for _ in 0..2 + rng.below(2) { tapes.push(random_tape(edit rng, scale, is_shield: false)) }
  channels = tapes.sum(tape => tape.channels)
  for _ in 0..rng.below(3) { tapes.push(random_tape(edit rng, scale, is_shield: true)) }

  rng.shuffle(edit tapes)
  World {
    window: 1 + rng.below(10),
    threshold: min(2 + rng.below(3), channels),
    before: rng.below(12),
    after: rng.below(12),
    tapes,
  }
}

// Gives a run a lead, a tail or both. One in four has the shortest window.
pub fn widen(edit world: World, edit rng: random.Rng) {
  kind = rng.below(4)
  if kind != 0 { world.lead = 1 + rng.below(15) }
  if kind != 1 { world.tail = 1 + rng.below(15) }
  if rng.below(4) == 0 { world.window = 1 }
}

pub fn report_of(tape: Tape, from: Int, to: Int) -> Report {
  var records = List<Record>()
  for hit in tape.hits {
    if from <= hit.time < to {
      records.push(:pulse(hit.time, u8(hit.channel), u32(hit.charge)))
    }
  }

  for (start, end) in tape.busy {
    if max(start, from) < min(end, to) { records.push(:busy(max(start, from), min(end, to))) }
  }

  Report { from, to, records }
}

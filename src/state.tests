// Compares the stored state with the model, as random boards report at random paces.
import random
import ./coincidence { Channel, Pulse }
import ./model { Hit, Outcome, Tape, World }
import ./stretches { Stretch }
import ./trigger { Trigger, Window }
import ./worlds { random_world, report_of, Scale, widen }

fn state_for(world: World) -> State {
  World { window, threshold, before, after, lead, tail, tapes } = world
  run_boards = List.filled_by(tapes.size, at => Board {
    name: "{at}",
    role: if tapes[at].is_shield { :shield } else { :detector },
    channels: tapes[at].channels,
  })

  var state = State {}
  expect state.start(Run(Trigger { window, threshold, before, after, lead, tail }, run_boards)) == 1
  state
}

fn State.outcome(self) -> Outcome {
  ledger = @run(1).ledger
  page = @events_after(1, 0)
  expect page.map(((id, _)) => id) == List.filled_by(ledger.accepted, i => i + 1)
  Outcome {
    events: page.map(
      ((_, event)) => (
        Int(event.time),
        event.pulses.map(pulse => {
          (Int(pulse.time), Int(pulse.channel.board), Int(pulse.channel.number), Int(pulse.charge))
        }),
      )
    ),
    rejected: ledger.rejected,
    live: ledger.live,
    veto: ledger.veto,
    blind: ledger.blind,
    holdoff: ledger.holdoff,
  }
}

// A random board reports a little more, or leaves if it has nothing more.
fn step(edit state: State, world: World, scale: Scale, edit rng: random.Rng) {
  at = rng.below(world.tapes.size)
  (tape, board) = (world.tapes[at], state.run(1).boards[at])
  if not board.is_active { return }
  if board.reported == tape.end {
    return state.retire_boards(1, run => run.leave(board.name, tape.end))
  }

  length = rng.below(if rng.below(5) == 0 { scale.report_length } else { 15 })
  to = min(board.reported + length, tape.end)
  state.report(1, board.name, report_of(tape, board.reported, to))
}

// The operator drops a random board, which may have left already, or else stops the run.
fn drop_or_stop(edit state: State, edit world: World, edit rng: random.Rng) {
  (is_stop, chosen) = (rng.below(4) == 0, rng.below(world.tapes.size))
  var active = List<(Int, Int)>()
  for at, board in state.run(1).boards {
    if board.is_active { active.push((at, board.reported)) }
  }

  state.retire_boards(1, run => if is_stop { run.stop() } else { run.drop_board("{chosen}") })
  for at, board in state.run(1).boards {
    if not is_stop and at != chosen { continue }
    late = report_of(world.tapes[at], board.reported, world.tapes[at].end)
    expect state.report(1, board.name, late) fails :left
  }

  if is_stop { return world.stop(active) }
  for (at, reported) in active {
    if at == chosen { world.tapes[at].cut(reported) }
  }
}

// The operator tries to mask a random channel, often from about the earliest time that could work.
// Returns true if that masks a pulse which was already reported.
fn mask_one(edit state: State, edit world: World, edit rng: random.Rng, until: Int = 200) -> Bool {
  (at, was) = (rng.below(world.tapes.size), state.run(1))
  (tape, reported, length) = (world.tapes[at], was.boards[at].reported, was.ledger.length)
  margin = if tape.is_shield { world.before } else { 0 }
  free_from = length + world.window + world.tail + margin - 1
  channel = rng.below(tape.channels)
  from = if rng.below(2) == 0 { max(free_from - 2 + rng.below(5), 0) } else { rng.below(until) }
  is_late = was.phase() is :ended or (length > 0 and from < min(reported, free_from))

  if tape.masks.get(channel) is some(earlier) and earlier != from {
    expect state.mask(1, "{at}", channel, from) fails :masked
  } else if is_late and not tape.masks.has(channel) {
    expect state.mask(1, "{at}", channel, from) fails :late
  } else {
    state.mask(1, "{at}", channel, from)
    is_new = not tape.masks.has(channel)
    world.tapes[at].masks[channel] = from
    return is_new and tape.hits.any(hit => hit.channel == channel and from <= hit.time < reported)
  }

  expect state.run(1) == was
  false
}

// What a run came to, and which of the rarer things happened in it.
data Played { outcome: Outcome, cut_tapes: Int, split_reports: Int, masks_of_backlog: Int }

// Plays a whole run. The operator may interrupt it by DROP and STOP, and may mask its channels.
fn play(
  seed: u64,
  scale: Scale = :small,
  has_drops_and_stops: Bool = false,
  is_widened: Bool = false,
  has_masks: Bool = false,
) -> Played {
  var rng = random.new(seed)
  var planned = random_world(edit rng, scale)
  if is_widened { widen(edit planned, edit rng) }
  var world = copy planned, state = state_for(world), seen = List<(Int, Outcome)>()
  var split_reports = 0, masks_of_backlog = 0
  while state.run(1).phase() is not :ended {
    chunks = state.backlog.chunk_count()
    step(edit state, world, scale, edit rng)
    if state.backlog.chunk_count() > chunks + 1 { split_reports += 1 }
    if has_drops_and_stops and rng.below(25) == 0 { drop_or_stop(edit state, edit world, edit rng) }
    if has_masks and rng.below(15) == 0 and mask_one(edit state, edit world, edit rng) {
      masks_of_backlog += 1
    }

    if rng.below(3) > 0 {
      state.settle_batch(batch_size: 1 + rng.below(scale.batch_size))
    }

    // What's settled already agrees with the model, which knows what's still to come.
    if rng.below(20) == 0 {
      expect state.outcome() == world.outcome(state.run(1).ledger.length)
      seen.push((state.run(1).ledger.length, state.outcome()))
    }
  }

  // It was final, whichever boards were dropped or channels masked later.
  if has_drops_and_stops or has_masks {
    for (settled, outcome) in seen { expect outcome == world.outcome(settled) }
  }

  length = world.length()
  expect state.run(1).ledger.length == length
  expect state.outcome() == world.outcome(length)
  expect state.backlog.take_entries(Int.min_value(), Int.max_value()) == []
  Played {
    outcome: state.outcome(),
    cut_tapes: List
      .filled_by(world.tapes.size, at => Int(world.tapes[at].end < planned.tapes[at].end))
      .sum(),
    split_reports,
    masks_of_backlog,
  }
}

test "a run agrees with the model, whichever boards lag" (seed: u64) { _ = play(seed) }

test "a run agrees with the model, whenever the operator drops a board or stops it" (seed: u64) {
  _ = play(seed, has_drops_and_stops: true)
}

test "a run that fills many chunks of the backlog agrees with the model" (seed: u64) {
  set_time_limit(120s)
  _ = play(seed, :crowded, has_drops_and_stops: seed % 2 == 0)
}

test "a run with a lead or a tail agrees with the model" (seed: u64, has_drops_and_stops: Bool) {
  _ = play(seed, :small, has_drops_and_stops, is_widened: true)
}

test "a run whose leads and tails fill many chunks agrees with the model" (seed: u64) {
  set_time_limit(120s)
  _ = play(seed, :crowded, has_drops_and_stops: seed % 2 == 0, is_widened: true)
}

test "a run agrees with the model, whenever the operator masks its channels" (
  seed: u64,
  has_drops_and_stops: Bool,
  is_widened: Bool,
) {
  _ = play(seed, :small, has_drops_and_stops, is_widened, has_masks: true)
}

test "a run with masks that fills many chunks agrees with the model" (seed: u64) {
  set_time_limit(120s)
  _ = play(
    seed,
    :crowded,
    has_drops_and_stops: seed % 2 == 0,
    is_widened: seed % 4 < 2,
    has_masks: true,
  )
}

// The last board stays silent while the others report and are masked, so nothing can be settled.
test "masks that come while nothing is settled count as if they had come straight after START" (
  seed: u64,
  is_widened: Bool,
) {
  var rng = random.new(seed)
  var world = random_world(edit rng, :small)
  if is_widened { widen(edit world, edit rng) }
  hits = List.filled_by(rng.below(if rng.below(4) == 0 { 2_000 } else { 12 }), _ => {
    Hit { time: rng.below(40), channel: rng.below(3), charge: 1 }
  })

  world.tapes.push(Tape { is_shield: true, channels: 3, hits, busy: [], end: 200 })
  world.tapes.push(Tape { is_shield: false, channels: 3, hits: [], busy: [], end: 200 })
  var state = state_for(world)
  for _ in 0..30 {
    at = rng.below(world.tapes.size - 1)
    from = state.run(1).boards[at].reported
    to = min(from + rng.below(30), world.tapes[at].end)
    state.report(1, "{at}", report_of(world.tapes[at], from, to))
    state.settle_batch()
    state.sweep()
    if rng.below(3) == 0 { _ = mask_one(edit state, edit world, edit rng, until: 20) }
  }

  expect state.run(1).ledger.length == 0
  while state.run(1).phase() is not :ended {
    step(edit state, world, :small, edit rng)
    state.settle_batch(batch_size: 1 + rng.below(40))
  }

  expect state.outcome() == world.outcome(world.length())
}

test "the runs with masks have events, and masks that reach into the backlog" {
  set_time_limit(120s)
  runs = List.filled_by(300, seed => play(u64(seed), has_masks: true))
  expect runs.count(run => run.masks_of_backlog > 0 and run.outcome.events.size > 0) > 75
}

test "the runs with a lead have events with pulses in it" {
  set_time_limit(120s)
  outcomes = List.filled_by(300, seed => play(u64(seed), is_widened: true).outcome)
  expect outcomes.count(outcome => outcome.events.any(((time, pulses)) => pulses[0].0 < time)) > 75
}

test "the crowded runs have reports that take several chunks" {
  set_time_limit(120s)
  runs = List.filled_by(20, seed => play(u64(seed), :crowded))
  expect runs.count(run => run.split_reports > 1 and run.outcome.events.size > 10) > 8
}

test "the random runs have every kind of outcome" {
  outcomes = List.filled_by(500, seed => play(u64(seed)).outcome)
  expect outcomes.count(outcome => outcome.events.size > 1 and outcome.rejected > 0) > 100
  expect outcomes.count(outcome => outcome.veto > 0 and outcome.blind > 0 and outcome.holdoff > 0)
    > 100
}

test "the operator cuts boards short in runs that have events" {
  runs = List
    .filled_by(300, seed => play(u64(seed), has_drops_and_stops: true))
    .filter(run => run.outcome.events.size > 0)
  expect runs.count(run => run.cut_tapes == 1) > 30
  expect runs.count(run => run.cut_tapes > 1) > 30
}

test "a run can last until the end of time, an hour at a time" {
  set_time_limit(120s)
  (hour, window, end) = (3_600_000_000_000, 1_000_000_000, 1_000_000_000_000_000_000)
  hits = [
    Hit { time: end - window, channel: 0, charge: 1 },
    Hit { time: end - 1, channel: 1, charge: 2 },
  ]
  tape = Tape { is_shield: false, channels: 2, hits, busy: [], end }
  var state = state_for(World { window, threshold: 2, before: 0, after: 0, tapes: [tape] })
  for from in 0..end by hour {
    state.report(1, "0", report_of(tape, from, min(from + hour, end)))
  }

  state.retire_boards(1, run => run.stop())
  while state.can_settle() { state.settle_batch() }
  expect state.outcome() == Outcome {
    events: [(end - window, [(end - window, 0, 0, 1), (end - 1, 0, 1, 2)])],
    live: end - window + 1,
    blind: window - 1,
  }
}

// ## The store's rules

// Two boards have reported up to these times, and the second may have left.
fn run_at(first: Time, second: Time, has_left: Bool = false, window: Window = 10) -> Run {
  var run = Run(Trigger { window, threshold: 2, before: 0, after: 0 }, [
    Board { name: "0", role: :detector, channels: 2, reported: first },
    Board { name: "1", role: :detector, channels: 2, reported: second },
  ])

  if has_left { run.drop_board("1") }
  run
}

fn Run.settled(take self, to: Time) -> Run {
  _ = @settle([], to)
  self
}

fn Run.stopped(take self) -> Run {
  @stop()
  self
}

fn veto(from: Int, to: Int) -> Entry {
  :shield_veto(Stretch { from, to }, Channel { board: 0, number: 0 })
}

fn state_of(run: Run) -> State {
  var state = State {}
  state.runs.insert(1, run)
  state
}

// Returns the name of the rule that refuses a change, or "".
fn broken_by(before: State, change: fn(edit State) fails Rejection) -> Text {
  var after = copy before, tx = saved_state.fake_tx("", Moment.epoch())
  change(edit after)
  saved_state.run_rules(before, after, edit tx)
  tx.broken_rule?.text() else ""
}

fn broken_by_replacing(was: Run, now: Run) -> Text {
  broken_by(state_of(was), state => state.runs.put(1, now))
}

test "the store refuses to change or remove an event" {
  var before = State {}
  before.events.insert((1, 1), Event { time: 5, pulses: [] })
  var after = copy before, tx = saved_state.fake_tx("", Moment.epoch())
  if each(true, false) {
    after.events.remove((1, 1))
  } else {
    after.events.put((1, 1), Event { time: 6, pulses: [] })
  }

  saved_state.run_rules(before, after, edit tx)
  expect tx.broken_rule?.text() == "an event is never changed or removed"
}

test "the store only takes a run's events with the time and the count that they belong to" {
  pair = [u8(0), 1].map(number => Entry.pulse(Pulse {
    time: 30,
    channel: Channel { board: 0, number },
    charge: 1,
  }))

  was = run_at(100, 100).settled(20)
  var now = copy was
  expect now.settle(pair, 50).size == 1

  (miscounted, misplaced) =
    ("a run has as many events as it has accepted", "an event is saved when its time is settled")
  cases: List<(List<(Int, Int, Time)>, Text)> = [
    ([(1, 1, 30)], ""),
    ([], miscounted),
    ([(1, 1, 30), (1, 2, 40)], miscounted),
    ([(1, 0, 30)], misplaced),
    ([(1, 2, 30)], misplaced),
    ([(1, 1, 19)], misplaced),
    ([(1, 1, 50)], misplaced),
    ([(1, 1, 30), (2, 1, 30)], misplaced),
  ]
  for (rows, rule) in cases {
    broken = broken_by(state_of(was), state => {
      state.runs.put(1, now)
      for (number, id, time) in rows {
        state.events.insert((number, id), Event { time, pulses: [] })
      }
    })

    expect broken == rule
  }

  // No run is edited here.
  expect broken_by(state_of(was), state => state.events.insert((1, 1), Event {
    time: 5,
    pulses: [],
  })) == misplaced
}

test "the store refuses to remove a run, or to change how it's set up" {
  rule = "a run keeps its trigger and its boards"
  expect broken_by(state_of(run_at(0, 0)), state => state.runs.remove(1)) == rule
  expect broken_by_replacing(run_at(0, 0), run_at(0, 0, window: 11)) == rule

  board = run_at(0, 0).boards[1]
  for others in [
    List<Board>(),
    [Board { ..board, name: "2" }],
    [Board { ..board, role: :shield }],
    [Board { ..board, channels: 3 }],
  ] {
    changed = Run(run_at(0, 0).trigger, run_at(0, 0).boards[..1] + others)
    expect broken_by_replacing(run_at(0, 0), changed) == rule
  }
}

test "the store refuses to take back time that's settled or reported" {
  run = run_at(100, 100)
  expect broken_by_replacing(run.settled(50), run.settled(49)) == "settled time never goes back"
  expect broken_by_replacing(run.settled(50), run.settled(51)) == ""
  expect broken_by_replacing(run, run_at(100, 99)) == "a board's reported time never goes back"
  expect broken_by_replacing(run, run_at(100, 101)) == ""
}

test "the store refuses to move a board on by more than an hour" {
  (run, rule) = (run_at(100, 100), "a board moves on by at most an hour at once")
  expect broken_by_replacing(run, run_at(100, 3_600_000_000_101)) == rule
  expect broken_by_replacing(run, run_at(100, 3_600_000_000_100)) == ""
}

test "the store refuses to count settled time again under another cause" {
  for entry in [veto(0, 5), :blind(Stretch { from: 0, to: 5 })] {
    var dead = run_at(100, 100)
    _ = dead.settle([entry], 50)
    live = run_at(100, 100).settled(50)
    expect broken_by_replacing(dead, live) == "settled time never goes back"
    expect broken_by_replacing(live, dead) == "settled time never goes back"
  }
}

test "the store refuses to let a board that has left come back or report" {
  (left, rule) = (run_at(100, 100, has_left: true), "a board that has left stays out")
  expect broken_by_replacing(left, run_at(100, 100)) == rule
  expect broken_by_replacing(left, run_at(100, 101, has_left: true)) == rule
  expect broken_by_replacing(left, run_at(101, 100, has_left: true)) == ""
}

fn Run.masked(take self, channel: Int, from: Time) -> Run {
  @mask("1", channel, from)
  self
}

test "the store refuses to move or lift a mask, whether or not its board has left" {
  (run, rule) = (run_at(100, 100, has_left: each(false, true)), "a mask is never moved or lifted")
  was = run.masked(0, 200)
  for now in [run, run.masked(1, 200), run.masked(0, 199), run.masked(0, 201)] {
    expect broken_by_replacing(was, now) == rule
  }

  expect broken_by_replacing(was, was.masked(1, 150)) == ""
}

test "the store refuses to change a run that has ended" {
  ending = run_at(100, 100).stopped()
  var vetoed = copy ending
  _ = vetoed.settle([veto(99, 200)], 100)
  var longer_veto = copy ending
  _ = longer_veto.settle([veto(99, 201)], 100)
  expect broken_by_replacing(vetoed, longer_veto) == "an ended run never changes"
  expect broken_by_replacing(ending.settled(99), ending.settled(100)) == ""
}

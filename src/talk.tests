// Plays random runs on the real main, through crashes, and compares what a physicist reads with the
// model.
import random
import server/scenarios { close, kill, power_loss, start, wait, write_bytes }
import ./model { Tape, World }
import ./scenes/steps { token_of, with_server }
import ./worlds { random_world, report_of, widen }

with scenarios

// Sends lines on a new connection, and returns the replies to them. A board's name is its position.
fn ask(caller: Str, lines: Str) -> List<Text> {
  reply = write_bytes(caller, "AUTH {token_of(caller)}\n{lines}\n", 10s).bytes().utf8_lossy()
  close(caller)
  replies = reply.lines()
  expect replies[0] == "OK {caller}"
  replies[1..].map(line => "{line}")
}

fn start_line(world: World) -> Text {
  var line = "START window={world.window} threshold={world.threshold}"
    + " before={world.before} after={world.after}"
  if world.lead > 0 { line.add(" lead={world.lead}") }
  if world.tail > 0 { line.add(" tail={world.tail}") }
  for at, tape in world.tapes {
    line.add(" {at}:{if tape.is_shield { "shield" } else { "detector" }}:{tape.channels}")
  }

  line
}

fn report_lines(tape: Tape, from: Int, to: Int) -> Text {
  records = report_of(tape, from, to).records.map(record => match record {
    :pulse(time, channel, charge) => "PULSE {time} {channel} {charge}\n"
    :busy(start, end) => "BUSY {start} {end}\n"
  })

  "{records.join("")}UPTO {to}"
}

// The operator tries to mask a random channel, and the model believes the reply.
fn mask_one(run: Int, edit world: World, edit rng: random.Rng) {
  at = rng.below(world.tapes.size)
  (channel, from) = (rng.below(world.tapes[at].channels), rng.below(200))
  [reply] = ask("operator", "MASK {run} {at} {channel} {from}") else panic("there's one reply")
  if world.tapes[at].masks.get(channel) is some(earlier) {
    expect reply.starts_with(if earlier == from { "OK" } else { "ERR masked " })
  } else if reply == "OK" {
    world.tapes[at].masks[channel] = from
  } else {
    expect reply.starts_with("ERR late ")
  }
}

// Each board reports until its tape ends, it's dropped or the run is stopped. The server crashes
// now and then.
fn play(run: Int, edit world: World, has_masks: Bool, edit rng: random.Rng) {
  expect ask("operator", start_line(world)) == ["OK {run}"]
  var reported = List.filled(world.tapes.size, 0)
  var active = List.filled_by(world.tapes.size, at => at)
  while rng.choice(copy active) is some(at) {
    (tape, from) = (world.tapes[at], reported[at])
    if from == tape.end {
      expect ask("{at}", "STREAM {run}\nLEAVE") == ["OK {from}", "OK"]
      active.retain(other => other != at)
    } else if rng.below(20) == 0 {
      expect ask("operator", "DROP {run} {at}") == ["OK"]
      world.tapes[at].cut(from)
      active.retain(other => other != at)
    } else if rng.below(40) == 0 {
      expect ask("operator", "STOP {run}") == ["OK"]
      world.stop(active.map(other => (other, reported[other])))
      active.clear()
    } else {
      to = min(from + rng.below(150), tape.end)
      expect ask("{at}", "STREAM {run}\n{report_lines(tape, from, to)}") == ["OK {from}", "OK {to}"]
      reported[at] = to
    }

    if has_masks and rng.below(3) == 0 { mask_one(run, edit world, edit rng) }
    if rng.below(8) == 0 {
      if rng.below(2) == 0 { kill() } else { power_loss() }
      start([])
    }
  }
}

fn compare(run: Int, world: World) {
  length = world.length()
  outcome = world.outcome(length)
  status = ask("operator", "STATUS {run}")
  expect status[1].starts_with("RUN {run} ended ")
  expect status[2]
    == "TIME length={length} live={outcome.live} dead={length - outcome.live}"
      + " veto={outcome.veto} blind={outcome.blind} holdoff={outcome.holdoff}"
  expect status[3] == "CANDIDATES accepted={outcome.events.size} rejected={outcome.rejected}"

  var listing: List<Text> = ["OK {outcome.events.size}"]
  for at, event in outcome.events {
    pulses = event.1.map(((time, board, channel, charge)) => "{board}:{channel}:{time}:{charge}")
    listing.push("EVENT {at + 1} {event.0} {pulses.join(" ")}")
  }

  expect ask("operator", "EVENTS {run}") == listing
}

fn play_two_runs(seed: u64, is_widened: Bool, has_masks: Bool = false) {
  with_server(() => {
    var rng = random.new(seed)
    var worlds = List.filled_by(2, _ => random_world(edit rng, :small))
    for at, edit world in worlds {
      if is_widened { widen(edit world, edit rng) }
      play(at + 1, edit world, has_masks, edit rng)
    }

    for at, world in worlds { compare(at + 1, world) }
  })
}

test "two runs in a row read as the model says, through drops, stops and crashes" (seed: u64) {
  set_time_limit(120s)
  play_two_runs(seed, is_widened: false)
}

test "two runs with a lead or a tail read as the model says, through the same" (seed: u64) {
  set_time_limit(120s)
  play_two_runs(seed, is_widened: true)
}

test "two runs with masks read as the model says, through the same" (seed: u64) {
  set_time_limit(120s)
  play_two_runs(seed, is_widened: seed % 2 == 0, has_masks: true)
}

// Writes what physicists read. A listing is `OK n` followed by n lines.
import ./boards { Board }
import ./coincidence { Event }
import ./runs { Run }

pub fn status(number: Int, run: Run) -> Text {
  (trigger, ledger) = (run.trigger, run.ledger)
  is_widened = trigger.lead > 0 or trigger.tail > 0
  lead_and_tail = if is_widened { " lead={trigger.lead} tail={trigger.tail}" } else { "" }
  summary: List<Text> = [
    "RUN {number} {run.phase().name} window={trigger.window} threshold={trigger.threshold}"
      + " before={trigger.before} after={trigger.after}{lead_and_tail}",
    "TIME length={ledger.length} live={ledger.live} dead={ledger.dead()}"
      + " veto={ledger.veto} blind={ledger.blind} holdoff={ledger.holdoff}",
    "CANDIDATES accepted={ledger.accepted} rejected={ledger.rejected}",
  ]

  listing(
    summary + run.boards.map(board => {
      state = if board.is_active { "active" } else { "left" }
      "BOARD {board.name}:{board.role.name}:{board.channels} {state} reported={board.reported}"
        + masks_of(board)
    })
  )
}

fn masks_of(board: Board) -> Text {
  var masks = List<Text>()
  for channel, mask in board.masks {
    if mask is some(from) { masks.push("{channel}@{from}") }
  }

  if masks.is_empty() { "" } else { " masked={masks.join(",")}" }
}

pub fn events(run: Run, page: [(Int, Event)]) -> Text {
  listing(page.map(((id, event)) => {
    var line = "EVENT {id} {event.time}"
    for pulse in event.pulses {
      board = run.boards[pulse.channel.board].name
      line.add(" {board}:{pulse.channel.number}:{pulse.time}:{pulse.charge}")
    }

    line
  }))
}

fn listing(lines: [Text]) -> Text {
  var text = "OK {lines.size}\n"
  for line in lines { text.add("{line}\n") }

  text
}

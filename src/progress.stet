// How one write may change a run. The store holds every write to these. They call none of the code
// that they judge.
import ./boards { Board }
import ./runs { Run }

pub fn is_fair(was: Run, now: Run) -> Bool {
  keeps_setup(was, now)
    and keeps_totals(was, now)
    and keeps_reports(was, now)
    and keeps_pace(was, now)
    and keeps_departures(was, now)
    and keeps_masks(was, now)
    and not has_ended(was)
}

pub fn keeps_setup(was: Run, now: Run) -> Bool {
  now.trigger == was.trigger
    and all_boards(
      was,
      now,
      (a, b) => a.name == b.name and a.role == b.role and a.channels == b.channels,
    )
}

pub fn keeps_totals(was: Run, now: Run) -> Bool {
  (a, b) = (was.ledger, now.ledger)
  a.length <= b.length
    and a.live <= b.live
    and a.veto <= b.veto
    and a.blind <= b.blind
    and a.holdoff <= b.holdoff
    and a.accepted <= b.accepted
    and a.rejected <= b.rejected
}

pub fn keeps_reports(was: Run, now: Run) -> Bool {
  all_boards(was, now, (a, b) => a.reported <= b.reported)
}

// No board has moved on by more than an hour.
pub fn keeps_pace(was: Run, now: Run) -> Bool {
  all_boards(was, now, (a, b) => b.reported - a.reported <= 3_600_000_000_000)
}

// A board that has left can only gain masks.
pub fn keeps_departures(was: Run, now: Run) -> Bool {
  all_boards(was, now, (a, b) => a.is_active or b == a or b == Board { ..a, masks: b.masks })
}

pub fn keeps_masks(was: Run, now: Run) -> Bool {
  now.boards.size == was.boards.size and every at in 0..was.boards.size {
    (a, b) = (was.boards[at].masks, now.boards[at].masks)
    a.size <= b.size
      and every channel in 0..a.size { a[channel] is none or b[channel] == a[channel] }
  }
}

// One board of this name has reported `from..to`. No other has reported, and none has left.
pub spec fn only_moves_on(was: Run, now: Run, name: Str, from: Int, to: Int) -> Bool {
  now.boards.size == was.boards.size and any moved in 0..was.boards.size {
    was.boards[moved].name == name
      and was.boards[moved].reported == from
      and now.boards[moved].reported == to
      and now.boards[moved].is_active
      and every at, board in was.boards { at == moved or now.boards[at] == board }
  }
}

// One board of this name has that channel masked from `from`, and nothing else has changed.
pub spec fn only_masks(was: Run, now: Run, name: Str, channel: Int, from: Int) -> Bool {
  now.trigger == was.trigger
    and now.ledger == was.ledger
    and now.boards.size == was.boards.size
    and any masked in 0..was.boards.size {
      (a, b) = (was.boards[masked], now.boards[masked])
      a.name == name
        and b == Board { ..a, masks: b.masks }
        and (b.mask_of(channel) is some(time) and time == from)
        and (every other in 0..256 { other == channel or b.mask_of(other) == a.mask_of(other) })
        and every at, board in was.boards { at == masked or now.boards[at] == board }
    }
}

// Every board has left, and all that they reported is settled.
pub fn has_ended(run: Run) -> Bool {
  run.boards.all(board => not board.is_active and board.reported <= run.ledger.length)
}

// The runs have as many boards, and `rule` holds of each as it was and as it is now.
fn all_boards(was: Run, now: Run, rule: fn(Board, Board) -> Bool) -> Bool {
  now.boards.size == was.boards.size
    and every at in 0..was.boards.size { rule(was.boards[at], now.boards[at]) }
}

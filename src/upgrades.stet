// What's needed only for a run that was open during an upgrade. Earlier releases saved a shield's
// vetoes in two ways that a mask can't take back:
//
// - Releases without MASK saved no channel with a veto. That's now read as an `Entry.legacy_veto`,
//   which is settled like any other.
// - Releases without early_vetoes.stet put a veto that began before the run straight in the ledger.
//
// For each of those, a board records where its first report to a newer release began.
import ./boards { Board }
import ./reports { vetoed_by }
import ./runs { Run }
import ./trigger { Time }

pub fn note_report(edit board: Board, from: Time) {
  board.vetoes_have_channels_from = board.vetoes_have_channels_from else from
  board.early_vetoes_wait_from = board.early_vetoes_wait_from else from
}

// A mask from this time could cover a pulse whose veto was saved in one of those ways.
pub fn blocks_mask(run: Run, board: Board, from: Time) -> Bool {
  if board.role is :detector { return false }
  if from < (board.vetoes_have_channels_from else board.reported) { return true }

  // Once any time is settled, a mask that reaches an early veto is late anyway.
  veto = vetoed_by(run.trigger, from)
  run.ledger.length == 0
    and from < (board.early_vetoes_wait_from else board.reported)
    and veto.is_early()
    and veto.to <= run.ledger.veto_until
}

// None of the board's unsettled vetoes was saved in one of those ways.
pub spec fn can_take_back_vetoes(run: Run, board: Board) -> Bool {
  board.role is :detector
    or (board.vetoes_have_channels_from == some(0)
      and (run.ledger.length > 0 or board.early_vetoes_wait_from == some(0)))
}

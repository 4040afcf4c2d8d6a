// One run of the experiment. Other modules can't write its fields.
import server/store
import ./boards { Board, detector_channels, max_boards }
import ./rejection { Rejection }
import ./trigger { Trigger }

pub type Run { pub readonly trigger: Trigger, pub readonly boards: List<Board> }

pub Run is store.Row

pub fn Run.new(trigger: Trigger, take boards: List<Board>) -> Run {
  if boards.size > max_boards
      or Set.of(boards.map(board => board.name)).size < boards.size
      or detector_channels(boards) < trigger.threshold {
    fail Rejection.boards
  }

  Run { trigger, boards }
}

pub fn Run.has_ended(self) -> Bool { not @boards.any(board => board.is_active) }

// One run of the experiment. Other modules can't write its fields.
import server/store
import ./boards { Board, detector_channels, max_boards }
import ./rejection { Rejection }
import ./reports { Entry, Report }
import ./trigger { Trigger }

pub type Run { pub readonly trigger: Trigger, pub readonly boards: List<Board> }

pub Run is store.Row

pub fn Run.new(trigger: Trigger, take boards: List<Board>) -> Run {
  if boards.size > max_boards
      or Set.of(boards.map(board => board.name)).size < boards.size
      or detector_channels(boards) < trigger.threshold {
    fail Rejection.boards
  }

  Run { trigger, boards }
}

pub fn Run.has_ended(self) -> Bool { not @boards.any(board => board.is_active) }

// Returns a board's position in `boards`.
pub fn Run.find_board(self, name: Str) -> Size {
  @boards.find_where(board => board.name == name) else fail Rejection.missing
}

// Moves a board on to the end of its report, and returns the entries to keep until they're settled.
pub fn Run.accept(edit self, name: Str, report: Report) -> List<Entry> {
  position = @find_board(name)

  // Each report has to begin where the last one ended, so no time is reported twice or skipped.
  if report.from != @boards[position].reported { fail Rejection.stale }
  entries = report.entries(@trigger, @boards[position], u8(position))
  @boards[position].reported = report.to
  entries
}

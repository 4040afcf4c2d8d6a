// Reads rows as earlier releases saved them. The Old types spell the names that are on disk.
import bytes
import server/store
import ./boards { Role }
import ./coincidence { Channel }
import ./reports { Entry, Report }
import ./stretches { Stretch }
import ./trigger { Trigger }

data OldBoard {
  name: Text,
  role: Role,
  channels: Int = 2,
  reported: Int = 0,
  named_from: Int? = none,
  kept_from: Int? = none,
}

data OldLedger { veto_until: Int = 0 }
data OldRun { trigger: Trigger, boards: List<OldBoard>, ledger: OldLedger = OldLedger {} }
type OldEntry = veto(Stretch) | shield(Stretch, Channel)

OldRun is store.Row
OldEntry is store.Row

fn reread<Old: store.Row, New: store.Row + Owned>(row: Old) -> New {
  var cell = List<u8>()
  bytes.write_row(row, edit cell) catch _ { panic("the row can't be written") }
  bytes.read_row<New>(cell) else panic("the row can't be read")
}

// The release that saved this had no MASK.
fn run_without_channels() -> Run {
  reread<OldRun, Run>(OldRun {
    trigger: Trigger { window: 10, threshold: 2, before: 0, after: 0 },
    boards: [
      OldBoard { name: "a", role: :detector, reported: 100 },
      OldBoard { name: "s", role: :shield, reported: 100 },
    ],
  })
}

test "a veto that was saved with no channel still counts, whatever is masked" {
  (first, second) = (Stretch { from: 20, to: 30 }, Stretch { from: 40, to: 45 })
  channel = Channel { board: 1, number: 0 }
  var entries =
    [OldEntry.veto(first), :shield(second, channel)].map(entry => reread<OldEntry, Entry>(entry))
  expect entries == [:legacy_veto(first), :shield_veto(second, channel)]

  var run = run_without_channels()
  run.mask("s", 0, 100)
  run.drop_masked(edit entries)
  _ = run.settle(entries, 50)
  expect (run.ledger.live, run.ledger.veto) == (35, 15)
}

test "a shield's mask can't reach the vetoes that an earlier release saved with no channel" {
  var run = run_without_channels()
  if each(true, false) {
    _ = run.accept("s", Report { from: 100, to: 200, records: [] })
  }

  expect run.mask("s", 0, 99) fails :late
  run.mask("s", 0, 100)
  run.mask("a", 0, 0)
}

test "an early veto that an earlier release took makes a mask late only for its own reports" {
  var run = reread<OldRun, Run>(OldRun {
    trigger: Trigger { window: 10, threshold: 2, before: 20, after: 50 },
    boards: [
      OldBoard { name: "a", role: :detector },
      OldBoard { name: "s", role: :shield, reported: 100, named_from: 0 },
      OldBoard { name: "t", role: :shield },
      OldBoard { name: "u", role: :shield, reported: 100, named_from: 0, kept_from: 0 },
    ],
    ledger: OldLedger { veto_until: 56 },  // from a pulse of s at 5
  })

  if each(true, false) {
    _ = run.accept("s", Report { from: 100, to: 200, records: [] })
  }

  _ = run.accept("t", Report { from: 0, to: 100, records: [:pulse(3, 0, 9)] })
  expect run.mask("s", 0, 5) fails :late
  run.mask("s", 0, 6)
  for board in ["t", "u"] { run.mask(board, 0, 0) }
}

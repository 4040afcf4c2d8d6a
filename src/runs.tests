test "an early veto that an earlier release took makes a mask late only for that release's reports" {
  var run = Run {
    trigger: Trigger { window: 10, threshold: 2, before: 20, after: 50 },
    boards: [
      Board { name: "a", role: :detector, channels: 2 },
      Board { name: "s", role: :shield, channels: 2, reported: 100, named_from: 0 },
      Board { name: "t", role: :shield, channels: 2 },
    ],
    ledger: ledger.with_early_veto(until: 56),  // from a pulse of s at 5
  }

  if each(true, false) {
    _ = run.accept("s", Report { from: 100, to: 200, records: [] })
  }

  _ = run.accept("t", Report { from: 0, to: 100, records: [:pulse(3, 0, 9)] })
  expect run.mask("s", 0, 5) fails :late
  run.mask("s", 0, 6)
  run.mask("t", 0, 0)
}

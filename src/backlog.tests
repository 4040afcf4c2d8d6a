import ./coincidence { Channel, Pulse }

fn pulse(time: Int, charge: Int) -> Entry {
  :pulse(Pulse { time, channel: Channel { board: 0, number: 0 }, charge: u32(charge) })
}

test "entries that share a time all come back, however many chunks they fill" {
  entries = List.filled_by(each(255, 256, 257, 512, 513), i => pulse(7, i))
  var backlog = Backlog()
  for _ in 0..2 { backlog.add(entries) }

  expect backlog.take_entries(0, 7) == []
  expect backlog.take_entries(7, 8) == entries + entries
  expect backlog.chunk_count() == 0
}

test "a batch ends at the first chunk after it has enough entries" {
  var backlog = Backlog()
  backlog.add(List.filled_by(1_000, i => pulse(999 - i, 0)))
  expect backlog.end_of_batch(0, 2_000, size: 256) == 256
  expect backlog.end_of_batch(0, 2_000, size: 257) == 512
  expect backlog.end_of_batch(0, 500, size: 257) == 500
  expect backlog.end_of_batch(0, 2_000, size: 1_000) == 2_000
}

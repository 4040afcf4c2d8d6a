import ./coincidence { Channel }
import ./stretches { Stretch }

fn veto_until(to: Int) -> Entry {
  :shield_veto(Stretch { from: -1, to }, Channel { board: 0, number: 0 })
}

test "sweeps remove the spent rows, a limited number at a time, and no others" {
  var vetoes = EarlyVetoes()
  for _ in 0..1_500 { vetoes.add([veto_until(9)]) }
  vetoes.clear()
  vetoes.add([veto_until(5)])

  for rows_left in [501, 1] {
    expect vetoes.needs_sweep()
    vetoes.sweep()
    expect vetoes.chunks.size() == rows_left
  }

  expect not vetoes.needs_sweep()
  expect vetoes.chunks.all().values() == [Chunk { entries: [veto_until(5)] }]
}

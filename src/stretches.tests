fn stretches_of(ends: [(Int, Int)]) -> List<Stretch> {
  ends.map(((from, to)) => Stretch { from, to })
}

test "stretches that overlap, nest, touch or repeat count once" {
  expect covered_length([], 0, 100) == 0
  expect covered_length(stretches_of([(15, 30), (10, 20)]), 0, 100) == 20
  expect covered_length(stretches_of([(10, 50), (20, 30), (40, 45)]), 0, 100) == 40
  expect covered_length(stretches_of([(10, 20), (20, 30), (10, 20)]), 0, 100) == 20
}

test "only the part of a stretch that's in range counts" {
  expect covered_length(stretches_of([(-5, 12), (18, 99), (200, 300)]), 10, 20) == 4
}

test "a stretch covers its start and not its end" {
  expect which_covered(stretches_of([(30, 40), (10, 20)]), [9, 10, 19, 20, 30, 40])
    == [false, true, true, false, true, false]
}

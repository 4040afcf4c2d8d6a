// Sets of nanoseconds, held as stretches that may overlap.

// The nanoseconds from `from` up to, but not including, `to`.
pub data Stretch { from: Int, to: Int }

// It begins before the run does, as the dead time around a record from the run's first moments may.
pub fn Stretch.is_early(self) -> Bool { @from < 0 }

pub spec fn covers(stretches: [Stretch], time: Int) -> Bool {
  any stretch in stretches { stretch.from <= time < stretch.to }
}

// A stretch that began before `now` goes on through `time`.
pub spec fn reaches(stretches: [Stretch], now: Int, time: Int) -> Bool {
  any stretch in stretches { stretch.from < now and time < stretch.to }
}

// Counts the nanoseconds in `from..to` that any stretch covers, one at a time.
pub spec fn count_covered(stretches: [Stretch], from: Int, to: Int) -> Int {
  decreases to - from
  claim 0 <= result <= max(to - from, 0)
  claim result == range_list(from, to).count(time => covers(stretches, time))

  if to <= from {
    0
  } else {
    count_covered(stretches, from, to - 1) + Int(covers(stretches, to - 1))
  }
}

// Returns how much of `from..to` the stretches cover.
pub fn covered_length(stretches: [Stretch], from: Int, to: Int) -> Int {
  require 0 <= from <= to

  // However the stretches overlap, each nanosecond counts once.
  claim result == count_covered(stretches, from, to)

  var sorted = copy stretches
  sorted.sort_by_int(stretch => stretch.from)
  var length = 0, counted_to = from
  for at, stretch in sorted {
    invariant from <= counted_to <= to and length == count_covered(stretches, from, counted_to)
    invariant every done in sorted[..at] {
      done.to <= done.from or min(done.to, to) <= counted_to or to <= done.from
    }

    start = max(stretch.from, counted_to)
    end = min(stretch.to, to)
    if start < end {
      proof skip_gap(stretches, from, counted_to, start)
      proof add_stretch(stretches, from, start, end)
      length += end - start
      counted_to = end
    }
  }

  proof skip_gap(stretches, from, counted_to, to)
  length
}

// Returns, for each time, whether a stretch covers it.
pub fn which_covered(stretches: [Stretch], times: [Int]) -> List<Bool> {
  require every i in 1..times.size { times[i - 1] <= times[i] }
  claim result.size == times.size
  claim every i in 0..times.size { result[i] == covers(stretches, times[i]) }

  var sorted = copy stretches
  sorted.sort_by_int(stretch => stretch.from)
  var answers = List<Bool>(), next = 0
  for at, time in times {
    // The times only rise, so a stretch that has ended can't cover a later one.
    invariant every i in 0..next { at > 0 and sorted[i].to <= times[at - 1] }

    // Of the stretches that haven't ended, the one that begins first decides.
    while next < sorted.size and sorted[next].to <= time { next += 1 }

    answers.push(next < sorted.size and sorted[next].from <= time)
  }

  answers
}

proof fn skip_gap(stretches: [Stretch], from: Int, start: Int, end: Int) {
  require from <= start <= end
  require every stretch in stretches { min(stretch.to, end) <= max(stretch.from, start) }
  decreases end - start
  claim count_covered(stretches, from, end) == count_covered(stretches, from, start)

  if start < end { skip_gap(stretches, from, start, end - 1) }
}

proof fn add_stretch(stretches: [Stretch], from: Int, start: Int, end: Int) {
  require from <= start <= end
  require any stretch in stretches { stretch.from <= start and end <= stretch.to }
  decreases end - start
  claim count_covered(stretches, from, end) == count_covered(stretches, from, start) + end - start

  if start < end { add_stretch(stretches, from, start, end - 1) }
}

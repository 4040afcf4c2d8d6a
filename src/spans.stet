// Sets of nanoseconds, held as spans that may overlap.

// The nanoseconds from `from` up to, but not including, `to`.
pub data Span { from: Int, to: Int }

pub spec fn covers(spans: [Span], time: Int) -> Bool {
  any span in spans { span.from <= time < span.to }
}

// A span that began before `now` goes on through `time`.
pub spec fn reaches(spans: [Span], now: Int, time: Int) -> Bool {
  any span in spans { span.from < now and time < span.to }
}

// Counts the nanoseconds in `from..to` that any span covers, one at a time.
pub spec fn count_covered(spans: [Span], from: Int, to: Int) -> Int {
  decreases to - from
  claim 0 <= result <= max(to - from, 0)
  claim result == range_list(from, to).count(time => covers(spans, time))

  if to <= from {
    0
  } else {
    count_covered(spans, from, to - 1) + Int(covers(spans, to - 1))
  }
}

// Returns how much of `from..to` the spans cover.
pub fn covered_length(spans: [Span], from: Int, to: Int) -> Int {
  require 0 <= from <= to

  // However the spans overlap, each nanosecond counts once.
  claim result == count_covered(spans, from, to)

  var sorted = copy spans
  sorted.sort_by_int(span => span.from)
  var length = 0, counted_to = from
  for at, span in sorted {
    invariant from <= counted_to <= to and length == count_covered(spans, from, counted_to)
    invariant every done in sorted[..at] {
      done.to <= done.from or min(done.to, to) <= counted_to or to <= done.from
    }

    start = max(span.from, counted_to)
    end = min(span.to, to)
    if start < end {
      proof skip_gap(spans, from, counted_to, start)
      proof add_stretch(spans, from, start, end)
      length += end - start
      counted_to = end
    }
  }

  proof skip_gap(spans, from, counted_to, to)
  length
}

// Returns, for each time, whether a span covers it.
pub fn which_covered(spans: [Span], times: [Int]) -> List<Bool> {
  require every i in 1..times.size { times[i - 1] <= times[i] }
  claim result.size == times.size
  claim every i in 0..times.size { result[i] == covers(spans, times[i]) }

  var sorted = copy spans
  sorted.sort_by_int(span => span.from)
  var answers = List<Bool>(), next = 0
  for at, time in times {
    // The times only rise, so a span that has ended can't cover a later one.
    invariant every i in 0..next { at > 0 and sorted[i].to <= times[at - 1] }

    // Of the spans that haven't ended, the one that begins first decides.
    while next < sorted.size and sorted[next].to <= time { next += 1 }

    answers.push(next < sorted.size and sorted[next].from <= time)
  }

  answers
}

proof fn skip_gap(spans: [Span], from: Int, start: Int, end: Int) {
  require from <= start <= end
  require every span in spans { min(span.to, end) <= max(span.from, start) }
  decreases end - start
  claim count_covered(spans, from, end) == count_covered(spans, from, start)

  if start < end { skip_gap(spans, from, start, end - 1) }
}

proof fn add_stretch(spans: [Span], from: Int, start: Int, end: Int) {
  require from <= start <= end
  require any span in spans { span.from <= start and end <= span.to }
  decreases end - start
  claim count_covered(spans, from, end) == count_covered(spans, from, start) + end - start

  if start < end { add_stretch(spans, from, start, end - 1) }
}

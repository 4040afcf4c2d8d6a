// A quota on how densely a board may report. Settling has to hold a whole span at once, so a
// span that didn't fit in one change would stall its run for good.
import ./rejection { Rejection }
import ./trigger { SpanLength, Time }

// A run's boards have equal shares of this, for pulses and again for busy periods.
pub const max_per_slot = 250_000

// Time is cut into slots, each a span long. This counts a board's records in its latest one.
pub data Tally { slot: Int = 0, count: Int = 0 }

// `times` mustn't be before any that were added earlier.
pub fn Tally.add(edit self, take times: List<Time>, slot_length: SpanLength, share: Int) {
  // Records that fit in the quota are never refused.
  claim if old @count >= 0 and old @count + (old times).size <= share { succeeds }

  times.sort_by_int(time => time)
  for at, time in times {
    invariant @count <= max(old @count, 0) + at

    if time / slot_length != @slot { self = Tally { slot: time / slot_length } }
    if @count >= share { fail Rejection.dense }
    @count += 1
  }
}

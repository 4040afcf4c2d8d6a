// A scatter on the boards a and b, with a faint flash at 200 and a bright one at 280. Its other
// pulses are on both sides of its span's edges, in a run of `wide_a_and_b`.
import ./steps { expect_outcome, first_report }

pub const first_pulses_of_a = "PULSE 169 0 1\nPULSE 170 0 2\nPULSE 200 1 3\nPULSE 280 2 5"
pub const pulses_of_b = "PULSE 205 0 4\nPULSE 281 1 6"

pub fn report_scatter(b_also_sends: Str = "", b_ends_at: Int = 1_000) {
  first_report("a", "{first_pulses_of_a}\nPULSE 309 3 7\nPULSE 310 3 8", 1_000)
  first_report("b", "{b_also_sends}{pulses_of_b}", b_ends_at)
}

// The scatter is the run's only candidate.
pub fn expect_scatter(time: Str, is_accepted: Bool = true) {
  event = "EVENT 1 200 a:0:170:2 a:1:200:3 b:0:205:4 a:2:280:5 b:1:281:6 a:3:309:7"
  if is_accepted { expect_outcome(time, [event]) } else { expect_outcome(time, [], rejected: 1) }
}

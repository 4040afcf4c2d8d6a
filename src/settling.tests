// How much the real main writes to its disk, as it settles spans that are crowded.
import random
import server/scenarios { checkpoint, count_writes_containing, wait }
import ./scenes/steps { connect_board, report, send, status, with_server }

with scenarios

// The slow board sends an empty report up to each of these times, all at once.
fn creep_through(times: [Int]) {
  replies = send("slow", times.map(time => "UPTO {time}").join("\n"))
  expect replies == times.map(time => "OK {time}").join("\n")
}

// Each of these takes up all of a span, or all but a window of 1 ns.
type Shape = window | lead | tail

fn with_span(span: Int, shape: Shape, scenario: fn()) {
  (window, lead, tail) = match shape {
    :window => (span, 0, 0)
    :lead => (1, span - 1, 0)
    :tail => (1, 0, span - 1)
  }

  with_server(() => {
    trigger = "window={window} threshold=2 before=0 after=0 lead={lead} tail={tail}"
    expect send("operator", "START {trigger} fast:detector:1 slow:detector:1") == "OK 1"
    for board in ["fast", "slow"] { expect connect_board(board) == "OK 0" }
    scenario()
  })
}

fn has_settled(length: Int) -> Bool { status("TIME").starts_with("TIME length={length} ") }

// The bytes of this charge spell the mark, so the disk shows how often its pulse is written.
const marked_charge = 0x5151_5151
const mark = "QQQQ"

test "short reports don't each rewrite a crowded window, lead or tail" {
  shape = each(Shape.all)
  with_span(1_000_000, shape, () => {
    noise = List.filled_by(5_000, i => "PULSE {1_000_000 + i} 0 5\n").join("")
    report("fast", "{noise}PULSE 1000000 0 {marked_charge}", 5_000_000)
    creep_through(List.filled_by(100, i => 1_500_000 + i))

    wait(2s)
    expect has_settled(if shape is :lead { 1_500_099 } else { 500_100 })
    expect 1 <= count_writes_containing(mark) <= 5
  })
}

fn pace_reports(seed: u64, shape: Shape) {
  var rng = random.new(seed)
  (span, per_span) = (10.pow(2 + rng.below(8)), 2_000 + rng.below(2_000))
  (end, longest_report) = (4 * span, span / (1 + rng.below(50)))
  with_span(span, shape, () => {
    noise = List.filled_by(4 * per_span, i => "PULSE {i * span / per_span} 0 5\n").join("")
    marked = "PULSE {span + rng.below(span)} 0 {marked_charge}"
    report("fast", "{noise}{marked}", end)

    since = checkpoint()
    var reported = 0
    while reported < end {
      var times = List<Int>()
      for _ in 0..=rng.below(30) {
        reported = min(reported + 1 + rng.below(longest_report), end)
        times.push(reported)
      }

      creep_through(times)
      wait(Duration.from_ms(rng.below(300)))
    }

    // It's written once on arrival, and each batch that covers a span may write it again.
    seconds = (checkpoint().at - since.at) / 1_000
    wait(2s)
    expect has_settled(if shape is :lead { end } else { end - span + 1 })
    expect 1 <= count_writes_containing(mark) <= 5 + seconds
  })
}

test "however a board paces its reports, a crowded window is rewritten about once a second" (
  seed: u64,
) {
  set_time_limit(120s)
  pace_reports(seed, :window)
}

test "a crowded lead or tail is rewritten no more often than a crowded window" (seed: u64) {
  set_time_limit(120s)
  pace_reports(seed, if seed % 2 == 0 { :lead } else { :tail })
}

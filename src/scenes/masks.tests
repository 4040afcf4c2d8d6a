// Masking a hot channel.
import tasks
import server/scenarios
import ./scatter { expect_scatter, report_scatter }
import ./steps {
  a_and_b, expect_events, expect_outcome, first_report, leave, mask, reconnect_board, report,
  restart_after, send, short_trigger, sign_in, status, stop_run, wide_a_and_b, with_run,
}

with scenarios

const early_pulses_of_a = "PULSE 200 1 3"
const early_pulses_of_b = "PULSE 205 0 4"
const late_pulses_of_a = "PULSE 500 1 5\nPULSE 700 1 7\nPULSE 702 2 8"
const late_pulses_of_b = "PULSE 505 0 6\nPULSE 705 1 9"
const usual_pulses_of_a = "{early_pulses_of_a}\n{late_pulses_of_a}"
const usual_pulses_of_b = "{early_pulses_of_b}\n{late_pulses_of_b}"

fn send_usual_reports() {
  first_report("a", usual_pulses_of_a, 1_000)
  first_report("b", usual_pulses_of_b, 1_000)
}

// The usual reports have ended the run, with channel 1 of a masked from 500.
fn expect_masked_from_500() {
  expect_outcome("length=1000 live=973 dead=27 veto=0 blind=9 holdoff=18", [
    "EVENT 1 200 a:1:200:3 b:0:205:4",
    "EVENT 2 702 a:2:702:8 b:1:705:9",
  ])
  expect status("BOARD a") == "BOARD a:detector:4 left reported=1000 masked=1@500"
  expect status("BOARD b") == "BOARD b:detector:4 left reported=1000"
}

const two_pairs = "PULSE 200 0 3\nPULSE 205 1 4\nPULSE 500 0 5\nPULSE 505 1 6"
const event_at_200 = "EVENT 1 200 a:0:200:3 a:1:205:4"
const event_at_500 = "EVENT 2 500 a:0:500:5 a:1:505:6"

// ## What a mask covers

test "a masked pulse opens no window, and doesn't count towards the threshold" {
  with_run(a_and_b, () => {
    expect mask("a 1 500") == "OK"
    send_usual_reports()
    leave(["a", "b"])
    expect_masked_from_500()
  })
}

test "a mask spares its channel's earlier pulses, and the next run's" {
  with_run(a_and_b, () => {
    expect mask("a 1 501") == "OK"
    send_usual_reports()
    leave(["a", "b"])
    totals = "length=1000 live=964 dead=36 veto=0 blind=9 holdoff=27"
    (first, second) = ("EVENT 1 200 a:1:200:3 b:0:205:4", "EVENT 2 500 a:1:500:5 b:0:505:6")
    expect_outcome(totals, [first, second, "EVENT 3 702 a:2:702:8 b:1:705:9"])

    expect send("operator", "START {short_trigger} {a_and_b}") == "OK 2"
    for (board, pulses) in [("a", usual_pulses_of_a), ("b", usual_pulses_of_b)] {
      sign_in("{board}-again", board)
      expect send("{board}-again", "STREAM 2\n{pulses}\nUPTO 1000\nLEAVE") == "OK 0\nOK 1000\nOK"
    }

    expect status("TIME") == "TIME {totals}"
    expect_events([first, second, "EVENT 3 700 a:1:700:7 a:2:702:8 b:1:705:9"], run: 2)
  })
}

test "a masked shield pulse vetoes nothing" {
  with_run("{a_and_b} s:shield:2", () => {
    expect mask("s 0 300") == "OK"
    send_usual_reports()
    first_report("s", "PULSE 190 0 9\nPULSE 490 0 9\nPULSE 690 1 9", 1_000)
    leave(["a", "b", "s"])
    totals = "length=1000 live=752 dead=248 veto=160 blind=79 holdoff=9"
    expect_outcome(totals, ["EVENT 1 500 a:1:500:5 b:0:505:6"], rejected: 2)
  })
}

test "a masked pulse isn't listed in an event's tail" {
  with_run(wide_a_and_b, () => {
    expect mask("a 1 250") == "OK"
    pulses = "PULSE 180 1 1\nPULSE 200 0 2\nPULSE 249 1 3\nPULSE 250 1 4\nPULSE 260 2 5"
    first_report("a", pulses, 1_000)
    first_report("b", "PULSE 205 0 6", 1_000)
    leave(["a", "b"])
    expect_outcome("length=1000 live=722 dead=278 veto=0 blind=139 holdoff=139", [
      "EVENT 1 200 a:1:180:1 a:0:200:2 b:0:205:6 a:1:249:3 a:2:260:5",
    ])
  })
}

test "a masked pulse is still checked and held to the quota, and its board can still be busy" {
  with_run(a_and_b, () => {
    expect mask("a 0 0") == "OK"
    first_report("a", "{"PULSE 100 0 1\n".repeat(99_999)}BUSY 50 60", 101)
    for (lines, rejection) in [
      ("PULSE 200 0 1", "outside"),
      ("{"PULSE 109 0 1\n".repeat(25_001)}PULSE 109 0 1", "dense"),
    ] {
      expect send("a", "{lines}\nUPTO 200") == "ERR {rejection}"
      expect reconnect_board("a") == "OK 101"
    }

    first_report("b", "", 101)
    expect status("TIME") == "TIME length=92 live=73 dead=19 veto=0 blind=19 holdoff=0"
  })
}

// ## Too little left watching

test "time is blind once a window would end with too few detector channels unmasked" {
  with_run("a:detector:2 b:detector:1", () => {
    for arguments in ["a 0 100", "a 1 500"] { expect mask(arguments) == "OK" }
    first_report("a", "PULSE 499 1 5", 1_000)
    first_report("b", "PULSE 505 0 6", 1_000)
    leave(["a", "b"])
    expect_outcome("length=1000 live=491 dead=509 veto=0 blind=509 holdoff=0", [], rejected: 1)
  })
}

const blind_from_891 = "length=2000 live=891 dead=1109 veto=0 blind=1109 holdoff=0"

test "a candidate is rejected if too few unmasked channels watched its tail" {
  with_run("tail=100 a:detector:2", () => {
    expect mask("a 1 1000") == "OK"
    first_report("a", "PULSE 990 0 3\nPULSE 992 1 4\nPULSE 1050 1 600", 2_000)
    leave(["a"])
    expect_outcome(blind_from_891, [], rejected: 1)
  })
}

test "a mask that leaves too few channels spares just the spans that end by its time" {
  with_run("tail=100 a:detector:2", () => {
    time = each(890, 891)
    first_report("a", "PULSE {time} 0 3\nPULSE 892 1 4", 1_000)
    expect mask("a 1 1000") == "OK"
    report("a", "", 2_000)
    leave(["a"])
    if time == 890 {
      expect_outcome(blind_from_891, ["EVENT 1 890 a:0:890:3 a:1:892:4"])
    } else {
      expect_outcome(blind_from_891, [], rejected: 1)
    }
  })
}

// Both channels of s are masked before a muon crosses them, just ahead of the second pair.
fn report_masked_muon() {
  for arguments in ["s 0 300", "s 1 480"] { expect mask(arguments) == "OK" }
  first_report("a", two_pairs, 1_000)
  first_report("s", "PULSE 490 0 900\nPULSE 491 1 900", 1_000)
}

test "a shield that's wholly masked counts as having left at its latest mask" {
  with_run("a:detector:4 s:shield:2", () => {
    report_masked_muon()
    leave(["a", "s"])
    totals = "length=1000 live=392 dead=608 veto=0 blind=599 holdoff=9"
    expect_outcome(totals, [event_at_200], rejected: 1)
  })
}

test "masks on the shield make nothing blind while any of its boards has an unmasked channel" {
  with_run("a:detector:4 s:shield:2 t:shield:1", () => {
    report_masked_muon()
    first_report("t", "", 1_000)
    leave(["a", "s", "t"])
    totals = "length=1000 live=903 dead=97 veto=0 blind=79 holdoff=18"
    expect_outcome(totals, [event_at_200, event_at_500])
  })
}

// ## When a mask may come

test "a mask that's given in the middle of a run lasts through a crash" {
  with_run(a_and_b, () => {
    first_report("a", early_pulses_of_a, 500)
    first_report("b", early_pulses_of_b, 500)
    expect mask("a 1 500") == "OK"
    restart_after(:kill)
    expect status("BOARD a") == "BOARD a:detector:4 active reported=500 masked=1@500"

    for (board, pulses) in [("a", late_pulses_of_a), ("b", late_pulses_of_b)] {
      expect reconnect_board(board) == "OK 500"
      report(board, pulses, 1_000)
    }

    leave(["a", "b"])
    expect_masked_from_500()
  })
}

test "a mask covers the pulses that were waiting for a slower board, even through a crash" {
  with_run(a_and_b, () => {
    first_report("a", usual_pulses_of_a, 1_000)
    first_report("b", early_pulses_of_b, 500)
    if each(true, false) { expect send("a", "LEAVE") == "OK" }
    expect mask("a 1 500") == "OK"
    restart_after(:kill)

    expect reconnect_board("b") == "OK 500"
    report("b", late_pulses_of_b, 1_000)
    expect send("operator", "DROP 1 a") == "OK"
    leave(["b"])
    expect_masked_from_500()
  })
}

test "a mask takes back its own channel's waiting vetoes, and no others" {
  with_run("{a_and_b} s:shield:2", () => {
    first_report("s", "PULSE 190 0 9\nPULSE 490 0 9\nPULSE 690 1 9", 1_000)
    expect mask("s 0 {each(191, 300, 490)}") == "OK"
    send_usual_reports()
    leave(["a", "b", "s"])
    totals = "length=1000 live=752 dead=248 veto=160 blind=79 holdoff=9"
    expect_outcome(totals, ["EVENT 1 500 a:1:500:5 b:0:505:6"], rejected: 2)
  })
}

test "a mask is too late just if it reaches a settled time's span, or a shield's margin" {
  with_run("{wide_a_and_b} s:shield:2", () => {
    report_scatter()
    first_report("s", "", 330)
    expect_scatter("length=201 live=121 dead=80 veto=0 blind=80 holdoff=0")

    before = send("physicist", "STATUS")
    for arguments in ["a 3 0", "a 3 200", "a 3 309", "s 0 329"] {
      expect mask(arguments) == "ERR late"
    }

    expect send("physicist", "STATUS") == before
    for arguments in ["a 3 310", "s 0 330"] { expect mask(arguments) == "OK" }
    report("s", "", 1_000)
    leave(["a", "b", "s"])
    expect_scatter("length=1000 live=652 dead=348 veto=0 blind=209 holdoff=139")
  })
}

test "a mask that races with a report is either confirmed and obeyed, or refused" {
  with_run(a_and_b, () => {
    first_report("a", "PULSE 500 1 5", 1_000)
    first_report("b", "", 500)
    (reply, _) = simulate(
      only: [],
      () => tasks.all(() => mask("a 1 500"), () => report("b", "PULSE 505 0 6", 1_000)),
    )

    outcome = (reply, send("physicist", "EVENTS 1"))
    expect outcome == ("OK", "OK 0")
      or outcome == ("ERR late", "OK 1\nEVENT 1 500 a:1:500:5 b:0:505:6")
  })
}

test "a shield's mask isn't late because of another channel's early pulse, even through a crash" {
  with_run("a:detector:4 s:shield:2", () => {
    first_report("s", "PULSE 5 1 9\nPULSE 490 0 9", 1_000)
    expect mask("s 0 0") == "OK"
    restart_after(:kill)
    first_report("a", two_pairs, 1_000)
    expect reconnect_board("s") == "OK 1000"
    leave(["a", "s"])
    totals = "length=1000 live=897 dead=103 veto=56 blind=29 holdoff=18"
    expect_outcome(totals, [event_at_200, event_at_500])
  })
}

test "a mask takes back its own channel's early veto, until some time is settled" {
  with_run("a:detector:4 s:shield:2", () => {
    first_report("s", "PULSE 2 1 9\nPULSE 5 0 9\nPULSE 490 0 9", 1_000)
    expect mask("s 0 0") == "OK"
    first_report("a", two_pairs, 1_000)
    expect status("TIME").starts_with("TIME length=971 ")
    expect mask("s 1 0") == "ERR late"
    leave(["a", "s"])
    totals = "length=1000 live=900 dead=100 veto=53 blind=29 holdoff=18"
    expect_outcome(totals, [event_at_200, event_at_500])
  })
}

test "a shield that has left keeps its early veto and its early busy period through a crash" {
  with_run("a:detector:4 s:shield:2", () => {
    first_report("s", "PULSE 2 1 9\nBUSY 3 20\nPULSE 25 0 9", 1_000)
    expect send("s", "LEAVE") == "OK"
    expect mask("s 0 0") == "OK"
    restart_after(:kill)
    first_report("a", "PULSE 60 0 1\nPULSE 61 1 2\nPULSE 70 2 3\nPULSE 71 3 4", 1_000)
    leave(["a"])
    totals = "length=1000 live=892 dead=108 veto=53 blind=46 holdoff=9"
    expect_outcome(totals, ["EVENT 1 70 a:2:70:3 a:3:71:4"], rejected: 1)
  })
}

test "a mask takes back a veto that began before the run just if it covers the pulse" {
  with_run("{a_and_b} s:shield:2", () => {
    (from, totals) = each(
      (3, "live=950 dead=50 veto=0 blind=50"),
      (28, "live=946 dead=54 veto=54 blind=0"),
      (29, "live=921 dead=79 veto=79 blind=0"),
    )

    first_report("s", "PULSE 3 0 9\nPULSE 28 0 9\nPULSE 29 0 9", 1_029)
    expect mask("s 0 {from}") == "OK"
    for board in ["a", "b"] { first_report(board, "", 1_009) }
    expect status("TIME") == "TIME length=1000 {totals} holdoff=0"
  })
}

// ## Repeats and refusals

test "a mask can be repeated but not moved, and a refused one changes nothing" {
  with_run(a_and_b, () => {
    for arguments in ["a 3 900", "a 1 500", "a 1 500"] { expect mask(arguments) == "OK" }
    for (arguments, rejection) in [
      ("a 1 600", "masked"),
      ("a 1 499", "masked"),
      ("a 4 500", "channel"),
      ("a 256 500", "channel"),
      ("c 0 500", "missing"),
      ("a 0", "bad"),
      ("a 0 -1", "bad"),
      ("a -1 500", "bad"),
      ("a 0 500 600", "bad"),
      ("a 0 1000000000000000001", "bad"),
    ] {
      expect mask(arguments) == "ERR {rejection}"
    }

    expect send("operator", "MASK 2 a 0 500") == "ERR missing"
    sign_in("a", "a")
    for client in ["a", "stranger"] { expect send(client, "MASK 1 a 0 500") == "ERR denied" }
    expect status("BOARD a") == "BOARD a:detector:4 active reported=0 masked=1@500,3@900"
    expect status("BOARD b") == "BOARD b:detector:4 active reported=0"
  })
}

test "a mask is refused for the first reason that applies" {
  with_run("a:detector:4", () => {
    stop_run()
    expect send("stranger", "MASK 9 z 4") == "ERR bad"
    expect send("stranger", "MASK 9 z 4 5") == "ERR denied"
    expect mask("z 4 5") == "ERR missing"
    expect mask("a 4 5") == "ERR channel"
    expect mask("a 3 5") == "ERR late"
  })
}

test "when two clients mask a channel from different times at once, only one succeeds" {
  with_run(a_and_b, () => {
    for i in 0..2 { sign_in("operator-{i}", "operator") }
    replies =
      simulate(only: [], () => tasks.map_index(2, i => send("operator-{i}", "MASK 1 a 0 {i}")))
    expect replies.sorted() == ["ERR masked", "OK"]
    expect status("BOARD a").ends_with(" masked=0@{Int(replies[1] == "OK")}")
  })
}

test "a run that has ended keeps its masks and takes no more, and the next starts with none" {
  with_run(a_and_b, () => {
    expect mask("a 0 1000000000000000000") == "OK"
    stop_run()
    restart_after(:kill)
    expect mask("a 0 1000000000000000000") == "OK"
    expect mask("a 0 5") == "ERR masked"
    expect mask("a 1 5") == "ERR late"
    expect status("BOARD a") == "BOARD a:detector:4 left reported=0 masked=0@1000000000000000000"

    expect send("operator", "START {short_trigger} a:detector:4") == "OK 2"
    expect mask("a 1 5") == "ERR late"
    expect status("BOARD") == "BOARD a:detector:4 active reported=0"
  })
}

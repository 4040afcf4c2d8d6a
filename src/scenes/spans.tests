// A lead and a tail, which widen the span around each event.
import server/scenarios
import ../density
import ./scatter { expect_scatter, first_pulses_of_a, pulses_of_b, report_scatter }
import ./steps {
  a_and_b, Crash, expect_events, expect_outcome, first_report, leave, reconnect_board, report,
  restart_after, send, short_trigger, sign_in, status, stop_run, wide_a_and_b, with_run,
  with_server,
}

with scenarios

test "STATUS shows both the lead and the tail, if a run has either" {
  with_server(() => {
    (settings, shown) = each(
      ("lead=30 tail=100", " lead=30 tail=100"),
      ("lead=30", " lead=30 tail=0"),
      ("tail=100", " lead=0 tail=100"),
      ("lead=1000000000 tail=1000000000", " lead=1000000000 tail=1000000000"),
      ("lead=0 tail=0", ""),
      ("", ""),
    )

    expect send("operator", "START {short_trigger} {settings} a:detector:4") == "OK 1"
    restart_after(:power_loss)
    expect status("RUN") == "RUN 1 running {short_trigger}{shown}"
  })
}

test "a lead or a tail that's out of range, repeated or out of place starts no run" {
  with_server(() => {
    for arguments in [
      "{short_trigger} tail=100 lead=30 a:detector:4",
      "{short_trigger} lead=30 lead=30 a:detector:4",
      "{short_trigger} lead=0 tail=0 tail=0 a:detector:4",
      "{short_trigger} lead=-1 a:detector:4",
      "{short_trigger} lead= a:detector:4",
      "{short_trigger} lead=1000000001 a:detector:4",
      "{short_trigger} tail=1000000001 a:detector:4",
      "{short_trigger} lead=30 a:detector:4 tail=100",
      "window=10 threshold=2 before=20 lead=30 after=50 a:detector:4",
    ] {
      expect send("operator", "START {arguments}") == "ERR bad"
    }

    expect send("operator", "START {short_trigger} lead=30") == "ERR boards"
    expect send("physicist", "STATUS") == "ERR missing"
  })
}

test "a time waits for its tail and the shield's margin, and not for its lead" {
  with_run("{wide_a_and_b} s:shield:1", () => {
    for board in ["a", "b"] { first_report(board, "", 500) }
    first_report("s", "", 400)
    expect status("TIME") == "TIME length=271 live=191 dead=80 veto=0 blind=80 holdoff=0"
    report("s", "", 1_000)
    expect status("TIME") == "TIME length=391 live=311 dead=80 veto=0 blind=80 holdoff=0"
  })
}

test "a time is dead if any of its span is near a shield pulse, or in a busy period" {
  with_run("{wide_a_and_b} s:shield:1", () => {
    (a_sends, s_sends, totals) = each(
      ("", "PULSE 500 0 9", "live=581 dead=419 veto=210 blind=209"),
      ("", "BUSY 500 510", "live=572 dead=428 veto=0 blind=428"),
      ("BUSY 500 510", "", "live=642 dead=358 veto=0 blind=358"),
    )

    for (board, records) in [("a", a_sends), ("b", ""), ("s", s_sends)] {
      first_report(board, records, 1_000)
    }

    leave(["a", "b", "s"])
    expect status("TIME") == "TIME length=1000 {totals} holdoff=0"
  })
}

test "an event has every pulse from its lead to its tail" {
  with_run(wide_a_and_b, () => {
    report_scatter()
    leave(["a", "b"])
    expect_scatter("length=1000 live=722 dead=278 veto=0 blind=139 holdoff=139")
  })
}

test "with no lead and no tail, a scatter is two events" {
  with_run("{each("lead=0 tail=0", "")} {a_and_b}", () => {
    report_scatter()
    leave(["a", "b"])
    expect_outcome("length=1000 live=973 dead=27 veto=0 blind=9 holdoff=18", [
      "EVENT 1 200 a:1:200:3 b:0:205:4",
      "EVENT 2 280 a:2:280:5 b:1:281:6",
    ])
  })
}

test "a coincidence less than a span after a candidate is neither an event nor rejected" {
  with_run(wide_a_and_b, () => {
    time = each(339, 340)
    early = "PULSE 200 0 1\nPULSE 201 1 1\nPULSE 309 0 2\nPULSE 320 0 3"
    first_report("a", "{early}\nPULSE {time} 2 4\nPULSE {time} 3 4", 1_000)
    first_report("b", "", 1_000)
    leave(["a", "b"])

    first = "EVENT 1 200 a:0:200:1 a:1:201:1 a:0:309:2"
    if time == 339 {
      expect_outcome("length=1000 live=722 dead=278 veto=0 blind=139 holdoff=139", [first])
    } else {
      second = "EVENT 2 340 a:0:320:3 a:2:340:4 a:3:340:4"
      expect_outcome("length=1000 live=583 dead=417 veto=0 blind=139 holdoff=278", [first, second])
    }
  })
}

test "a shield pulse vetoes an event just if it's near its span" {
  with_run("{wide_a_and_b} s:shield:1", () => {
    (time, is_accepted, totals) = each(
      (119, true, "live=532 dead=468 veto=200 blind=129 holdoff=139"),
      (120, false, "live=531 dead=469 veto=201 blind=129 holdoff=139"),
      (329, false, "live=581 dead=419 veto=210 blind=209 holdoff=0"),
      (330, true, "live=581 dead=419 veto=210 blind=209 holdoff=0"),
    )

    report_scatter()
    first_report("s", "PULSE {time} 0 9", 1_000)
    expect status("TIME").starts_with("TIME length=871 ")
    leave(["a", "b", "s"])
    expect_scatter("length=1000 {totals}", is_accepted)
  })
}

test "a busy period rejects an event just if it overlaps its span" {
  with_run(wide_a_and_b, () => {
    (period, is_accepted, totals) = each(
      ("160 170", true, "live=573 dead=427 veto=0 blind=288 holdoff=139"),
      ("160 171", false, "live=572 dead=428 veto=0 blind=289 holdoff=139"),
      ("309 320", false, "live=711 dead=289 veto=0 blind=289 holdoff=0"),
      ("310 320", true, "live=712 dead=288 veto=0 blind=288 holdoff=0"),
    )

    report_scatter(b_also_sends: "BUSY {period}\n")
    leave(["a", "b"])
    expect_scatter("length=1000 {totals}", is_accepted)
  })
}

test "STOP keeps a candidate only if the slower board had reported all of its span" {
  with_run(wide_a_and_b, () => {
    (reported, is_accepted, totals) = each(
      (310, true, "live=171 dead=829 veto=0 blind=829"),
      (309, false, "live=170 dead=830 veto=0 blind=830"),
    )

    report_scatter(b_ends_at: reported)
    stop_run()
    expect_scatter("length=1000 {totals} holdoff=0", is_accepted)
  })
}

test "an event has the lead pulses whose time was settled before it, even through a crash" {
  with_run(wide_a_and_b, () => {
    first_report("b", pulses_of_b, 1_000)
    first_report("a", first_pulses_of_a, 309)
    expect_outcome("length=200 live=170 dead=30 veto=0 blind=30 holdoff=0", [])

    restart_after(each(Crash.all))
    expect reconnect_board("a") == "OK 309"
    report("a", "PULSE 309 3 7", 310)
    expect_scatter("length=201 live=171 dead=30 veto=0 blind=30 holdoff=0")
  })
}

// Starts the second run, in which a sends two pulses at once. They have to be all of its event.
fn expect_second_run_to_start_afresh(trigger: Str) {
  expect send("operator", "START {trigger} {a_and_b}") == "OK 2"
  for (board, records) in [("a", "PULSE 1010 0 1\nPULSE 1010 1 1\n"), ("b", "")] {
    sign_in("{board}-again", board)
    expect send("{board}-again", "STREAM 2\n{records}UPTO 2000\nLEAVE") == "OK 0\nOK 2000\nOK"
  }

  expect_events(["EVENT 1 1010 a:0:1010:1 a:1:1010:1"], run: 2)
}

test "a lead reaches neither before its run, nor into the last one" {
  with_run(wide_a_and_b, () => {
    time = each(29, 30)
    strays = "PULSE 500 0 1\nPULSE 505 0 1\nPULSE 515 1 1\nPULSE 990 2 1"
    first_report("a", "PULSE 0 3 9\nPULSE {time} 0 1\nPULSE {time} 1 1\n{strays}", 1_000)
    first_report("b", "", 1_000)
    leave(["a", "b"])

    totals = "length=1000 live=722 dead=278 veto=0 blind=139 holdoff=139"
    if time == 30 {
      expect_outcome(totals, ["EVENT 1 30 a:3:0:9 a:0:30:1 a:1:30:1"])
    } else {
      expect_outcome(totals, [], rejected: 1)
    }

    expect_second_run_to_start_afresh("{short_trigger} lead=30 tail=100")
  })
}

test "a run that ends with nothing left to settle leaves no lead pulse to the next" {
  with_server(() => {
    trigger = "window=1 threshold=2 before=0 after=0 lead=30"
    expect send("operator", "START {trigger} a:detector:4") == "OK 1"
    first_report("a", "PULSE 990 2 1", 1_000)
    expect status("TIME").starts_with("TIME length=1000 ")

    (sender, line) = each(("a", "LEAVE"), ("operator", "DROP 1 a"), ("operator", "STOP 1"))
    expect send(sender, line) == "OK"
    expect_second_run_to_start_afresh(trigger)
  })
}

test "a late STOP of an earlier run doesn't cost the open one its lead" {
  with_run(wide_a_and_b, () => {
    stop_run()
    expect send("operator", "START {short_trigger} lead=30 a:detector:4") == "OK 2"
    sign_in("a", "a")
    expect send("a", "STREAM 2\nPULSE 75 0 1\nUPTO 100") == "OK 0\nOK 100"
    expect send("operator", "STOP 1") == "OK"
    report("a", "PULSE 100 0 1\nPULSE 100 1 1", 200)
    expect_events(["EVENT 1 100 a:0:75:1 a:0:100:1 a:1:100:1"], run: 2)
  })
}

test "the quota's slots are a span long" {
  with_run(wide_a_and_b, () => {
    first_report("a", List.filled_by(100_000, _ => "PULSE 0 0 1").join("\n"), 100)
    expect send("a", "{"PULSE 139 0 1\n".repeat(25_001)}UPTO 141") == "ERR dense"
    expect reconnect_board("a") == "OK 100"
    expect send("a", "{"PULSE 140 0 1\n".repeat(25_001)}UPTO 141") == "OK 141"
  })
}

test "the lone busy period that the quota leaves out is at least a span long" {
  with_run("{wide_a_and_b} s:shield:1", () => {
    share = density.max_per_slot / 3
    first_report("a", List.filled_by(share, _ => "BUSY 0 1").join("\n"), 100)
    expect send("a", "BUSY 100 239\nUPTO 239") == "ERR dense"
    expect reconnect_board("a") == "OK 100"
    report("a", "BUSY 100 240", 240)
  })
}

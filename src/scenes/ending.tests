// LEAVE, DROP and STOP.
import tasks
import server/scenarios { close, set_disk_fault, wait }
import ./steps {
  a_and_b, connect_board, expect_events, expect_outcome, first_report, leave, report, restart_after,
  send, short_trigger, sign_in, start_run, status, stop_run, with_run, with_three_streams,
}

with scenarios

// ## Ending a run

test "a lost connection holds events back until the operator drops its board" {
  with_three_streams(() => {
    report("top", "PULSE 100 0 5\nPULSE 101 1 5", 1_009)
    report("muon", "", 1_029)
    close("bottom")
    wait(10s)
    expect_events([])

    expect send("operator", "DROP 1 bottom") == "OK"
    totals = "length=1000 live=941 dead=59 veto=0 blind=50 holdoff=9"
    expect_outcome(totals, ["EVENT 1 100 top:0:100:5 top:1:101:5"])
    expect status("BOARD bottom") == "BOARD bottom:detector:4 left reported=0"
    expect connect_board("bottom") == "ERR left"
  })
}

test "nothing is accepted, and no time is live, once the shield is gone" {
  with_three_streams(() => {
    report("muon", "", 500)
    expect send("muon", "LEAVE") == "OK"
    report("top", "PULSE 471 0 5\nPULSE 471 1 5", 1_009)
    report("bottom", "", 1_009)
    expect_outcome("length=1000 live=421 dead=579 veto=0 blind=579 holdoff=0", [], rejected: 1)
  })
}

test "a run ends at the furthest report once every board has left, and the next one starts afresh" {
  with_three_streams(() => {
    report("top", "PULSE 100 0 5\nPULSE 101 1 5\nPULSE 599 0 5", 600)
    report("bottom", "", 400)
    report("muon", "", 1_000)
    leave(["top", "bottom", "muon"])

    // With no detector board after 600, it's blind from 591.
    expect status("TIME") == "TIME length=1000 live=532 dead=468 veto=0 blind=459 holdoff=9"

    expect send("operator", start_run) == "OK 2"
    expect_events([], run: 2)
    expect_events(["EVENT 1 100 top:0:100:5 top:1:101:5"])
    expect send("operator", "STOP 1") == "OK"
    expect status("RUN").starts_with("RUN 2 running")
  })
}

test "STOP keeps every confirmed report, and refuses later ones" {
  with_three_streams(() => {
    report("top", "PULSE 100 0 5\nPULSE 101 1 5", 200)
    report("bottom", "", 110)
    report("muon", "", 200)
    expect send("operator", "STOP 1") == "OK"
    expect send("bottom", "PULSE 112 0 5\nUPTO 200") == "ERR left"
    expect_events(["EVENT 1 100 top:0:100:5 top:1:101:5"])
  })
}

test "a report that races with STOP is either confirmed and counted, or refused" {
  with_three_streams(() => {
    report("top", "PULSE 100 0 5", 200)
    report("muon", "", 200)
    (reply, _) = simulate(
      only: [],
      () => tasks.all(
        () => send("bottom", "PULSE 102 0 5\nUPTO 200"),
        () => send("operator", "STOP 1"),
      ),
    )

    outcome = (reply, send("physicist", "EVENTS 1"))
    expect outcome == ("OK 200", "OK 1\nEVENT 1 100 top:0:100:5 bottom:0:102:5")
      or outcome == ("ERR left", "OK 0")
  })
}

test "a board can't leave with unconfirmed records, or from a stale connection" {
  with_three_streams(() => {
    expect send("top", "PULSE 1 0 5\nLEAVE") == "ERR unfinished"
    sign_in("twin", "bottom")
    expect send("twin", "STREAM 1\nUPTO 9") == "OK 0\nOK 9"
    expect send("bottom", "LEAVE") == "ERR stale"
    expect not status("BOARD").contains("left")
  })
}

test "only the operator can drop a board or stop a run" {
  with_three_streams(() => {
    sign_in("board", "top")
    for client in ["board", "stranger"] {
      expect send(client, "DROP 1 muon\nSTOP 1") == "ERR denied\nERR denied"
    }

    expect send("operator", "DROP 1 spare\nSTOP 2") == "ERR missing\nERR missing"
    expect not status("BOARD").contains("left")
  })
}

test "a run's early vetoes don't reach the next run, and removing them spares that run's own" {
  with_run("a:detector:4 s:shield:2", () => {
    first_report("s", "PULSE 28 0 9", 1_000)
    stop_run()
    expect send("operator", "START {short_trigger} a:detector:4 t:shield:2") == "OK 2"
    sign_in("t", "t")
    expect send("t", "STREAM 2\nPULSE 5 0 9\nUPTO 1000") == "OK 0\nOK 1000"
    wait(1s)

    expect send("operator", "STOP 2") == "OK"
    expect status("TIME") == "TIME length=1000 live=0 dead=1000 veto=56 blind=944 holdoff=0"
  })
}

// ## Stopping while a board lags

fn report_fast_board() {
  first_report("a", "PULSE 100 0 5\nPULSE 800 0 5\nPULSE 801 1 5", 1_000)
}

const event_at_100 = "EVENT 1 100 a:0:100:5 b:0:103:5"

fn report_both_boards() {
  report_fast_board()
  first_report("b", "PULSE 103 0 5", 400)
}

fn expect_slow_board_cut_off() {
  totals = "length=1000 live=382 dead=618 veto=0 blind=609 holdoff=9"
  expect_outcome(totals, [event_at_100], rejected: 1)
  expect status("BOARD b") == "BOARD b:detector:4 left reported=400"
}

test "after STOP, the time that a slower detector board never reported is blind" {
  with_run(a_and_b, () => {
    report_both_boards()
    for _ in 0..2 {
      stop_run()
      expect_slow_board_cut_off()
    }

    restart_after(:power_loss)
    expect_slow_board_cut_off()
  })
}

test "STOP doesn't make the absence of a board that had left blind" {
  with_run(a_and_b, () => {
    report_both_boards()
    (sender, line) = each(("operator", "DROP 1 b"), ("b", "LEAVE"))
    expect send(sender, line) == "OK"
    stop_run()
    totals = "length=1000 live=973 dead=27 veto=0 blind=9 holdoff=18"
    expect_outcome(totals, [event_at_100, "EVENT 2 800 a:0:800:5 a:1:801:5"])
  })
}

test "STOP keeps a candidate only if the slower board had reported all of its window" {
  with_run(a_and_b, () => {
    time = each(390, 391)
    first_report("a", "PULSE {time} 0 5\nPULSE 399 1 5", 1_000)
    first_report("b", "", 400)
    stop_run()

    totals = "length=1000 live=391 dead=609 veto=0 blind=609 holdoff=0"
    if time == 390 {
      expect_outcome(totals, ["EVENT 1 390 a:0:390:5 a:1:399:5"])
    } else {
      expect_outcome(totals, [], rejected: 1)
    }
  })
}

test "STOP tells a board that it cuts off from one that left earlier" {
  with_run("{a_and_b} c:detector:4", () => {
    first_report("c", "", 200)
    expect send("c", "LEAVE") == "OK"
    report_both_boards()
    stop_run()
    expect_slow_board_cut_off()
  })
}

test "a veto still comes first in the time that STOP makes blind" {
  with_run("{a_and_b} s:shield:1", () => {
    first_report("s", "PULSE 500 0 9", 1_029)
    report_both_boards()
    stop_run()
    totals = "length=1029 live=332 dead=697 veto=80 blind=608 holdoff=9"
    expect_outcome(totals, [event_at_100], rejected: 1)
  })
}

test "a run that's stopped before a detector board connects has no live time" {
  with_run(a_and_b, () => {
    report_fast_board()
    stop_run()
    expect_outcome("length=1000 live=0 dead=1000 veto=0 blind=1000 holdoff=0", [], rejected: 1)
  })
}

test "a crash, a DROP or another STOP while the run is ending doesn't change what STOP comes to" {
  with_run(a_and_b, () => {
    // These pairs take ten batches to settle, and b's report ends in the last.
    pairs = List.filled_by(50_000, i => "PULSE {20 * i} 0 5\nPULSE {20 * i} 1 5")
    first_report("a", pairs.join("\n"), 1_000_000)
    set_disk_fault(:slow(1s))
    first_report("b", "", 950_000)
    expect send("operator", "STOP 1") == "OK"
    if each(none, some("DROP 1 b"), some("STOP 1")) is some(line) {
      expect send("operator", line) == "OK"
    }

    expect status("RUN").starts_with("RUN 1 ending ") and status("TIME").contains(" blind=0 ")
    restart_after(:power_loss)
    wait(1s)
    expect status("RUN").starts_with("RUN 1 ended ")
    expect status("TIME")
      == "TIME length=1000000 live=522491 dead=477509 veto=0 blind=50009 holdoff=427500"
    expect status("CANDIDATES") == "CANDIDATES accepted=47500 rejected=2500"
  })
}

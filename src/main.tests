// These tests run the real main on a simulated network, disk and clock.
import tasks
import server/scenarios {
  checkpoint, close, DiskFault, power_loss, send_sigterm, set_disk_fault, start, wait, write_bytes,
}
import ./density
import ./state
import ./scenes/steps {
  a_and_b, connect_board, expect_events, expect_outcome, first_report, leave, reconnect_board,
  report, restart_after, send, short_trigger, sign_in, start_run, status, stop_run, three_boards,
  token_of, with_run, with_server, with_three_streams,
}

with scenarios

// ## Starting

test "one run is open at a time, even after a power failure" {
  with_run(three_boards, () => {
    expect send("operator", start_run) == "ERR running"

    restart_after(:power_loss)
    expect send("operator", start_run) == "ERR running"
  })
}

test "an operator whose reply to START was lost learns from STATUS that the run began" {
  with_server(() => {
    set_disk_fault(:slow(2s))
    expect write_bytes("operator", "{start_run}\n", 500ms).bytes() == ""
    close("operator")
    sign_in("operator", "operator")
    expect send("operator", "STATUS").starts_with("OK 6\nRUN 1 running")
  })
}

test "when two clients start a run at once, only one succeeds" {
  with_server(() => {
    for i in 0..2 { sign_in("operator-{i}", "operator") }
    replies = simulate(only: [], () => tasks.map_index(2, i => send("operator-{i}", start_run)))
    expect replies.sorted() == ["ERR running", "OK 1"]
  })
}

test "a run that makes no sense is refused" {
  with_server(() => {
    for (arguments, rejection) in [
      ("window=0 threshold=2 before=0 after=0 top:detector:4", "bad"),
      ("window=9 threshold=1 before=0 after=0 top:detector:4", "bad"),
      ("window=9 threshold=2 before=-1 after=0 top:detector:4", "bad"),
      ("window=9 threshold=2 after=0 before=0 top:detector:4", "bad"),
      ("window=9 threshold=2 before=0 after=0 top:detector:257", "bad"),
      ("window=9 threshold=2 before=0 after=0 top:camera:4", "bad"),
      ("window=9 threshold=2 before=0 after=0 Top:detector:4", "bad"),
      ("window=9 threshold=2 before=0 after=0", "boards"),
      ("window=9 threshold=2 before=0 after=0 top:detector:4 top:shield:4", "boards"),
      ("window=9 threshold=5 before=0 after=0 top:detector:4 muon:shield:4", "boards"),
      ("window=9 threshold=2 before=0 after=0 tpo:detector:4", "tokenless"),
      ("window=9 threshold=2 before=0 after=0 operator:detector:4", "tokenless"),
    ] {
      expect send("operator", "START {arguments}") == "ERR {rejection}"
    }
  })
}

test "only the operator can start a run" {
  with_server(() => {
    expect send("stranger", start_run) == "ERR denied"
    sign_in("board", "top")
    expect send("board", start_run) == "ERR denied"
  })
}

// ## Reporting

test "a board resumes from its last confirmed report, even after a power failure" {
  with_three_streams(() => {
    expect send("top", "PULSE 70 1 5\nBUSY 10 20\nUPTO 100\nUPTO 100\nPULSE 100 0 5")
      == "OK 100\nOK 100"
    expect reconnect_board("top") == "OK 100"

    restart_after(:power_loss)
    expect reconnect_board("top") == "OK 100"
    expect reconnect_board("bottom") == "OK 0"
  })
}

test "a board that reconnects while its last report is being saved resumes after that report" {
  with_three_streams(() => {
    set_disk_fault(:slow(2s))
    expect write_bytes("top", "PULSE 70 1 5\nUPTO 100\n", 500ms).bytes() == ""
    expect reconnect_board("top") == "OK 100"
    report("top", "", 200)
  })
}

test "a bad line discards its whole report, and closes the connection" {
  with_three_streams(() => {
    report("top", "", 100)
    for (lines, rejection) in [
      ("PULSE 99 0 1", "outside"),
      ("PULSE 200 0 1", "outside"),
      ("PULSE 150 4 1", "channel"),
      ("PULSE 150 0", "bad"),
      ("PULSE 150 0 4294967296", "bad"),
      ("BUSY 99 150", "outside"),
      ("BUSY 150 201", "outside"),
      ("BUSY 150 150", "backward"),
      ("UPTO 99", "backward"),
      ("UPTO 1000000000000000001", "bad"),
      ("STREAM 1", "unknown"),
    ] {
      expect send("top", "{lines}\nUPTO 200\nUPTO 300") == "ERR {rejection}"
      expect reconnect_board("top") == "OK 100"
    }
  })
}

test "a report of over an hour is refused whole, and closes the connection" {
  with_run(a_and_b, () => {
    for board in ["a", "b"] { first_report(board, "", 1_000) }
    wild = each(3_600_000_001_001, 1_000_000_000_000_000_000)
    reply = write_bytes("a", "PULSE 1500 0 5\nPULSE 1501 1 5\nUPTO {wild}\n", 10s)
    expect reply.bytes() == "ERR far a report covers more than an hour\n"
    expect reply.is_closed()
    expect reconnect_board("a") == "OK 1000"

    for board in ["a", "b"] { report(board, "", 3_600_000_001_000) }
    stop_run()
    expect_outcome("length=3600000001000 live=3600000000991 dead=9 veto=0 blind=9 holdoff=0", [])
  })
}

test "a board that was busy for its first two hours catches up by several reports" {
  with_run(a_and_b, () => {
    expect connect_board("a") == "OK 0"
    expect send("a", "BUSY 0 7200000000000\nUPTO 7200000000000") == "ERR far"
    expect reconnect_board("a") == "OK 0"

    report("a", "BUSY 0 3600000000000", 3_600_000_000_000)
    report("a", "BUSY 3600000000000 7200000000000", 7_200_000_000_000)
    report("a", "", 7_200_000_001_000)
    expect connect_board("b") == "OK 0"
    for to in [3_600_000_000_000, 7_200_000_000_000, 7_200_000_001_000] { report("b", "", to) }
    stop_run()
    expect status("TIME")
      == "TIME length=7200000001000 live=991 dead=7200000000009 veto=0 blind=7200000000009 holdoff=0"
  })
}

test "a board that's over its share of a window can report that it was busy instead" {
  with_three_streams(() => {
    share = density.max_per_slot / 3
    report("top", List.filled_by(share, _ => "PULSE 100 0 5").join("\n"), 101)
    expect send("top", "PULSE 109 0 5\nUPTO 110") == "ERR dense"
    expect reconnect_board("top") == "OK 101"
    report("top", "BUSY 109 110\nPULSE 110 0 5", 111)
  })
}

test "a board that's over its share of busy periods can still report that it was busy" {
  with_three_streams(() => {
    share = density.max_per_slot / 3
    report("top", List.filled_by(share, _ => "BUSY 100 101").join("\n"), 101)
    expect send("top", "BUSY 101 110\nUPTO 110") == "ERR dense"
    expect reconnect_board("top") == "OK 101"
    expect send("top", "BUSY 101 111\nBUSY 101 111\nUPTO 111") == "ERR dense"
    expect reconnect_board("top") == "OK 101"

    // It's blind in 0..50 and 91..111.
    report("top", "BUSY 101 111", 111)
    for board in ["top", "bottom", "muon"] { report(board, "", 229) }
    wait(5s)  // That backlog is more than one batch.
    expect status("TIME") == "TIME length=200 live=130 dead=70 veto=0 blind=70 holdoff=0"
  })
}

test "when two connections report the same time for a board, only one counts" {
  with_three_streams(() => {
    sign_in("twin", "top")
    expect send("twin", "STREAM 1") == "OK 0"
    replies = simulate(only: [], () => tasks.map(["top", "twin"], name => send(name, "UPTO 50")))
    expect replies.sorted() == ["ERR stale", "OK 50"]
  })
}

test "only a run's own boards can report to it" {
  with_three_streams(() => {
    expect send("stranger", "STREAM 1") == "ERR denied"
    expect send("stranger", "UPTO 5") == "ERR unknown"
    expect send("operator", "STREAM 1") == "ERR denied"
    expect connect_board("spare") == "ERR missing"
    sign_in("early", "top")
    expect send("early", "STREAM 2") == "ERR missing"
  })
}

// ## Settling

test "an event waits for every board to pass its window, and for the shield to pass its margin" {
  with_three_streams(() => {
    report("top", "PULSE 100 0 5\nPULSE 101 1 5", 1_000)
    report("bottom", "", 109)
    report("muon", "", 130)
    expect status("CANDIDATES") == "CANDIDATES accepted=0 rejected=0"
    report("bottom", "", 110)
    expect status("CANDIDATES") == "CANDIDATES accepted=1 rejected=0"

    report("bottom", "PULSE 500 0 5\nPULSE 501 1 5", 1_000)
    report("muon", "", 529)
    expect status("CANDIDATES") == "CANDIDATES accepted=1 rejected=0"
    report("muon", "PULSE 529 0 5", 530)
    expect status("CANDIDATES") == "CANDIDATES accepted=1 rejected=1"
  })
}

test "STATUS accounts for every nanosecond" {
  with_three_streams(() => {
    report("top", "PULSE 100 0 5\nPULSE 101 1 5\nBUSY 700 720", 1_100)
    report("bottom", "", 1_200)
    report("muon", "PULSE 300 0 5\nPULSE 310 1 5\nBUSY 900 910", 1_029)

    // Vetoes cover 271..361. It's blind in 0..50, 691..720 and 871..960.
    expect send("physicist", "STATUS 1") == """
      OK 6
      RUN 1 running window=10 threshold=2 before=20 after=50
      TIME length=1000 live=733 dead=267 veto=90 blind=168 holdoff=9
      CANDIDATES accepted=1 rejected=0
      BOARD top:detector:4 active reported=1100
      BOARD bottom:detector:4 active reported=1200
      BOARD muon:shield:2 active reported=1029
      """
    expect send("physicist", "STATUS 2") == "ERR missing"
  })
}

test "a veto that reaches back before the run still counts" {
  with_three_streams(() => {
    report("muon", "PULSE 5 0 5", 129)
    for board in ["top", "bottom"] { report(board, "", 200) }
    expect status("TIME") == "TIME length=100 live=44 dead=56 veto=56 blind=0 holdoff=0"
  })
}

test "a backlog of more than one batch is settled in the background, even after a power failure" {
  with_three_streams(() => {
    size = state.usual_batch_size + 1_000
    report("top", List.filled_by(size, i => "PULSE {100 + 10 * i} 0 5").join("\n"), 1_000_009)
    report("bottom", "PULSE {95 + 10 * size} 0 5", 1_000_009)
    set_disk_fault(:slow(1s))
    report("muon", "", 1_000_029)
    expect status("CANDIDATES") == "CANDIDATES accepted=0 rejected=0"

    restart_after(:power_loss)
    wait(1s)
    expect status("CANDIDATES") == "CANDIDATES accepted=1 rejected=0"
    expect status("TIME") == "TIME length=1000000 live=999941 dead=59 veto=0 blind=50 holdoff=9"
  })
}

// ## Events

test "an event merges the boards' pulses, and those near a veto or a busy period are left out" {
  with_three_streams(() => {
    report(
      "bottom",
      "PULSE 104 3 9\nPULSE 100 2 8\nPULSE 300 0 1\nPULSE 500 0 1\nPULSE 600 0 2",
      999,
    )
    report("muon", "PULSE 250 1 1", 999)
    report("top", "PULSE 100 0 7\nPULSE 300 0 1\nPULSE 500 0 1\nBUSY 509 510\nPULSE 609 1 3", 999)

    first = "EVENT 1 100 top:0:100:7 bottom:2:100:8 bottom:3:104:9"
    second = "EVENT 2 600 bottom:0:600:2 top:1:609:3"
    expect send("physicist", "EVENTS 1") == "OK 2\n{first}\n{second}"
    expect send("physicist", "EVENTS 1 1") == "OK 1\n{second}"
    expect send("physicist", "EVENTS 1 2") == "OK 0"
    expect send("physicist", "EVENTS 1 9223372036854775807") == "OK 0"
    expect send("physicist", "EVENTS 2") == "ERR missing"
    expect status("CANDIDATES") == "CANDIDATES accepted=2 rejected=2"
  })
}

test "whatever fails, a report that's sent again if it wasn't saved counts exactly once" {
  with_three_streams(() => {
    report("top", "PULSE 100 0 7", 200)
    report("muon", "", 200)
    reply = simulate(() => send("bottom", "PULSE 101 0 8\nUPTO 200"))

    resumes_at = reconnect_board("bottom")
    expect resumes_at == "OK 200" or (resumes_at == "OK 0" and reply != "OK 200")
    if resumes_at == "OK 0" { report("bottom", "PULSE 101 0 8", 200) }
    totals = "length=171 live=112 dead=59 veto=0 blind=50 holdoff=9"
    expect_outcome(totals, ["EVENT 1 100 top:0:100:7 bottom:0:101:8"])
  })
}

test "boards that report at once all get into the event" {
  with_three_streams(() => {
    simulate(only: [], () => {
      _ = tasks.map(["top", "bottom", "muon"], board => {
        report(board, if board == "muon" { "" } else { "PULSE 100 0 7" }, 200)
      })
    })

    expect_events(["EVENT 1 100 top:0:100:7 bottom:0:100:7"])
  })
}

// ## Ending

test "a lost connection holds events back until the operator drops its board" {
  with_three_streams(() => {
    report("top", "PULSE 100 0 5\nPULSE 101 1 5", 1_009)
    report("muon", "", 1_029)
    close("bottom")
    wait(10s)
    expect_events([])

    expect send("operator", "DROP 1 bottom") == "OK"
    totals = "length=1000 live=941 dead=59 veto=0 blind=50 holdoff=9"
    expect_outcome(totals, ["EVENT 1 100 top:0:100:5 top:1:101:5"])
    expect status("BOARD bottom") == "BOARD bottom:detector:4 left reported=0"
    expect connect_board("bottom") == "ERR left"
  })
}

test "nothing is accepted, and no time is live, once the shield is gone" {
  with_three_streams(() => {
    report("muon", "", 500)
    expect send("muon", "LEAVE") == "OK"
    report("top", "PULSE 471 0 5\nPULSE 471 1 5", 1_009)
    report("bottom", "", 1_009)
    expect_outcome("length=1000 live=421 dead=579 veto=0 blind=579 holdoff=0", [], rejected: 1)
  })
}

test "a run ends at the furthest report once every board has left, and the next one starts afresh" {
  with_three_streams(() => {
    report("top", "PULSE 100 0 5\nPULSE 101 1 5\nPULSE 599 0 5", 600)
    report("bottom", "", 400)
    report("muon", "", 1_000)
    leave(["top", "bottom", "muon"])

    // With no detector board after 600, it's blind from 591.
    expect status("TIME") == "TIME length=1000 live=532 dead=468 veto=0 blind=459 holdoff=9"

    expect send("operator", start_run) == "OK 2"
    expect_events([], run: 2)
    expect_events(["EVENT 1 100 top:0:100:5 top:1:101:5"])
    expect send("operator", "STOP 1") == "OK"
    expect status("RUN").starts_with("RUN 2 running")
  })
}

test "STOP keeps every confirmed report, and refuses later ones" {
  with_three_streams(() => {
    report("top", "PULSE 100 0 5\nPULSE 101 1 5", 200)
    report("bottom", "", 110)
    report("muon", "", 200)
    expect send("operator", "STOP 1") == "OK"
    expect send("bottom", "PULSE 112 0 5\nUPTO 200") == "ERR left"
    expect_events(["EVENT 1 100 top:0:100:5 top:1:101:5"])
  })
}

test "a report that races with STOP is either confirmed and counted, or refused" {
  with_three_streams(() => {
    report("top", "PULSE 100 0 5", 200)
    report("muon", "", 200)
    (reply, _) = simulate(
      only: [],
      () => tasks.all(
        () => send("bottom", "PULSE 102 0 5\nUPTO 200"),
        () => send("operator", "STOP 1"),
      ),
    )

    outcome = (reply, send("physicist", "EVENTS 1"))
    expect outcome == ("OK 200", "OK 1\nEVENT 1 100 top:0:100:5 bottom:0:102:5")
      or outcome == ("ERR left", "OK 0")
  })
}

test "a board can't leave with unconfirmed records, or from a stale connection" {
  with_three_streams(() => {
    expect send("top", "PULSE 1 0 5\nLEAVE") == "ERR unfinished"
    sign_in("twin", "bottom")
    expect send("twin", "STREAM 1\nUPTO 9") == "OK 0\nOK 9"
    expect send("bottom", "LEAVE") == "ERR stale"
    expect not status("BOARD").contains("left")
  })
}

test "only the operator can drop a board or stop a run" {
  with_three_streams(() => {
    sign_in("board", "top")
    for client in ["board", "stranger"] {
      expect send(client, "DROP 1 muon\nSTOP 1") == "ERR denied\nERR denied"
    }

    expect send("operator", "DROP 1 spare\nSTOP 2") == "ERR missing\nERR missing"
    expect not status("BOARD").contains("left")
  })
}

test "a run's early vetoes don't reach the next run, and removing them spares that run's own" {
  with_run("a:detector:4 s:shield:2", () => {
    first_report("s", "PULSE 28 0 9", 1_000)
    stop_run()
    expect send("operator", "START {short_trigger} a:detector:4 t:shield:2") == "OK 2"
    sign_in("t", "t")
    expect send("t", "STREAM 2\nPULSE 5 0 9\nUPTO 1000") == "OK 0\nOK 1000"
    wait(1s)

    expect send("operator", "STOP 2") == "OK"
    expect status("TIME") == "TIME length=1000 live=0 dead=1000 veto=56 blind=944 holdoff=0"
  })
}

// ## Stopping while a board lags

fn report_fast_board() {
  first_report("a", "PULSE 100 0 5\nPULSE 800 0 5\nPULSE 801 1 5", 1_000)
}

const event_at_100 = "EVENT 1 100 a:0:100:5 b:0:103:5"

fn report_both_boards() {
  report_fast_board()
  first_report("b", "PULSE 103 0 5", 400)
}

fn expect_slow_board_cut_off() {
  totals = "length=1000 live=382 dead=618 veto=0 blind=609 holdoff=9"
  expect_outcome(totals, [event_at_100], rejected: 1)
  expect status("BOARD b") == "BOARD b:detector:4 left reported=400"
}

test "after STOP, the time that a slower detector board never reported is blind" {
  with_run(a_and_b, () => {
    report_both_boards()
    for _ in 0..2 {
      stop_run()
      expect_slow_board_cut_off()
    }

    restart_after(:power_loss)
    expect_slow_board_cut_off()
  })
}

test "STOP doesn't make the absence of a board that had left blind" {
  with_run(a_and_b, () => {
    report_both_boards()
    (sender, line) = each(("operator", "DROP 1 b"), ("b", "LEAVE"))
    expect send(sender, line) == "OK"
    stop_run()
    totals = "length=1000 live=973 dead=27 veto=0 blind=9 holdoff=18"
    expect_outcome(totals, [event_at_100, "EVENT 2 800 a:0:800:5 a:1:801:5"])
  })
}

test "STOP keeps a candidate only if the slower board had reported all of its window" {
  with_run(a_and_b, () => {
    time = each(390, 391)
    first_report("a", "PULSE {time} 0 5\nPULSE 399 1 5", 1_000)
    first_report("b", "", 400)
    stop_run()

    totals = "length=1000 live=391 dead=609 veto=0 blind=609 holdoff=0"
    if time == 390 {
      expect_outcome(totals, ["EVENT 1 390 a:0:390:5 a:1:399:5"])
    } else {
      expect_outcome(totals, [], rejected: 1)
    }
  })
}

test "STOP tells a board that it cuts off from one that left earlier" {
  with_run("{a_and_b} c:detector:4", () => {
    first_report("c", "", 200)
    expect send("c", "LEAVE") == "OK"
    report_both_boards()
    stop_run()
    expect_slow_board_cut_off()
  })
}

test "a veto still comes first in the time that STOP makes blind" {
  with_run("{a_and_b} s:shield:1", () => {
    first_report("s", "PULSE 500 0 9", 1_029)
    report_both_boards()
    stop_run()
    totals = "length=1029 live=332 dead=697 veto=80 blind=608 holdoff=9"
    expect_outcome(totals, [event_at_100], rejected: 1)
  })
}

test "a run that's stopped before a detector board connects has no live time" {
  with_run(a_and_b, () => {
    report_fast_board()
    stop_run()
    expect_outcome("length=1000 live=0 dead=1000 veto=0 blind=1000 holdoff=0", [], rejected: 1)
  })
}

test "a crash, a DROP or another STOP while the run is ending doesn't change what STOP comes to" {
  with_run(a_and_b, () => {
    // These pairs take ten batches to settle, and b's report ends in the last.
    pairs = List.filled_by(50_000, i => "PULSE {20 * i} 0 5\nPULSE {20 * i} 1 5")
    first_report("a", pairs.join("\n"), 1_000_000)
    set_disk_fault(:slow(1s))
    first_report("b", "", 950_000)
    expect send("operator", "STOP 1") == "OK"
    if each(none, some("DROP 1 b"), some("STOP 1")) is some(line) {
      expect send("operator", line) == "OK"
    }

    expect status("RUN").starts_with("RUN 1 ending ") and status("TIME").contains(" blind=0 ")
    restart_after(:power_loss)
    wait(1s)
    expect status("RUN").starts_with("RUN 1 ended ")
    expect status("TIME")
      == "TIME length=1000000 live=522491 dead=477509 veto=0 blind=50009 holdoff=427500"
    expect status("CANDIDATES") == "CANDIDATES accepted=47500 rejected=2500"
  })
}

// ## Connections

test "whichever write goes unconfirmed, what STATUS then tells its sender turns out to be true" {
  with_three_streams(() => {
    (sender, line) = each(
      ("operator", start_run),
      ("operator", "DROP 1 top"),
      ("operator", "STOP 1"),
      ("operator", "MASK 1 top 0 5"),
      ("top", "UPTO 100"),
      ("top", "LEAVE"),
    )

    if line == start_run { expect send("operator", "STOP 1") == "OK" }
    fault: DiskFault = each(:slow(2s), :full, :error)
    set_disk_fault(fault)
    expect not write_bytes(sender, "{line}\n", 500ms).bytes().starts_with("OK")
    close(sender)
    sign_in(sender, sender)
    told = send(sender, "STATUS")

    set_disk_fault(:ok)
    wait(10s)
    power_loss()
    start([])

    // Nobody can tell what a failing disk has kept.
    expect told == send("physicist", "STATUS") or (fault is :error and told == "ERR down")
  })
}

test "a wrong token closes the connection" {
  with_server(() => {
    reply = write_bytes("stranger", "AUTH guess\nAUTH {token_of("operator")}\n", 10s)
    expect reply.bytes() == "ERR token that token isn't known\n"
    expect reply.is_closed()
  })
}

test "a line that isn't a command closes the connection, and the lines after it aren't run" {
  with_server(() => {
    reply = write_bytes("stranger", "HELLO\nAUTH {token_of("operator")}\n{start_run}\n", 1s)
    expect reply.bytes() == "ERR unknown that isn't a command here\n"
    expect reply.is_closed()
    expect send("operator", start_run) == "OK 1"
  })
}

test "a shutdown doesn't wait for an idle client" {
  with_run(three_boards, () => {
    since = checkpoint()
    send_sigterm()
    expect since.exit_codes() == [0]
    elapsed_ms = checkpoint().at - since.at
    expect elapsed_ms < 1000
  })
}

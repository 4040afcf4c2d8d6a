// When time is settled, and the totals and events that a physicist then reads.
import tasks
import server/scenarios { set_disk_fault, wait }
import ../state
import ./steps {
  expect_events, expect_outcome, first_report, leave, reconnect_board, report, restart_after, send,
  status, with_run, with_three_streams,
}

with scenarios

// ## Settling

test "an event waits for every board to pass its window, and for the shield to pass its margin" {
  with_three_streams(() => {
    report("top", "PULSE 100 0 5\nPULSE 101 1 5", 1_000)
    report("bottom", "", 109)
    report("muon", "", 130)
    expect status("CANDIDATES") == "CANDIDATES accepted=0 rejected=0"
    report("bottom", "", 110)
    expect status("CANDIDATES") == "CANDIDATES accepted=1 rejected=0"

    report("bottom", "PULSE 500 0 5\nPULSE 501 1 5", 1_000)
    report("muon", "", 529)
    expect status("CANDIDATES") == "CANDIDATES accepted=1 rejected=0"
    report("muon", "PULSE 529 0 5", 530)
    expect status("CANDIDATES") == "CANDIDATES accepted=1 rejected=1"
  })
}

test "STATUS accounts for every nanosecond" {
  with_three_streams(() => {
    report("top", "PULSE 100 0 5\nPULSE 101 1 5\nBUSY 700 720", 1_100)
    report("bottom", "", 1_200)
    report("muon", "PULSE 300 0 5\nPULSE 310 1 5\nBUSY 900 910", 1_029)

    // Vetoes cover 271..361. It's blind in 0..50, 691..720 and 871..960.
    expect send("physicist", "STATUS 1") == """
      OK 6
      RUN 1 running window=10 threshold=2 before=20 after=50
      TIME length=1000 live=733 dead=267 veto=90 blind=168 holdoff=9
      CANDIDATES accepted=1 rejected=0
      BOARD top:detector:4 active reported=1100
      BOARD bottom:detector:4 active reported=1200
      BOARD muon:shield:2 active reported=1029
      """
    expect send("physicist", "STATUS 2") == "ERR missing"
  })
}

test "a veto that reaches back before the run still counts" {
  with_three_streams(() => {
    report("muon", "PULSE 5 0 5", 129)
    for board in ["top", "bottom"] { report(board, "", 200) }
    expect status("TIME") == "TIME length=100 live=44 dead=56 veto=56 blind=0 holdoff=0"
  })
}

test "a backlog of more than one batch is settled in the background, even after a power failure" {
  with_three_streams(() => {
    size = state.usual_batch_size + 1_000
    report("top", List.filled_by(size, i => "PULSE {100 + 10 * i} 0 5").join("\n"), 1_000_009)
    report("bottom", "PULSE {95 + 10 * size} 0 5", 1_000_009)
    set_disk_fault(:slow(1s))
    report("muon", "", 1_000_029)
    expect status("CANDIDATES") == "CANDIDATES accepted=0 rejected=0"

    restart_after(:power_loss)
    wait(1s)
    expect status("CANDIDATES") == "CANDIDATES accepted=1 rejected=0"
    expect status("TIME") == "TIME length=1000000 live=999941 dead=59 veto=0 blind=50 holdoff=9"
  })
}

// ## Events

test "an event merges the boards' pulses, and those near a veto or a busy period are left out" {
  with_three_streams(() => {
    report(
      "bottom",
      "PULSE 104 3 9\nPULSE 100 2 8\nPULSE 300 0 1\nPULSE 500 0 1\nPULSE 600 0 2",
      999,
    )
    report("muon", "PULSE 250 1 1", 999)
    report("top", "PULSE 100 0 7\nPULSE 300 0 1\nPULSE 500 0 1\nBUSY 509 510\nPULSE 609 1 3", 999)

    first = "EVENT 1 100 top:0:100:7 bottom:2:100:8 bottom:3:104:9"
    second = "EVENT 2 600 bottom:0:600:2 top:1:609:3"
    expect send("physicist", "EVENTS 1") == "OK 2\n{first}\n{second}"
    expect send("physicist", "EVENTS 1 1") == "OK 1\n{second}"
    expect send("physicist", "EVENTS 1 2") == "OK 0"
    expect send("physicist", "EVENTS 1 9223372036854775807") == "OK 0"
    expect send("physicist", "EVENTS 2") == "ERR missing"
    expect status("CANDIDATES") == "CANDIDATES accepted=2 rejected=2"
  })
}

test "a page of events ends with the one that brings it to 10,000 pulses" {
  with_run("a:detector:4", () => {
    pairs = List.filled_by(5_001, i => "PULSE {20 * i} 0 1\nPULSE {20 * i} 1 1")
    first_report("a", pairs.join("\n"), 101_000)
    leave(["a"])

    for request in ["EVENTS 1", "EVENTS 1 1"] {
      expect send("physicist", request).starts_with("OK 5000\n")
    }

    expect send("physicist", "EVENTS 1 5000") == "OK 1\nEVENT 5001 100000 a:0:100000:1 a:1:100000:1"
  })
}

test "whatever fails, a report that's sent again if it wasn't saved counts exactly once" {
  with_three_streams(() => {
    report("top", "PULSE 100 0 7", 200)
    report("muon", "", 200)
    reply = simulate(() => send("bottom", "PULSE 101 0 8\nUPTO 200"))

    resumes_at = reconnect_board("bottom")
    expect resumes_at == "OK 200" or (resumes_at == "OK 0" and reply != "OK 200")
    if resumes_at == "OK 0" { report("bottom", "PULSE 101 0 8", 200) }
    totals = "length=171 live=112 dead=59 veto=0 blind=50 holdoff=9"
    expect_outcome(totals, ["EVENT 1 100 top:0:100:7 bottom:0:101:8"])
  })
}

test "boards that report at once all get into the event" {
  with_three_streams(() => {
    simulate(only: [], () => {
      _ = tasks.map(["top", "bottom", "muon"], board => {
        report(board, if board == "muon" { "" } else { "PULSE 100 0 7" }, 200)
      })
    })

    expect_events(["EVENT 1 100 top:0:100:7 bottom:0:100:7"])
  })
}

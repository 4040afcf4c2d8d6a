// Which of a board's reports are confirmed, and where it resumes.
import tasks
import server/scenarios { set_disk_fault, wait, write_bytes }
import ../density
import ./steps {
  a_and_b, connect_board, expect_outcome, first_report, reconnect_board, report, restart_after,
  send, sign_in, status, stop_run, with_run, with_three_streams,
}

with scenarios

test "a board resumes from its last confirmed report, even after a power failure" {
  with_three_streams(() => {
    expect send("top", "PULSE 70 1 5\nBUSY 10 20\nUPTO 100\nUPTO 100\nPULSE 100 0 5")
      == "OK 100\nOK 100"
    expect reconnect_board("top") == "OK 100"

    restart_after(:power_loss)
    expect reconnect_board("top") == "OK 100"
    expect reconnect_board("bottom") == "OK 0"
  })
}

test "a board that reconnects while its last report is being saved resumes after that report" {
  with_three_streams(() => {
    set_disk_fault(:slow(2s))
    expect write_bytes("top", "PULSE 70 1 5\nUPTO 100\n", 500ms).bytes() == ""
    expect reconnect_board("top") == "OK 100"
    report("top", "", 200)
  })
}

test "a bad line discards its whole report, and closes the connection" {
  with_three_streams(() => {
    report("top", "", 100)
    for (lines, rejection) in [
      ("PULSE 99 0 1", "outside"),
      ("PULSE 200 0 1", "outside"),
      ("PULSE 150 4 1", "channel"),
      ("PULSE 150 0", "bad"),
      ("PULSE 150 0 4294967296", "bad"),
      ("BUSY 99 150", "outside"),
      ("BUSY 150 201", "outside"),
      ("BUSY 150 150", "backward"),
      ("UPTO 99", "backward"),
      ("UPTO 1000000000000000001", "bad"),
      ("STREAM 1", "unknown"),
    ] {
      expect send("top", "{lines}\nUPTO 200\nUPTO 300") == "ERR {rejection}"
      expect reconnect_board("top") == "OK 100"
    }
  })
}

test "a report of over an hour is refused whole, and closes the connection" {
  with_run(a_and_b, () => {
    for board in ["a", "b"] { first_report(board, "", 1_000) }
    wild = each(3_600_000_001_001, 1_000_000_000_000_000_000)
    reply = write_bytes("a", "PULSE 1500 0 5\nPULSE 1501 1 5\nUPTO {wild}\n", 10s)
    expect reply.bytes() == "ERR far a report covers more than an hour\n"
    expect reply.is_closed()
    expect reconnect_board("a") == "OK 1000"

    for board in ["a", "b"] { report(board, "", 3_600_000_001_000) }
    stop_run()
    expect_outcome("length=3600000001000 live=3600000000991 dead=9 veto=0 blind=9 holdoff=0", [])
  })
}

test "a board that was busy for its first two hours catches up by several reports" {
  with_run(a_and_b, () => {
    expect connect_board("a") == "OK 0"
    expect send("a", "BUSY 0 7200000000000\nUPTO 7200000000000") == "ERR far"
    expect reconnect_board("a") == "OK 0"

    report("a", "BUSY 0 3600000000000", 3_600_000_000_000)
    report("a", "BUSY 3600000000000 7200000000000", 7_200_000_000_000)
    report("a", "", 7_200_000_001_000)
    expect connect_board("b") == "OK 0"
    for to in [3_600_000_000_000, 7_200_000_000_000, 7_200_000_001_000] { report("b", "", to) }
    stop_run()
    expect status("TIME")
      == "TIME length=7200000001000 live=991 dead=7200000000009 veto=0 blind=7200000000009 holdoff=0"
  })
}

test "a board that's over its share of a window can report that it was busy instead" {
  with_three_streams(() => {
    share = density.max_per_slot / 3
    report("top", List.filled_by(share, _ => "PULSE 100 0 5").join("\n"), 101)
    expect send("top", "PULSE 109 0 5\nUPTO 110") == "ERR dense"
    expect reconnect_board("top") == "OK 101"
    report("top", "BUSY 109 110\nPULSE 110 0 5", 111)
  })
}

test "a board that's over its share of busy periods can still report that it was busy" {
  with_three_streams(() => {
    share = density.max_per_slot / 3
    report("top", List.filled_by(share, _ => "BUSY 100 101").join("\n"), 101)
    expect send("top", "BUSY 101 110\nUPTO 110") == "ERR dense"
    expect reconnect_board("top") == "OK 101"
    expect send("top", "BUSY 101 111\nBUSY 101 111\nUPTO 111") == "ERR dense"
    expect reconnect_board("top") == "OK 101"

    // It's blind in 0..50 and 91..111.
    report("top", "BUSY 101 111", 111)
    for board in ["top", "bottom", "muon"] { report(board, "", 229) }
    wait(5s)  // That backlog is more than one batch.
    expect status("TIME") == "TIME length=200 live=130 dead=70 veto=0 blind=70 holdoff=0"
  })
}

test "when two connections report the same time for a board, only one counts" {
  with_three_streams(() => {
    sign_in("twin", "top")
    expect send("twin", "STREAM 1") == "OK 0"
    replies = simulate(only: [], () => tasks.map(["top", "twin"], name => send(name, "UPTO 50")))
    expect replies.sorted() == ["ERR stale", "OK 50"]
  })
}

test "only a run's own boards can report to it" {
  with_three_streams(() => {
    expect send("stranger", "STREAM 1") == "ERR denied"
    expect send("stranger", "UPTO 5") == "ERR unknown"
    expect send("operator", "STREAM 1") == "ERR denied"
    expect connect_board("spare") == "ERR missing"
    sign_in("early", "top")
    expect send("early", "STREAM 2") == "ERR missing"
  })
}

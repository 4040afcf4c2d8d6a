// Connections and shutdown. The scenes about runs are in scenes/, by topic.
import server/scenarios {
  checkpoint, close, DiskFault, power_loss, send_sigterm, set_disk_fault, start, wait, write_bytes,
}
import ./scenes/steps {
  expect_outcome, first_report, leave, reconnect_board, report, send, sign_in, start_run, status,
  three_boards, token_of, with_run, with_server, with_three_streams,
}

with scenarios

test "whichever write goes unconfirmed, what STATUS then tells its sender turns out to be true" {
  with_three_streams(() => {
    (sender, line) = each(
      ("operator", start_run),
      ("operator", "DROP 1 top"),
      ("operator", "STOP 1"),
      ("operator", "MASK 1 top 0 5"),
      ("top", "UPTO 100"),
      ("top", "LEAVE"),
    )

    if line == start_run { expect send("operator", "STOP 1") == "OK" }
    fault: DiskFault = each(:slow(2s), :full, :error)
    set_disk_fault(fault)
    expect not write_bytes(sender, "{line}\n", 500ms).bytes().starts_with("OK")
    close(sender)
    sign_in(sender, sender)
    told = send(sender, "STATUS")

    set_disk_fault(:ok)
    wait(10s)
    power_loss()
    start([])

    // Nobody can tell what a failing disk has kept.
    expect told == send("physicist", "STATUS") or (fault is :error and told == "ERR down")
  })
}

test "a second AUTH replaces the first" {
  with_run("a:detector:4", () => {
    sign_in("operator", "a")
    expect send("operator", "STOP 1") == "ERR denied"
    expect send("operator", "STREAM 1") == "OK 0"
  })
}

test "a line that's too long closes the connection, and its report is discarded" {
  with_run("a:detector:4", () => {
    first_report("a", "", 100)
    reply = write_bytes("a", "PULSE 150 0 1\n{"x".repeat(8_193)}\n", 10s)
    expect reply.bytes() == "ERR long that line is too long\n"
    expect reply.is_closed()

    expect reconnect_board("a") == "OK 100"
    report("a", "PULSE 151 1 1", 1_000)
    leave(["a"])
    expect_outcome("length=1000 live=991 dead=9 veto=0 blind=9 holdoff=0", [])
  })
}

test "a connection that's silent for a minute is closed, and its board stays active" {
  with_run("a:detector:4", () => {
    first_report("a", "", 100)
    expect not write_bytes("a", "", 59s).is_closed()
    reply = write_bytes("a", "", 2s)
    expect reply.bytes() == "" and reply.is_closed()

    expect status("BOARD") == "BOARD a:detector:4 active reported=100"
    expect reconnect_board("a") == "OK 100"
  })
}

test "a wrong token closes the connection" {
  with_server(() => {
    reply = write_bytes("stranger", "AUTH guess\nAUTH {token_of("operator")}\n", 10s)
    expect reply.bytes() == "ERR token that token isn't known\n"
    expect reply.is_closed()
  })
}

test "a line that isn't a command closes the connection, and the lines after it aren't run" {
  with_server(() => {
    reply = write_bytes("stranger", "HELLO\nAUTH {token_of("operator")}\n{start_run}\n", 1s)
    expect reply.bytes() == "ERR unknown that isn't a command here\n"
    expect reply.is_closed()
    expect send("operator", start_run) == "OK 1"
  })
}

test "a shutdown doesn't wait for an idle client" {
  with_run(three_boards, () => {
    since = checkpoint()
    send_sigterm()
    expect since.exit_codes() == [0]
    elapsed_ms = checkpoint().at - since.at
    expect elapsed_ms < 1000
  })
}

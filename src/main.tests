// Connections and shutdown. The scenes about runs are in scenes/, by topic.
import server/scenarios {
  checkpoint, close, DiskFault, power_loss, send_sigterm, set_disk_fault, start, wait, write_bytes,
}
import ./scenes/steps {
  send, sign_in, start_run, three_boards, token_of, with_run, with_server, with_three_streams,
}

with scenarios

test "whichever write goes unconfirmed, what STATUS then tells its sender turns out to be true" {
  with_three_streams(() => {
    (sender, line) = each(
      ("operator", start_run),
      ("operator", "DROP 1 top"),
      ("operator", "STOP 1"),
      ("operator", "MASK 1 top 0 5"),
      ("top", "UPTO 100"),
      ("top", "LEAVE"),
    )

    if line == start_run { expect send("operator", "STOP 1") == "OK" }
    fault: DiskFault = each(:slow(2s), :full, :error)
    set_disk_fault(fault)
    expect not write_bytes(sender, "{line}\n", 500ms).bytes().starts_with("OK")
    close(sender)
    sign_in(sender, sender)
    told = send(sender, "STATUS")

    set_disk_fault(:ok)
    wait(10s)
    power_loss()
    start([])

    // Nobody can tell what a failing disk has kept.
    expect told == send("physicist", "STATUS") or (fault is :error and told == "ERR down")
  })
}

test "a wrong token closes the connection" {
  with_server(() => {
    reply = write_bytes("stranger", "AUTH guess\nAUTH {token_of("operator")}\n", 10s)
    expect reply.bytes() == "ERR token that token isn't known\n"
    expect reply.is_closed()
  })
}

test "a line that isn't a command closes the connection, and the lines after it aren't run" {
  with_server(() => {
    reply = write_bytes("stranger", "HELLO\nAUTH {token_of("operator")}\n{start_run}\n", 1s)
    expect reply.bytes() == "ERR unknown that isn't a command here\n"
    expect reply.is_closed()
    expect send("operator", start_run) == "OK 1"
  })
}

test "a shutdown doesn't wait for an idle client" {
  with_run(three_boards, () => {
    since = checkpoint()
    send_sigterm()
    expect since.exit_codes() == [0]
    elapsed_ms = checkpoint().at - since.at
    expect elapsed_ms < 1000
  })
}

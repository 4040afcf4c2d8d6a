// Starting a run.
import tasks
import server/scenarios { close, set_disk_fault, write_bytes }
import ./steps { restart_after, send, sign_in, start_run, three_boards, with_run, with_server }

with scenarios

test "one run is open at a time, even after a power failure" {
  with_run(three_boards, () => {
    expect send("operator", start_run) == "ERR running"

    restart_after(:power_loss)
    expect send("operator", start_run) == "ERR running"
  })
}

test "an operator whose reply to START was lost learns from STATUS that the run began" {
  with_server(() => {
    set_disk_fault(:slow(2s))
    expect write_bytes("operator", "{start_run}\n", 500ms).bytes() == ""
    close("operator")
    sign_in("operator", "operator")
    expect send("operator", "STATUS").starts_with("OK 6\nRUN 1 running")
  })
}

test "when two clients start a run at once, only one succeeds" {
  with_server(() => {
    for i in 0..2 { sign_in("operator-{i}", "operator") }
    replies = simulate(only: [], () => tasks.map_index(2, i => send("operator-{i}", start_run)))
    expect replies.sorted() == ["ERR running", "OK 1"]
  })
}

test "a run that makes no sense is refused" {
  with_server(() => {
    for (arguments, rejection) in [
      ("window=0 threshold=2 before=0 after=0 top:detector:4", "bad"),
      ("window=9 threshold=1 before=0 after=0 top:detector:4", "bad"),
      ("window=9 threshold=2 before=-1 after=0 top:detector:4", "bad"),
      ("window=9 threshold=2 after=0 before=0 top:detector:4", "bad"),
      ("window=9 threshold=2 before=0 after=0 top:detector:257", "bad"),
      ("window=9 threshold=2 before=0 after=0 top:camera:4", "bad"),
      ("window=9 threshold=2 before=0 after=0 Top:detector:4", "bad"),
      ("window=9 threshold=2 before=0 after=0", "boards"),
      ("window=9 threshold=2 before=0 after=0 top:detector:4 top:shield:4", "boards"),
      ("window=9 threshold=5 before=0 after=0 top:detector:4 muon:shield:4", "boards"),
      ("window=9 threshold=2 before=0 after=0 tpo:detector:4", "tokenless"),
      ("window=9 threshold=2 before=0 after=0 operator:detector:4", "tokenless"),
    ] {
      expect send("operator", "START {arguments}") == "ERR {rejection}"
    }
  })
}

test "only the operator can start a run" {
  with_server(() => {
    expect send("stranger", start_run) == "ERR denied"
    sign_in("board", "top")
    expect send("board", start_run) == "ERR denied"
  })
}

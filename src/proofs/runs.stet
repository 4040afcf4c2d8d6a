// Lemmas about a run's dead time.
part of runs

spec fn Run.leaves_gap(self, board: Board, time: Int) -> Bool {
  last = time + @trigger.window - 1
  match board.role {
    :shield => time < @trigger.after or has_left(board, last + @trigger.before)
    :detector => has_left(board, last) and channels_at(@boards, board.reported) < @trigger.threshold
  }
}

// Channels only go away, so there are too few from the moment that some board leaves.
proof fn gaps_are_unwatched(run: Run, time: Int) {
  claim is_unwatched(run.boards, run.trigger, time)
    == any board in run.boards { run.leaves_gap(board, time) }

  last = time + run.trigger.window - 1
  prove every board in run.boards {
    if has_left(board, last) {
      channels_at(run.boards, last) <= channels_at(run.boards, board.reported)
    }
  }

  if run.boards.filter(board => has_left(board, last)).max_by(board => board.reported)
      is some(latest) {
    prove channels_at(run.boards, last) == channels_at(run.boards, latest.reported)
  }
}

proof fn counts_agree(run: Run, entries: [Entry], readout: Readout, to: Time) {
  require readout.pulses == pulses_in(entries) and readout.vetoes == vetoes_in(entries)
  require every time in 0..end_of_time {
    covers(readout.blinds, time)
      == (covers(blinds_in(entries), time) or is_unwatched(run.boards, run.trigger, time))
  }

  spec from = run.ledger.length
  spec times = range_list(from, to)
  spec vetoes = readout.vetoes + [Span { from, to: run.ledger.veto_until }]
  spec blinds = readout.blinds + [Span { from, to: run.ledger.blind_until }]
  claim times.count(time => run.is_vetoed(entries, time)) == count_covered(vetoes, from, to)
  claim times.count(time => run.is_vetoed(entries, time) or run.is_blind(entries, time))
    == count_covered(vetoes + blinds, from, to)
  claim times.count(time => run.is_live(entries, time))
    == times.count(time => run.ledger.is_live(run.trigger, readout, time))

  count_same(times, time => run.is_vetoed(entries, time), time => covers(vetoes, time))
  count_same(
    times,
    time => run.is_vetoed(entries, time) or run.is_blind(entries, time),
    time => covers(vetoes + blinds, time),
  )
  count_same(
    times,
    time => run.is_live(entries, time),
    time => run.ledger.is_live(run.trigger, readout, time),
  )
}

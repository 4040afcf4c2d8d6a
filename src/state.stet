// The stored data. A change edits a draft of it, which is discarded if the change fails.
import server/saved_state
import server/store
import ./backlog { Backlog }
import ./rejection { Rejection }
import ./reports { Report }
import ./runs { Run }

pub type State {
  // Runs are numbered from 1. All but the latest have ended.
  runs: store.Table<Int, Run> = store.Table(),
  backlog: Backlog = Backlog(),  // the latest run's
}

pub State is store.Tables

pub const database = saved_state.Database<State>.new()

pub State is saved_state.Stored {
  fn rules(_before: State, _after: State, edit _tx: saved_state.Tx) {}
}

pub fn State.latest_run(self) -> Int { @runs.size() }

pub fn State.run(self, number: Int) -> Run { @runs.get(number) else fail Rejection.missing }

// Returns the new run's number.
pub fn State.start(edit self, take run: Run) -> Int {
  if @runs.get(@latest_run()) is some(last) and not last.has_ended() { fail Rejection.running }
  number = @latest_run() + 1
  @runs.insert(number, run)
  number
}

pub fn State.report(edit self, number: Int, board: Str, report: Report) {
  var run = @run(number)
  @backlog.add(run.accept(board, report))
  @runs.put(number, run)
}

// The stored data. A change edits a draft of it, which is discarded if the change fails.
import server/saved_state
import server/store
import ./rejection { Rejection }
import ./runs { Run }

pub type State {
  // Runs are numbered from 1. All but the latest have ended.
  runs: store.Table<Int, Run> = store.Table(),
}

pub State is store.Tables

pub const database = saved_state.Database<State>.new()

pub State is saved_state.Stored {
  fn rules(_before: State, _after: State, edit _tx: saved_state.Tx) {}
}

pub fn State.latest_run(self) -> Int { @runs.size() }

// Returns the new run's number.
pub fn State.start(edit self, take run: Run) -> Int {
  if @runs.get(@latest_run()) is some(last) and not last.has_ended() { fail Rejection.running }
  number = @latest_run() + 1
  @runs.insert(number, run)
  number
}

// Settles the backlog that builds up while one board lags behind the others.
import tasks
import server/rules
import ./state { database, State }

// Each report or departure settles one batch itself, if that's cheap. This does the rest, and
// carries on after a restart. It also removes the early vetoes once they're settled.
pub fn catch_up() {
  while tasks.sleep(100ms) is :woke {
    while database.state().can_settle() {
      // Reports gather first, so that a crowded span isn't rewritten for each of them.
      if database.state().is_creeping() and tasks.sleep(1s) is not :woke { return }

      if attempt("settle the backlog", state => state.settle_batch()) is :canceled { return }
    }

    if database.state().needs_sweep()
        and attempt("remove the settled early vetoes", state => state.sweep()) is :canceled {
      return
    }
  }
}

type Attempt = saved | failed | canceled

// If the change fails, this logs why and pauses, so that the caller can simply try again.
fn attempt(job: LogLine, apply: fn(edit State)) -> Attempt {
  database.change(rules.no_caller(), (state, _) => apply(edit state)) catch e {
    if tasks.is_canceled() { return :canceled }
    Log.line("can't {job} yet: {e}")
    return if tasks.sleep(5s) is :woke { :failed } else { :canceled }
  }

  :saved
}

// Settles the backlog that builds up while one board lags behind the others.
import tasks
import server/rules
import ./state { database }

// Each report or departure settles one batch itself, if that's cheap. This does the rest, and
// carries on after a restart. It also removes the early vetoes once they're settled.
pub fn catch_up() {
  while tasks.sleep(100ms) is :woke {
    while database.state().can_settle() {
      // Reports gather first, so that a crowded span isn't rewritten for each of them.
      if database.state().is_creeping() and tasks.sleep(1s) is not :woke { return }

      database.change(rules.no_caller(), (state, _) => state.settle_batch()) catch e {
        if tasks.is_canceled() { return }
        Log.line("can't settle the backlog yet: {e}")
        if tasks.sleep(5s) is not :woke { return }
      }
    }

    if database.state().needs_sweep() {
      database.change(rules.no_caller(), (state, _) => state.sweep()) catch e {
        if tasks.is_canceled() { return }
        Log.line("can't remove the settled early vetoes yet: {e}")
        if tasks.sleep(5s) is not :woke { return }
      }
    }
  }
}

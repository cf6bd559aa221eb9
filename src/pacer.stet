// Moves simulated time along with real time.
import tasks
import server/rules
import ./state { database }

// Simulated seconds to each real second.
pub type Speed = Int where 1 <= it <= 3_600

// Simulated time passes only as it's saved, so nothing that a client has seen is lost in a crash.
pub fn run(speed: Speed) {
  var due = Clock.monotonic() + 1s, is_stalled = false
  while tasks.sleep(due - Clock.monotonic()) is :woke {
    // Time that's lost to a slow disk or a busy machine isn't made up in a burst.
    due = max(due + 1s, Clock.monotonic())

    database.change(rules.no_caller(), (state, _) => state.run_for(speed)) catch failure {
      if not is_stalled {
        Log.line("the simulation is paused, as it can't be saved: {failure}")
      }

      is_stalled = true
      continue
    }

    if is_stalled { Log.line("the simulation is running again") }
    is_stalled = false
  }
}

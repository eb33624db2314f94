// The one way to change what's saved.
import error
import server/rules
import ./desk
import ./refusal { Refusal }
import ./state { database, State }

// Runs `apply` on a draft of the State, and returns once its edits are on disk. If it fails,
// they're discarded.
pub fn save<T: Copy + Owned>(apply: pure fn(edit State) -> T fails Refusal uses nothing) -> T {
  outcome = database.change(
    rules.no_caller(),
    (state, _) => apply(edit state),
  ) catch error.Error(failure) {
    Log.line("can't save a change: {failure}")
    fail Refusal.down
  }

  desk.changed.wake_all()
  desk.resolved.wake_all()
  outcome
}

// The one way to change what's saved.
import error
import server/rules
import server/saved_state
import ./desk
import ./refusal { Refusal }
import ./state { database, State }

// Runs `apply` on a draft of the State, and returns once its edits are on disk. If it fails,
// they're discarded. The store keeps some room in reserve, which is for stopping a rule.
pub fn save<T: Copy + Owned>(
  apply: pure fn(edit State) -> T fails Refusal uses nothing,
  may_use_reserve: Bool = false,
) -> T {
  claim if succeeds { saved_state.Database.change returned _ }

  outcome = database.change(rules.no_caller(), (state, tx) => {
    if may_use_reserve { tx.allow_when_full() }
    apply(edit state)
  }) catch error.Error(failure) {
    Log.line("can't save a change: {failure}")
    fail Refusal.down
  }

  desk.changed.wake_all()
  desk.resolved.wake_all()
  outcome
}

// The one way to change what's saved.
import error
import server/rules
import server/saved_state
import ./desk
import ./refusal { Refusal }
import ./state { Change, database, does_no_harm, is_carried_out, Outcome, State, stops_a_rule }

// Returns once the change is on disk. If the change is refused, its edits are discarded.
pub fn save(change: Change) -> Outcome {
  claim saved_state.Database.change.calls.size <= 1
  claim before State.apply(_, applied) { applied == change }
  claim if succeeds {
    saved_state.Database.change returned _ and State.apply returned result
  }

  outcome = database.change(rules.no_caller(), (state, tx) => {
    claim if succeeds {
      is_carried_out(change, old state, state) and does_no_harm(change, old state, state)
    }

    // The store keeps some room in reserve, which any change that stops a rule may use.
    claim if succeeds and stops_a_rule(old state, state) { saved_state.Tx.allow_when_full called }

    if state.is_retraction(change) { tx.allow_when_full() }
    state.apply(change)
  }) catch error.Error(failure) {
    Log.line("can't save a change: {failure}")
    fail Refusal.down
  }

  desk.changed.wake_all()
  desk.resolved.wake_all()
  outcome
}

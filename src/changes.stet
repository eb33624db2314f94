// The one way to change what's saved.
import error
import tasks
import server/rules
import server/saved_state
import ./desk
import ./refusal { Refusal }
import ./room
import ./state { Change, database, does_no_harm, is_carried_out, Outcome, State, stops_a_rule }

// Returns once the change is on disk. If the change is refused, its edits are discarded.
pub fn save(change: Change) -> Outcome {
  claim commit.calls.size <= 1
  claim before commit(made) { made == change }
  claim if succeeds { commit returned result }

  // If memory runs out, the change is stopped, and not her connection.
  outcome = tasks.isolated(() => commit(change)) catch tasks.StopReport(report) {
    Log.line("a change was stopped: {report}")
    fail Refusal.down
  }

  desk.changed.wake_all()
  desk.resolved.wake_all()
  outcome
}

fn commit(change: Change) -> Outcome {
  claim saved_state.Database.change.calls.size <= 1
  claim before State.apply(_, applied) { applied == change }
  claim if succeeds {
    saved_state.Database.change returned _ and State.apply returned result
  }

  fullness = room.fullness(database.state())
  database.change(rules.no_caller(), (state, tx) => {
    claim if succeeds {
      is_carried_out(change, old state, state) and does_no_harm(change, old state, state)
    }

    // The store keeps some room in reserve, which any change that stops a rule may use.
    claim if succeeds and stops_a_rule(old state, state) { saved_state.Tx.allow_when_full called }

    is_retraction = state.is_retraction(change)
    rows = state.size()
    outcome = state.apply(change)
    match room.grant_for(fullness, is_retraction, adds_row: state.size() > rows) {
      :ordinary => {}
      :from_reserve => tx.allow_when_full()
      :refused => {
        Log.line("can't save a change: there's no room for it in memory")
        fail Refusal.down
      }
    }

    outcome
  }) catch error.Error(failure) {
    Log.line("can't save a change: {failure}")
    fail Refusal.down
  }
}

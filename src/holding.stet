// How an answer that isn't saved yet holds a rule, which then answers nobody.
//
// It holds each approved rule that it contradicts. But her later word wins, so once it has got
// ERR down, it can't hold a rule that comes into use afterwards. The State's revision dates both
// moments: `failed_at` has the failure, and `State.approvals` the approval. Neither is saved, since
// a rule that was approved before the relay started is older than any unsaved answer.
part of state

// An answer that she has given, and that the State lacks.
pub data Unsaved { answer: Answer, stage: Stage }

// How far it has got. It begins as `saving`, and then goes between the other two until it's saved
// or she replaces it.
pub type Stage =
  | saving                    // Her own ANSWER is taking it to the disk.
  | failed(failed_at: Int)    // She got ERR down, at this revision of the State.
  | retrying(failed_at: Int)  // The relay is trying again by itself.

// Whether it holds this approved rule, which has this number.
pub fn Unsaved.holds(self, state: State, id: RuleId, rule: Rule) -> Bool {
  claim if state.entries.row(id) == Entry { rule, status: :approved } {
    result == state.is_holding(self, id)
  }

  if not rule.is_contradicted_by(@answer) { return false }
  match @stage {
    :saving => true
    :failed(failed_at) | :retrying(failed_at) =>
      not (state.approvals.get(id) is some(approved_at) and approved_at > failed_at)
  }
}

pub fn Unsaved.holds_any_rule(self, state: State) -> Bool {
  claim result == holds_a_rule(self, state)

  for row in state.entries.all() {
    entry = row.value()
    if entry.status is :approved and @holds(state, row.key(), entry.rule) { return true }
  }

  false
}

// Approves a rule that's listed. One that's approved already keeps its date, and so stays held.
fn State.put_into_use(edit self, id: RuleId, rule: Rule) {
  if @entries.get(id)?.status is not some(:approved) { @date_approval(id) }
  @entries.put(id, Entry { rule, status: :approved })
}

// The revision goes up by one as this change ends.
fn State.date_approval(edit self, id: RuleId) { @approvals.put(id, @revision + 1) }

// What the relay has learned, which is saved, and the rules that the store holds each change to.
part edits, holding, promises, queries

import server/saved_state
import server/store
import ./condition { is_end }
import ./refusal { Refusal }
import ./rule { applies, disagrees, Rule, would_give }
import ./words { Advice, Answer, Fact, Facts }

// Answers count from 1, in the order that she gave them.
pub type AnswerId = distinct Int

// A rule's number is never used again, so a late APPROVE can't approve a different one.
pub type RuleId = distinct Int

pub type Status =
  | proposed  // It's waiting for her decision. If she contradicts it, it's removed.
  | approved  // It answers customers.
  | suspended  // She had approved it, and then contradicted it.
  | rejected(last_answer: AnswerId)  // She turned it down, when that was her latest answer.

pub table status_name(status: Status) -> Str {
  :proposed    => "proposed"
  :approved    => "approved"
  :suspended   => "suspended"
  :rejected(_) => "rejected"
}

pub data Entry { rule: Rule, status: Status }

// Whether the search should look no further for a rule behind this answer. A rejected rule keeps
// the answers that it had, or she would be offered each variation of it in turn.
pub fn Entry.explains(self, id: AnswerId, answer: Answer) -> Bool {
  match @status {
    :proposed | :approved => @rule.is_supported_by(answer)
    :suspended => false
    :rejected(last_answer) => id <= last_answer and @rule.is_supported_by(answer)
  }
}

pub type State {
  pub readonly answers: store.Table<AnswerId, Answer> = store.Table(),
  pub readonly entries: store.Table<RuleId, Entry> = store.Table(),
  // The revision at which each rule last came into use. See holding.stet.
  approvals: store.Table<RuleId, Int, store.Unsaved> = store.Table(),
  last_answer: AnswerId = AnswerId(0),
  last_rule: RuleId = RuleId(0),
  pub readonly revision: Int = 0,  // Counts the changes, for those who wait for one.
}

pub State is store.Tables

pub const database = saved_state.Database<State>.new()

pub State is saved_state.Stored {
  fn add_to_change(_before: State, edit after: State, edit _tx: saved_state.Tx) {
    claim identical(after, State { ..old after, revision: (old after).revision + 1 })

    after.revision += 1
  }

  fn rules(before: State, after: State, edit tx: saved_state.Tx) {
    if not tx.skips_proof {
      proved require if before.is_consistent() { after.is_consistent() }
      proved require if before.is_consistent() and before.proposes_within_answers() {
        after.proposes_within_answers()
      }

      proved require if before.lists_rules_once() { after.lists_rules_once() }
    }
  }
}

pub fn State.new() -> State { State {} }

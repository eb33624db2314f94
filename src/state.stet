// What the relay has learned, which is saved, and the rules that every change to it has to follow.
import server/saved_state
import server/store
import ./refusal { Refusal }
import ./rule { Rule }
import ./words { Answer, Fact, Facts }

// Answers count from 1, in the order that she gave them.
pub type AnswerId = distinct Int

// A rule's number is never used again, so a late APPROVE can't approve a different one.
pub type RuleId = distinct Int

pub type Status =
  | proposed  // It's waiting for her decision. If she contradicts it, it's removed.
  | approved  // It answers customers.
  | suspended  // She had approved it, and then contradicted it.
  | rejected(last_answer: AnswerId)  // She turned it down, when that was her latest answer.

pub table status_name(status: Status) -> Str {
  :proposed    => "proposed"
  :approved    => "approved"
  :suspended   => "suspended"
  :rejected(_) => "rejected"
}

pub data Entry { rule: Rule, status: Status }

// Whether the search should look no further for a rule behind this answer. A rejected rule keeps
// the answers that it had, or she would be offered each variation of it in turn.
pub fn Entry.explains(self, id: AnswerId, answer: Answer) -> Bool {
  match @status {
    :proposed | :approved => @rule.is_supported_by(answer)
    :suspended => false
    :rejected(last_answer) => id <= last_answer and @rule.is_supported_by(answer)
  }
}

pub type State {
  pub readonly answers: store.Table<AnswerId, Answer> = store.Table(),
  pub readonly entries: store.Table<RuleId, Entry> = store.Table(),
  last_answer: AnswerId = AnswerId(0),
  last_rule: RuleId = RuleId(0),
  pub readonly revision: Int = 0,  // Counts the changes, for those who wait for one.
}

pub State is store.Tables

pub const database = saved_state.Database<State>.new()

pub State is saved_state.Stored {
  fn add_to_change(_before: State, edit after: State, edit _tx: saved_state.Tx) {
    after.revision += 1
  }

  fn rules(_before: State, _after: State, edit _tx: saved_state.Tx) {}
}

pub fn State.new() -> State { State {} }

// ## Answers

// Remembers an answer, and stops the rules that it contradicts.
pub fn State.record(edit self, answer: Answer) {
  for (id, entry) in @entries.all().to_list() {
    if entry.rule.is_contradicted_by(answer) { @stop(id, entry) }
  }

  @last_answer = AnswerId(Int(@last_answer) + 1)
  @answers.insert(@last_answer, answer)
}

// Strikes out every answer that fits `pattern`, and returns how many there were. A rule that would
// give one of them again is stopped.
pub fn State.forget(edit self, pattern: Rule) -> Size {
  outdated = @answers.all().to_list().filter(((_, answer)) => pattern.is_supported_by(answer))
  for (id, entry) in @entries.all().to_list() {
    if entry.rule.advice != pattern.advice { continue }
    if outdated.any(((_, answer)) => entry.rule.covers(answer.question)) { @stop(id, entry) }
  }

  for (id, _) in outdated { @answers.remove(id) }

  outdated.size
}

// The answers to questions that have all of these facts. The latest is first.
pub fn State.answers_with(self, facts: [Fact]) -> List<Answer> {
  var found = List<Answer>()
  for row in @answers.all().reversed() {
    answer = row.value()
    if words.has_all(answer.question, facts) { found.push(answer) }
  }

  found
}

// ## Rules

pub fn State.approved_rules_covering(self, question: Facts) -> List<(RuleId, Rule)> {
  var found = List<(RuleId, Rule)>()
  for row in @entries.all() {
    entry = row.value()
    if entry.status is :approved and entry.rule.covers(question) {
      found.push((row.key(), entry.rule))
    }
  }

  found
}

fn State.agrees_with(self, rule: Rule) -> Bool {
  @answers_with(rule.conditions).all(answer => answer.advice == rule.advice)
}

// Returns none if the rule is known already, has too few examples or disagrees with an answer.
pub fn State.propose(edit self, rule: Rule, min_examples: Int) -> RuleId? {
  if @entries.all().any(row => row.value().rule == rule) { return none }
  if @answers_with(rule.conditions).size < min_examples or not @agrees_with(rule) { return none }

  @last_rule = RuleId(Int(@last_rule) + 1)
  @entries.insert(@last_rule, Entry { rule, status: :proposed })
  @last_rule
}

pub fn State.approve(edit self, id: RuleId) {
  entry = @entries.get(id) else fail Refusal.missing
  if not @agrees_with(entry.rule) { fail Refusal.disagrees }
  @entries.put(id, Entry { ..entry, status: :approved })
}

pub fn State.reject(edit self, id: RuleId) {
  entry = @entries.get(id) else fail Refusal.missing
  @entries.put(id, Entry { ..entry, status: :rejected(@last_answer) })
}

// Takes a rule out of use, because she no longer stands by its advice.
fn State.stop(edit self, id: RuleId, entry: Entry) {
  match entry.status {
    :proposed => @entries.remove(id)
    :approved => @entries.put(id, Entry { ..entry, status: :suspended })
    :suspended | :rejected(_) => {}
  }
}

// What the relay has learned, which is saved, and the rules that every change to it has to follow.
part promises

import server/saved_state
import server/store
import ./condition { is_end }
import ./refusal { Refusal }
import ./rule { applies, disagrees, Rule, would_give }
import ./words { Advice, Answer, Fact, Facts }

// Answers count from 1, in the order that she gave them.
pub type AnswerId = distinct Int

// A rule's number is never used again, so a late APPROVE can't approve a different one.
pub type RuleId = distinct Int

pub type Status =
  | proposed  // It's waiting for her decision. If she contradicts it, it's removed.
  | approved  // It answers customers.
  | suspended  // She had approved it, and then contradicted it.
  | rejected(last_answer: AnswerId)  // She turned it down, when that was her latest answer.

pub table status_name(status: Status) -> Str {
  :proposed    => "proposed"
  :approved    => "approved"
  :suspended   => "suspended"
  :rejected(_) => "rejected"
}

pub data Entry { rule: Rule, status: Status }

// Whether the search should look no further for a rule behind this answer. A rejected rule keeps
// the answers that it had, or she would be offered each variation of it in turn.
pub fn Entry.explains(self, id: AnswerId, answer: Answer) -> Bool {
  match @status {
    :proposed | :approved => @rule.is_supported_by(answer)
    :suspended => false
    :rejected(last_answer) => id <= last_answer and @rule.is_supported_by(answer)
  }
}

// An answer that she has given, and that the State lacks. `failed_at` is the State's revision when
// she got ERR down for it, and is none until then.
pub data Unsaved { answer: Answer, failed_at: Int? = none }

// All that can happen to the State. She asks for each of them, apart from `propose`.
pub type Change =
  | record(Answer)
  | retry(Unsaved)  // Records an answer whose save had failed, if it still holds a rule.
  | forget(Rule)
  | propose(rule: Rule, min_examples: Int)
  | approve(RuleId)
  | reject(RuleId)
  | write(Rule)

// What a change has to tell her.
pub type Outcome = done | struck_out(count: Size) | written(RuleId)

// Why a rule can't be put into use: the latest answers that contradict it, with the latest first.
pub data Disagreement { answers: List<Answer> }

pub const max_answers_shown = 20
const rules_per_batch = 16

pub type State {
  pub readonly answers: store.Table<AnswerId, Answer> = store.Table(),
  pub readonly entries: store.Table<RuleId, Entry> = store.Table(),
  // The revision at which each rule last came into use, if that was since the relay started. No
  // unsaved answer is older than that.
  approvals: store.Table<RuleId, Int, store.Unsaved> = store.Table(),
  last_answer: AnswerId = AnswerId(0),
  last_rule: RuleId = RuleId(0),
  pub readonly revision: Int = 0,  // Counts the changes, for those who wait for one.
}

pub State is store.Tables

pub const database = saved_state.Database<State>.new()

pub State is saved_state.Stored {
  fn add_to_change(_before: State, edit after: State, edit _tx: saved_state.Tx) {
    claim identical(after, State { ..old after, revision: (old after).revision + 1 })

    after.revision += 1
  }

  fn rules(before: State, after: State, edit tx: saved_state.Tx) {
    if not tx.skips_proof {
      proved require if before.is_consistent() { after.is_consistent() }
      proved require if before.is_consistent() and before.proposes_within_answers() {
        after.proposes_within_answers()
      }

      proved require if before.lists_rules_once() { after.lists_rules_once() }
    }
  }
}

pub fn State.new() -> State { State {} }

// The only way that another module can edit the State.
pub fn State.apply(edit self, change: Change) -> Outcome {
  claim fails == is_refused(change, old self)
  claim if succeeds {
    is_carried_out(change, old self, self) and does_no_harm(change, old self, self)
  }

  claim if succeeds and (old self).is_consistent() and (old self).proposes_within_answers() {
    @proposes_within_answers()
  }

  claim if succeeds and (old self).lists_rules_once() { @lists_rules_once() }

  // If her rule is turned down, she's shown why.
  claim if change is :write(rule) and fails {
    fails Disagreement(shown) and (old self).bears_out(shown, rule)
  }

  claim if change is :approve(id) and (old @entries).row(id) is some(entry) and fails {
    fails Disagreement(shown) and (old self).bears_out(shown, entry.rule)
  }

  // She's given the number of the rule that she wrote.
  claim if succeeds and change is :write(rule) {
    result is :written(id) and @entries.row(id) == Entry { rule, status: :approved }
  }

  // **The harm.** A retry never records an answer twice, even if an earlier try got through.
  claim if succeeds and change is :retry(unsaved) and (old self).is_consistent() {
    every id: AnswerId { (old @answers).row(id) != unsaved.answer }
  }

  match change {
    :record(answer) => @record(answer)
    :retry(unsaved) => if @is_held_by(unsaved) {
      @record(unsaved.answer)
    } else {
      fail Refusal.missing
    }
    :forget(pattern) => return :struck_out(@forget(pattern))
    :propose(rule, min_examples) => _ = @propose(rule, min_examples)
    :approve(id) => @approve(id)
    :reject(id) => @reject(id)
    :write(rule) => return :written(@write(rule))
  }

  :done
}

// How many answers and rules there are.
pub fn State.size(self) -> Int { @answers.size() + @entries.size() }

// Whether this is a change by which she takes something back.
pub fn State.is_retraction(self, change: Change) -> Bool {
  match change {
    :reject(_) | :forget(_) => true
    :record(answer) | :retry(Unsaved { answer, .. }) => not @rules_stopped_by(answer).is_empty()
    :propose(_, _) | :approve(_) | :write(_) => false
  }
}

// ## Answers
// They may fill most of memory, so read them one at a time, and don't copy them into a list.

// Remembers an answer, and stops the rules that it contradicts.
fn State.record(edit self, answer: Answer) {
  claim approves_nothing(old self, self)
  claim if (old self).is_consistent() { @is_consistent() }
  claim @answers.row(@last_answer) == answer and (old @answers).row(@last_answer) is none
  claim @answers.differs_only_at(old @answers, @last_answer)

  // **Suspension.** Just the rules that she contradicts are stopped.
  claim every id: RuleId {
    was = (old @entries).row(id)
    if was is some(entry) and disagrees(entry.rule, answer) {
      @entries.row(id) == stopped(entry)
    } else {
      @entries.row(id) == was
    }
  }

  @stop_rules(@rules_stopped_by(answer))
  @last_answer = AnswerId(Int(@last_answer) + 1)
  @answers.insert(@last_answer, answer)
}

// Strikes out every answer that fits `pattern`, and returns how many there were. A rule that would
// give one of them again is stopped.
fn State.forget(edit self, pattern: Rule) -> Size {
  claim approves_nothing(old self, self)
  claim if (old self).is_consistent() { @is_consistent() }

  // Just the answers that fit are struck out.
  claim every id: AnswerId {
    was = (old @answers).row(id)
    is_struck = was is some(answer) and would_give(pattern, answer)
    @answers.row(id) == if is_struck { none } else { was }
  }

  claim result == (old @answers).size() - @answers.size()

  // Just the rules that would give one of them again are stopped.
  claim every id: RuleId {
    was = (old @entries).row(id)
    if was is some(entry) and (old self).shares_answer(entry.rule, pattern) {
      @entries.row(id) == stopped(entry)
    } else {
      @entries.row(id) == was
    }
  }

  outdated = @answers_supporting(pattern)
  @stop_rules(@rules_giving(pattern.advice, outdated))
  for done, id in outdated {
    invariant @answers.size() == (old @answers).size() - done
    invariant every other: AnswerId {
      is_struck = any i in 0..done { outdated[i] == other }
      @answers.row(other) == if is_struck { none } else { (old @answers).row(other) }
    }

    @answers.remove(id)
  }

  outdated.size
}

fn State.answers_supporting(self, rule: Rule) -> List<AnswerId> {
  claim every id in result {
    @answers.row(id) is some(answer) and would_give(rule, answer)
  }

  claim every id: AnswerId {
    if @answers.row(id) is some(answer) and would_give(rule, answer) { result.has(id) }
  }

  claim every i in 0..result.size, j in 0..i { result[j] < result[i] }

  var found = List<AnswerId>()
  for row in @answers.all() {
    invariant every id in found {
      @answers.row(id) is some(answer) and would_give(rule, answer)
    }

    if rule.is_supported_by(row.value()) { found.push(row.key()) }
  }

  found
}

// The rules that would give one of these answers, which all have this advice.
fn State.rules_giving(self, advice: Advice, outdated: [AnswerId]) -> List<RuleId> {
  proved require every id in outdated { @answers.row(id)?.advice == advice }
  claim every id: RuleId { result.has(id) == @gives_any(id, outdated) }

  // Reading an answer is slow, so each is tried on several rules.
  alike = @rules_where(entry => entry.rule.advice == advice)
  var found = List<RuleId>(), done: Size = 0
  while done < alike.size {
    invariant done <= alike.size and every id: RuleId {
      found.has(id) == (alike[..done].has(id) and @gives_any(id, outdated))
    }

    end = min(done + rules_per_batch, alike.size)
    found.append(@rules_giving_among(alike[done..end], outdated))
    done = end
  }

  found
}

fn State.rules_giving_among(self, ids: [RuleId], outdated: [AnswerId]) -> List<RuleId> {
  claim every id: RuleId { result.has(id) == (ids.has(id) and @gives_any(id, outdated)) }

  rules = ids.map(id => @rule(id))
  var found = List<RuleId>()
  for done, answer_id in outdated {
    invariant every id: RuleId {
      found.has(id) == (ids.has(id) and @gives_any(id, outdated[..done]))
    }

    answer = @answers.get(answer_id) else panic("each of them is recorded")
    spec before = found
    for at, rule in rules {
      invariant every id: RuleId {
        found.has(id)
          == (before.has(id) or any i in 0..at { ids[i] == id and would_give(rules[i], answer) })
      }

      if rule.is_supported_by(answer) { found.push_unique(ids[at]) }
    }
  }

  found
}

fn State.stop_rules(edit self, ids: [RuleId]) {
  claim identical(self, State { ..old self, entries: @entries })
  claim every id: RuleId {
    was = (old @entries).row(id)
    @entries.row(id) == if was is some(entry) and ids.has(id) { stopped(entry) } else { was }
  }

  for id in ids {
    if @entries.get(id) is some(entry) { @stop(id, entry) }
  }
}

// The latest answers that this rule would give and no listed one explains, up to this many.
fn State.unexplained_answers(self, rule: Rule, most: Int) -> List<AnswerId> {
  claim @are_unexplained(rule, result)

  alike = @entries.all().values().filter(entry => entry.rule.advice == rule.advice)
  var found = List<AnswerId>()
  for row in @answers.all().reversed() {
    invariant every id in found { @is_unexplained(rule, id) and not _rest.rows_left().has(id) }
    invariant every i in 0..found.size, j in 0..i { found[i] != found[j] }

    if found.size >= most { break }
    answer = row.value()
    if rule.is_supported_by(answer) and not alike.any(entry => entry.explains(row.key(), answer)) {
      found.push(row.key())
    }
  }

  found
}

// ## Rules
// They may fill most of memory too, so list only their numbers.

fn State.rules_where(self, test: pure fn(Entry) -> Bool) -> List<RuleId> {
  claim every id: RuleId {
    result.has(id) == (@entries.row(id) is some(entry) and test(entry))
  }

  claim every i in 0..result.size, j in 0..i { result[j] < result[i] }

  var found = List<RuleId>()
  for row in @entries.all() {
    if row.read(entry => test(entry)) { found.push(row.key()) }
  }

  found
}

pub fn State.rule(self, id: RuleId) -> Rule { (@entries.get(id) else panic("it's listed")).rule }

pub fn State.approved_rules_covering(self, question: Facts) -> List<RuleId> {
  claim every id: RuleId { result.has(id) == (@rule_in_force(id, question) is not none) }
  claim every i in 0..result.size, j in 0..i { result[j] < result[i] }

  @rules_where(entry => entry.status is :approved and entry.rule.covers(question))
}

fn State.rules_stopped_by(self, answer: Answer) -> List<RuleId> {
  @rules_where(entry => {
    entry.status is :proposed | :approved and entry.rule.is_contradicted_by(answer)
  })
}

// Whether this answer holds any rule.
pub fn State.is_held_by(self, unsaved: Unsaved) -> Bool {
  claim result == holds_a_rule(unsaved, self)

  for row in @entries.all() {
    entry = row.value()
    if entry.status is :approved and @holds(unsaved, row.key(), entry.rule) { return true }
  }

  false
}

// Whether this answer holds this approved rule. Her later word wins, so it can't hold one that came
// into use after it got ERR down.
pub fn State.holds(self, unsaved: Unsaved, id: RuleId, rule: Rule) -> Bool {
  claim if @entries.row(id) == Entry { rule, status: :approved } {
    result == @is_holding(unsaved, id)
  }

  rule.is_contradicted_by(unsaved.answer)
    and not (unsaved.failed_at is some(failed) and @approvals.get(id) is some(at) and at > failed)
}

fn State.agrees_with(self, rule: Rule) -> Bool {
  claim result == @never_contradicts(rule)

  for row in @answers.all() {
    if rule.is_contradicted_by(row.value()) { return false }
  }

  true
}

fn State.disagreement(self, rule: Rule) -> Disagreement {
  claim if not @never_contradicts(rule) { @bears_out(result, rule) }

  var answers = List<Answer>()
  for row in @answers.all().reversed() {
    invariant answers.size < max_answers_shown
    invariant every answer in answers { @contradicts(answer, rule) }
    invariant if answers.is_empty() {
      every id: AnswerId {
        if @answers.row(id) is some(answer) and disagrees(rule, answer) {
          _rest.rows_left().has(id)
        }
      }
    }

    answer = row.value()
    if rule.is_contradicted_by(answer) { answers.push(answer) }
    if answers.size == max_answers_shown { break }
  }

  Disagreement { answers }
}

// Whether this rule covers a recorded answer whose question has this fact.
fn State.has_example_with(self, rule: Rule, fact: Fact) -> Bool {
  claim result == @has_answered(rule, fact)

  for row in @answers.all() {
    question = row.value().question
    if question.has(fact) and rule.covers(question) { return true }
  }

  false
}

// Returns none if the rule is known already, has too few unexplained answers, disagrees with an
// answer or has a range that reaches beyond her answers.
fn State.propose(edit self, rule: Rule, min_examples: Int) -> RuleId? {
  claim approves_nothing(old self, self)
  claim if (old self).is_consistent() { @is_consistent() }
  claim identical(@answers, old @answers)

  claim (result is not none)
    == (not (old @entries).entries().any(((_, entry)) => entry.rule == rule)
      and (old self).never_contradicts(rule)
      and (old self).unexplained_answers(rule, min_examples).size >= min_examples
      and (old self).has_answered_ends(rule))

  // It adds that rule under a new number, and touches no other.
  claim if result is some(id) {
    (old @entries).row(id) is none
      and @entries.row(id) == Entry { rule, status: :proposed }
      and @entries.differs_only_at(old @entries, id)
  } else {
    identical(self, old self)
  }

  if @number_of(rule) is not none { return none }
  if @unexplained_answers(rule, min_examples).size < min_examples { return none }
  if not @agrees_with(rule) { return none }
  if not rule.ends().all(end => @has_example_with(rule, end)) { return none }

  @add(Entry { rule, status: :proposed })
}

// Puts a rule of her own into use, and returns its number. One that's listed keeps the number that
// it has.
fn State.write(edit self, rule: Rule) -> RuleId {
  claim succeeds == (old self).never_contradicts(rule)
  claim identical(@answers, old @answers)

  // That number has just her rule, and no other is touched.
  claim if succeeds {
    @entries.row(result) == Entry { rule, status: :approved }
      and @entries.differs_only_at(old @entries, result)
  }

  // It's the next number, unless the rule had one.
  claim if succeeds {
    if any id: RuleId { (old @entries).row(id)?.rule == rule } {
      (old @entries).row(result)?.rule == rule and @last_rule == old @last_rule
    } else {
      (old @entries).row(result) is none
        and Int(result) == Int(old @last_rule) + 1
        and @last_rule == result
    }
  }

  if not @agrees_with(rule) { fail @disagreement(rule) }

  id = @number_of(rule) else @add(Entry { rule, status: :proposed })
  @put_into_use(id, rule)
  id
}

fn State.number_of(self, rule: Rule) -> RuleId? {
  claim if result is some(id) {
    @entries.row(id)?.rule == rule
  } else {
    every id: RuleId { @entries.row(id)?.rule != rule }
  }

  for row in @entries.all() {
    if row.read(entry => entry.rule == rule) { return row.key() }
  }

  none
}

// Lists a rule under the next number.
fn State.add(edit self, entry: Entry) -> RuleId {
  @last_rule = RuleId(Int(@last_rule) + 1)
  @entries.insert(@last_rule, entry)
  @last_rule
}

fn State.approve(edit self, id: RuleId) {
  claim succeeds == ((old @entries).row(id) is some(was) and (old self).never_contradicts(was.rule))
  claim identical(@answers, old @answers)
  claim @entries.differs_only_at(old @entries, id)
  claim if succeeds {
    (old @entries).row(id) is some(was)
      and @entries.row(id) == Entry { rule: was.rule, status: :approved }
  }

  entry = @entries.get(id) else fail Refusal.missing
  if not @agrees_with(entry.rule) { fail @disagreement(entry.rule) }
  @put_into_use(id, entry.rule)
}

fn State.put_into_use(edit self, id: RuleId, rule: Rule) {
  if @entries.get(id)?.status is not some(:approved) { @approvals.put(id, @revision + 1) }
  @entries.put(id, Entry { rule, status: :approved })
}

fn State.reject(edit self, id: RuleId) {
  claim approves_nothing(old self, self)
  claim succeeds == ((old @entries).row(id) is not none)
  claim identical(@answers, old @answers)
  claim @entries.differs_only_at(old @entries, id)
  claim if succeeds {
    (old @entries).row(id) is some(was)
      and @entries.row(id) == Entry { rule: was.rule, status: :rejected(@last_answer) }
  }

  entry = @entries.get(id) else fail Refusal.missing
  @entries.put(id, Entry { ..entry, status: :rejected(@last_answer) })
}

// Takes a rule out of use, because she no longer stands by its advice.
fn State.stop(edit self, id: RuleId, entry: Entry) {
  match entry.status {
    :proposed => @entries.remove(id)
    :approved => @entries.put(id, Entry { ..entry, status: :suspended })
    :suspended | :rejected(_) => {}
  }
}

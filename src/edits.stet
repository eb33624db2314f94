// Every change to the State.
part of state

// All that can happen to the State. She asks for each of them, apart from `retry` and `propose`,
// which the relay makes by itself.
pub type Change =
  | record(Answer)
  | retry(Unsaved)  // Records an answer whose save had failed, if it still holds a rule.
  | forget(Rule)
  | propose(rule: Rule, min_examples: Int)
  | approve(RuleId)
  | reject(RuleId)
  | write(Rule)

// What a change has to tell her.
pub type Outcome = done | struck_out(count: Size) | written(RuleId)

// The only way that another module can edit the State.
pub fn State.apply(edit self, change: Change) -> Outcome {
  claim fails == is_refused(change, old self)
  claim if succeeds {
    is_carried_out(change, old self, self) and does_no_harm(change, old self, self)
  }

  claim if succeeds and (old self).is_consistent() and (old self).proposes_within_answers() {
    @proposes_within_answers()
  }

  claim if succeeds and (old self).lists_rules_once() { @lists_rules_once() }

  // If her rule is turned down, she's shown why.
  claim if change is :write(rule) and fails {
    fails Disagreement(shown) and (old self).bears_out(shown, rule)
  }

  claim if change is :approve(id) and (old @entries).row(id) is some(entry) and fails {
    fails Disagreement(shown) and (old self).bears_out(shown, entry.rule)
  }

  // She's given the number of the rule that she wrote.
  claim if succeeds and change is :write(rule) {
    result is :written(id) and @entries.row(id) == Entry { rule, status: :approved }
  }

  // **The harm.** A retry never records an answer twice, even if an earlier try got through.
  claim if succeeds and change is :retry(unsaved) and (old self).is_consistent() {
    every id: AnswerId { (old @answers).row(id) != unsaved.answer }
  }

  match change {
    :record(answer) => @record(answer)
    :retry(unsaved) => if unsaved.holds_any_rule(self) {
      @record(unsaved.answer)
    } else {
      fail Refusal.missing
    }
    :forget(pattern) => return :struck_out(@forget(pattern))
    :propose(rule, min_examples) => _ = @propose(rule, min_examples)
    :approve(id) => @approve(id)
    :reject(id) => @reject(id)
    :write(rule) => return :written(@write(rule))
  }

  :done
}

// Whether this is a change by which she takes something back.
pub fn State.is_retraction(self, change: Change) -> Bool {
  match change {
    :reject(_) | :forget(_) => true
    :record(answer) | :retry(Unsaved { answer, .. }) => not @rules_stopped_by(answer).is_empty()
    :propose(_, _) | :approve(_) | :write(_) => false
  }
}

// ## Answers

// Remembers an answer, and stops the rules that it contradicts.
fn State.record(edit self, answer: Answer) {
  claim if (old self).is_consistent() { @is_consistent() }
  claim @answers.row(@last_answer) == answer and (old @answers).row(@last_answer) is none
  claim @answers.differs_only_at(old @answers, @last_answer)

  // **Suspension.** Just the rules that she contradicts are stopped.
  claim every id: RuleId {
    was = (old @entries).row(id)
    if was is some(entry) and disagrees(entry.rule, answer) {
      @entries.row(id) == stopped(entry)
    } else {
      @entries.row(id) == was
    }
  }

  @stop_rules(@rules_stopped_by(answer))
  @last_answer = AnswerId(Int(@last_answer) + 1)
  @answers.insert(@last_answer, answer)
}

// Strikes out every answer that fits `pattern`, and returns how many there were. A rule that would
// give one of them again is stopped.
fn State.forget(edit self, pattern: Rule) -> Size {
  claim if (old self).is_consistent() { @is_consistent() }

  // Just the answers that fit are struck out.
  claim every id: AnswerId {
    was = (old @answers).row(id)
    is_struck = was is some(answer) and would_give(pattern, answer)
    @answers.row(id) == if is_struck { none } else { was }
  }

  claim result == (old @answers).size() - @answers.size()

  // Just the rules that would give one of them again are stopped.
  claim every id: RuleId {
    was = (old @entries).row(id)
    if was is some(entry) and (old self).shares_answer(entry.rule, pattern) {
      @entries.row(id) == stopped(entry)
    } else {
      @entries.row(id) == was
    }
  }

  outdated = @answers_supporting(pattern)
  @stop_rules(@rules_giving(pattern.advice, outdated))
  for done, id in outdated {
    invariant @answers.size() == (old @answers).size() - done
    invariant every other: AnswerId {
      is_struck = any i in 0..done { outdated[i] == other }
      @answers.row(other) == if is_struck { none } else { (old @answers).row(other) }
    }

    @answers.remove(id)
  }

  outdated.size
}

fn State.stop_rules(edit self, ids: [RuleId]) {
  claim identical(self, State { ..old self, entries: @entries })
  claim every id: RuleId {
    was = (old @entries).row(id)
    @entries.row(id) == if was is some(entry) and ids.has(id) { stopped(entry) } else { was }
  }

  for id in ids {
    if @entries.get(id) is some(entry) { @stop(id, entry) }
  }
}

// Takes a rule out of use, because she no longer stands by its advice.
fn State.stop(edit self, id: RuleId, entry: Entry) {
  match entry.status {
    :proposed => @entries.remove(id)
    :approved => @entries.put(id, Entry { ..entry, status: :suspended })
    :suspended | :rejected(_) => {}
  }
}

// ## Rules

// Returns none if the rule is known already, has too few unexplained answers, disagrees with an
// answer or has a range that reaches beyond her answers.
fn State.propose(edit self, rule: Rule, min_examples: Int) -> RuleId? {
  claim if (old self).is_consistent() { @is_consistent() }
  claim identical(@answers, old @answers)

  claim (result is not none)
    == (not (old @entries).entries().any(((_, entry)) => entry.rule == rule)
      and (old self).never_contradicts(rule)
      and (old self).unexplained_answers(rule, min_examples).size >= min_examples
      and (old self).has_answered_ends(rule))

  // It adds that rule under a new number, and touches no other.
  claim if result is some(id) {
    (old @entries).row(id) is none
      and @entries.row(id) == Entry { rule, status: :proposed }
      and @entries.differs_only_at(old @entries, id)
  } else {
    identical(self, old self)
  }

  if @number_of(rule) is not none { return none }
  if @unexplained_answers(rule, min_examples).size < min_examples { return none }
  if not @agrees_with(rule) { return none }
  if not rule.ends().all(end => @has_example_with(rule, end)) { return none }

  @add(Entry { rule, status: :proposed })
}

// Puts a rule of her own into use, and returns its number. One that's listed keeps the number that
// it has.
fn State.write(edit self, rule: Rule) -> RuleId {
  claim succeeds == (old self).never_contradicts(rule)
  claim identical(@answers, old @answers)

  // That number has just her rule, and no other is touched.
  claim if succeeds {
    @entries.row(result) == Entry { rule, status: :approved }
      and @entries.differs_only_at(old @entries, result)
  }

  // It's the next number, unless the rule had one.
  claim if succeeds {
    if any id: RuleId { (old @entries).row(id)?.rule == rule } {
      (old @entries).row(result)?.rule == rule and @last_rule == old @last_rule
    } else {
      (old @entries).row(result) is none
        and Int(result) == Int(old @last_rule) + 1
        and @last_rule == result
    }
  }

  if not @agrees_with(rule) { fail @disagreement(rule) }

  if @number_of(rule) is some(listed) {
    @put_into_use(listed, rule)
    return listed
  }

  id = @add(Entry { rule, status: :approved })
  @date_approval(id)
  id
}

fn State.approve(edit self, id: RuleId) {
  claim succeeds == ((old @entries).row(id) is some(was) and (old self).never_contradicts(was.rule))
  claim identical(@answers, old @answers)
  claim @entries.differs_only_at(old @entries, id)
  claim if succeeds {
    (old @entries).row(id) is some(was)
      and @entries.row(id) == Entry { rule: was.rule, status: :approved }
  }

  entry = @entries.get(id) else fail Refusal.missing
  if not @agrees_with(entry.rule) { fail @disagreement(entry.rule) }
  @put_into_use(id, entry.rule)
}

fn State.reject(edit self, id: RuleId) {
  claim succeeds == ((old @entries).row(id) is not none)
  claim identical(@answers, old @answers)
  claim @entries.differs_only_at(old @entries, id)
  claim if succeeds {
    (old @entries).row(id) is some(was)
      and @entries.row(id) == Entry { rule: was.rule, status: :rejected(@last_answer) }
  }

  entry = @entries.get(id) else fail Refusal.missing
  @entries.put(id, Entry { ..entry, status: :rejected(@last_answer) })
}

// Lists a rule under the next number.
fn State.add(edit self, entry: Entry) -> RuleId {
  @last_rule = RuleId(Int(@last_rule) + 1)
  @entries.insert(@last_rule, entry)
  @last_rule
}

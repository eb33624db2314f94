// What always holds of the State, what each kind of Change has to do, and what none may do. These
// are only for claims, and share no code with the functions that they check.
part of state

// ## What always holds

// **Agreement.** Each rule that's proposed or approved agrees with every answer that it covers.
pub spec fn State.is_consistent(self) -> Bool {
  every id: RuleId {
    if @entries.row(id) is some(entry) and entry.status is :proposed | :approved {
      @never_contradicts(entry.rule)
    }
  }
}

// **Ranges.** Each end of a proposed range is a number in a recorded answer that the rule covers.
spec fn State.proposes_within_answers(self) -> Bool {
  every id: RuleId {
    if @entries.row(id) is some(entry) and entry.status is :proposed {
      @has_answered_ends(entry.rule)
    }
  }
}

// **No second rule.** No two numbers stand for the same conditions and advice.
spec fn State.lists_rules_once(self) -> Bool {
  every id: RuleId, other: RuleId {
    if @entries.row(id) is some(entry) and @entries.row(other)?.rule == entry.rule { id == other }
  }
}

pub proof fn new_state_is_consistent() {
  claim State {}.is_consistent() and State {}.proposes_within_answers()
  claim State {}.lists_rules_once()
}

// ## What each change has to do

// The only reasons to refuse a change.
spec fn is_refused(change: Change, before: State) -> Bool {
  match change {
    :approve(id) => not (before.entries.row(id) is some(was) and before.never_contradicts(was.rule))
    :reject(id) => before.entries.row(id) is none
    :write(rule) => not before.never_contradicts(rule)
    :retry(unsaved) => not holds_a_rule(unsaved, before)
    :record(_) | :forget(_) | :propose(_, _) => false
  }
}

// What she can count on once a change is confirmed.
pub spec fn is_carried_out(change: Change, before: State, after: State) -> Bool {
  match change {
    :record(answer) | :retry(Unsaved { answer, .. }) => before.answers.row(after.last_answer)
        is none
      and after.answers.row(after.last_answer) == answer
      and every id: RuleId {
        if before.entries.row(id) is some(entry) and disagrees(entry.rule, answer) {
          after.entries.row(id) == stopped(entry)
        }
      }
    :forget(pattern) => not after.shares_answer(pattern, pattern) and every id: RuleId {
      if before.entries.row(id) is some(entry) and before.shares_answer(entry.rule, pattern) {
        after.entries.row(id) == stopped(entry)
      }
    }
    :propose(_, _) => true
    :approve(id) => after.entries.row(id)?.status == Status.approved
    :reject(id) => after.entries.row(id)?.status is some(:rejected(_))
    :write(rule) => any id: RuleId { after.entries.row(id) == Entry { rule, status: :approved } }
  }
}

// ## What no change may do

// What holds for every kind of change, including any that's added later.
pub spec fn does_no_harm(change: Change, before: State, after: State) -> Bool {
  approves_only_as_asked(change, before, after)
    and lets_later_rules_be(before, after)
    and proposes_only_news(change, before, after)
    and keeps_answers(change, before, after)
    and keeps_decisions(change, before, after)
    and keeps_numbers(change, before, after)
}

// **Approval.** A rule comes into use only if she approves its number, or writes that very rule.
spec fn approves_only_as_asked(change: Change, before: State, after: State) -> Bool {
  every id: RuleId {
    if after.entries.row(id) is some(entry) and entry.status is :approved {
      before.entries.row(id) == entry or change == :approve(id) or change == :write(entry.rule)
    }
  }
}

// **Her later word.** An answer that has got ERR down never comes to hold another rule, and goes on
// holding each one for as long as that's approved.
spec fn lets_later_rules_be(before: State, after: State) -> Bool {
  every unsaved: Unsaved, id: RuleId {
    if unsaved.failed_at() is some(failed) and failed <= before.revision {
      after.is_holding(unsaved, id)
        == (before.is_holding(unsaved, id) and after.entries.row(id)?.status == Status.approved)
    }
  }
}

// **Proposals.** One rests on enough answers that no rule accounts for at the moment that it's
// made, whatever has changed since its search began.
spec fn proposes_only_news(change: Change, before: State, after: State) -> Bool {
  every id: RuleId {
    if before.entries.row(id) is none and after.entries.row(id) is some(entry) {
      entry.status is not :proposed
        or (change is :propose(_, min_examples) and any ids: List<AnswerId> {
          ids.size >= min_examples and before.are_unexplained(entry.rule, ids)
        })
    }
  }
}

// **Her answers.** None is lost unless she strikes it out, and none is altered or made up.
spec fn keeps_answers(change: Change, before: State, after: State) -> Bool {
  every id: AnswerId {
    match (before.answers.row(id), after.answers.row(id)) {
      (some(answer), none) => change is :forget(pattern) and would_give(pattern, answer)
      (none, some(answer)) => change is :record(given) | :retry(Unsaved { answer: given, .. })
        and given == answer
        and id == after.last_answer
      (was, now) => now == was
    }
  }
}

// **Her decisions.** One stands until she decides again, or no longer stands by the rule's advice.
spec fn keeps_decisions(change: Change, before: State, after: State) -> Bool {
  every id: RuleId {
    if before.entries.row(id) is some(was) and after.entries.row(id) != was {
      match change {
        :approve(named) | :reject(named) => named == id
        :write(rule) => was.rule == rule
        :record(answer) | :retry(Unsaved { answer, .. }) =>
          disagrees(was.rule, answer) and after.entries.row(id) == stopped(was)
        :forget(pattern) =>
          before.shares_answer(was.rule, pattern) and after.entries.row(id) == stopped(was)
        else => false
      }
    }
  }
}

// A number always stands for the same rule, which begins as a proposal unless she wrote it.
spec fn keeps_numbers(change: Change, before: State, after: State) -> Bool {
  before.last_rule <= after.last_rule and every id: RuleId {
    if after.entries.row(id) is some(now) {
      if before.entries.row(id) is some(was) {
        now.rule == was.rule
      } else {
        (now.status is :proposed or change == :write(now.rule))
          and before.last_rule < id <= after.last_rule
      }
    }
  }
}

// ## The terms that claims use

spec fn State.never_contradicts(self, rule: Rule) -> Bool {
  every id: AnswerId {
    if @answers.row(id) is some(answer) { not disagrees(rule, answer) }
  }
}

// Whether these are one to twenty recorded answers, all of which contradict the rule.
spec fn State.bears_out(self, shown: Disagreement, rule: Rule) -> Bool {
  1 <= shown.answers.size <= 20 and every answer in shown.answers { @contradicts(answer, rule) }
}

spec fn State.contradicts(self, answer: Answer, rule: Rule) -> Bool {
  opaque

  disagrees(rule, answer) and any id: AnswerId { @answers.row(id) == answer }
}

spec fn State.has_answered_ends(self, rule: Rule) -> Bool {
  every fact: Fact {
    if any condition in rule.conditions { is_end(fact, condition) } { @has_answered(rule, fact) }
  }
}

spec fn State.has_answered(self, rule: Rule, fact: Fact) -> Bool {
  any id: AnswerId {
    @answers.row(id) is some(answer)
      and answer.question.has(fact)
      and applies(rule, answer.question)
  }
}

// Whether there's a recorded answer that both rules would give.
spec fn State.shares_answer(self, one: Rule, other: Rule) -> Bool {
  any id: AnswerId {
    @answers.row(id) is some(answer) and would_give(one, answer) and would_give(other, answer)
  }
}

// Whether the rule with this number would give one of the answers with these.
spec fn State.gives_any(self, rule: RuleId, ids: [AnswerId]) -> Bool {
  @entries.row(rule) is some(entry) and any id in ids {
    @answers.row(id) is some(answer) and would_give(entry.rule, answer)
  }
}

// What's left of a rule once she no longer stands by its advice.
spec fn stopped(entry: Entry) -> Entry? {
  match entry.status {
    :proposed => none
    :approved => Entry { rule: entry.rule, status: :suspended }
    :suspended | :rejected(_) => entry
  }
}

// The rule with this number, if it's approved and covers the question.
pub spec fn State.rule_in_force(self, id: RuleId, question: Facts) -> Rule? {
  entry = try @entries.row(id)
  if entry.status is :approved and applies(entry.rule, question) { entry.rule } else { none }
}

// The State's revision when she got ERR down for this answer, if she has.
pub spec fn Unsaved.failed_at(self) -> Int? {
  if @stage is :failed(at) | :retrying(at) { at } else { none }
}

// Whether this answer keeps the rule with this number from answering.
pub spec fn State.is_holding(self, unsaved: Unsaved, id: RuleId) -> Bool {
  @entries.row(id) is some(entry)
    and entry.status is :approved
    and disagrees(entry.rule, unsaved.answer)
    and not (unsaved.failed_at() is some(failed) and @approvals.row(id) is some(at) and at > failed)
}

spec fn holds_a_rule(unsaved: Unsaved, state: State) -> Bool {
  any id: RuleId { state.is_holding(unsaved, id) }
}

// Whether a rule that was proposed or approved no longer is.
pub spec fn stops_a_rule(before: State, after: State) -> Bool {
  any id: RuleId {
    before.entries.row(id)?.status is some(:proposed | :approved)
      and after.entries.row(id)?.status is not some(:proposed | :approved)
  }
}

spec fn State.are_unexplained(self, rule: Rule, ids: [AnswerId]) -> Bool {
  (every id in ids { @is_unexplained(rule, id) })
    and every i in 0..ids.size, j in 0..i { ids[i] != ids[j] }
}

// Whether this rule would give the answer with this number, and no listed rule accounts for it.
spec fn State.is_unexplained(self, rule: Rule, id: AnswerId) -> Bool {
  @answers.row(id) is some(answer) and would_give(rule, answer) and every other: RuleId {
    if @entries.row(other) is some(entry) and would_give(entry.rule, answer) {
      entry.status is :suspended or (entry.status is :rejected(last_answer) and last_answer < id)
    }
  }
}

// Decides who answers a question.
import ./condition { has_number, Number, parse_range }
import ./state { AnswerId, RuleId, State, Unsaved }
import ./words { Advice, Facts }

// Why a question goes to the founder.
pub type Reason =
  | new       // No approved rule covers it.
  | conflict  // Approved rules give it different advice.
  | held      // She has contradicted a rule that covers it, and that isn't saved yet.
  | check     // It's a sample of an approved rule's cases.

pub type Route = by_rule(advice: Advice, rules: List<RuleId>) | to_founder(Reason)

// `unsaved` has the answers that she has given but the state lacks. With those, a contradiction
// stops a rule at once, however slow or full the disk is.
pub fn route(state: State, unsaved: [Frozen<Unsaved>], question: Facts) -> Route {
  // **Approval.** Advice comes only from an approved rule that covers the question.
  claim if result is :by_rule(advice, _) {
    any id: RuleId {
      state.rule_in_force(id, question) is some(rule) and rule.advice == advice
    }
  }

  // **Conflicts.** No such rule says anything else, and no unsaved answer holds one.
  claim if result is :by_rule(advice, _) {
    every id: RuleId {
      if state.rule_in_force(id, question) is some(rule) {
        rule.advice == advice and every answer in unsaved { not state.is_holding(answer, id) }
      }
    }
  }

  // **Sampling.** The case counts once for each of those rules, and for no other.
  claim if result is :by_rule(_, ids) {
    every id: RuleId {
      ids.count(each => each == id) == if state.rule_in_force(id, question) is none { 0 } else { 1 }
    }
  }

  // She is asked only for the reason that's given.
  claim result is not :to_founder(:check)
  claim if result is :to_founder(:new) {
    every id: RuleId { state.rule_in_force(id, question) is none }
  }

  claim if result is :to_founder(:conflict) {
    any a: RuleId, b: RuleId {
      state.rule_in_force(a, question) is some(one)
        and state.rule_in_force(b, question) is some(other)
        and one.advice != other.advice
    }
  }

  claim if result is :to_founder(:held) {
    any id: RuleId {
      state.rule_in_force(id, question) is not none
        and any answer in unsaved { state.is_holding(answer, id) }
    }
  }

  // **The harm.** A rule never tells a customer one thing when she has told the same question
  // another.
  claim if state.is_consistent() and result is :by_rule(advice, _) {
    every id: AnswerId {
      if state.answers.row(id) is some(past) and past.question == question { past.advice == advice }
    }
  }

  // Nor does a rule with a range answer a question that has no number of that name inside it.
  claim if result is :by_rule(_, ids) {
    every id in ids {
      state.entries.row(id) is some(entry) and every condition in entry.rule.conditions {
        if parse_range(condition) is some(range) {
          any number: Number {
            range.low <= number <= range.high and has_number(question, range.name, number)
          }
        }
      }
    }
  }

  covering = state.approved_rules_covering(question)
  advice = state.rule(covering.first() else return :to_founder(:new)).advice
  if covering.any(id => state.rule(id).advice != advice) { return :to_founder(:conflict) }
  for id in covering {
    rule = state.rule(id)
    if unsaved.any(answer => answer.holds(state, id, rule)) { return :to_founder(:held) }
  }

  :by_rule(advice, covering)
}

// **Privacy.** Whether a rule answers, and what it says, gives away none of her recorded answers,
// and no rule but the approved ones that cover the question, and whether those are held.
pub proof fn hides_the_rest(one: State, other: State, unsaved: [Frozen<Unsaved>], question: Facts) {
  require every id: RuleId {
    one.rule_in_force(id, question) == other.rule_in_force(id, question)
  }

  require every answer in unsaved, id: RuleId {
    if one.rule_in_force(id, question) is not none {
      one.is_holding(answer, id) == other.is_holding(answer, id)
    }
  }

  claim match (route(one, unsaved, question), route(other, unsaved, question)) {
    (:by_rule(advice, _), :by_rule(other_advice, _)) => advice == other_advice
    (:to_founder(_), :to_founder(_)) => true
    else => false
  }
}

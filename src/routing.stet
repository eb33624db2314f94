// Decides who answers a question.
import ./state { RuleId, State }
import ./words { Advice, Answer, Facts }

// Why a question goes to the founder.
pub type Reason =
  | new       // No approved rule covers it.
  | conflict  // Approved rules give it different advice.
  | held      // She has contradicted a rule that covers it, and that isn't saved yet.
  | check     // It's a sample of an approved rule's cases.

pub type Route = by_rule(advice: Advice, rules: List<RuleId>) | to_founder(Reason)

// `unsaved` has the answers that she has given but the state lacks. With those, a contradiction
// stops a rule at once, however slow or full the disk is.
pub fn route(state: State, unsaved: [Answer], question: Facts) -> Route {
  covering = state.approved_rules_covering(question)
  (_, first) = covering.first() else return :to_founder(:new)
  if covering.any(((_, rule)) => rule.advice != first.advice) { return :to_founder(:conflict) }
  if covering.any(((_, rule)) => unsaved.any(answer => rule.is_contradicted_by(answer))) {
    return :to_founder(:held)
  }

  :by_rule(first.advice, covering.map(((id, _)) => id))
}

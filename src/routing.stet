// Decides who answers a question.
import ./state { RuleId, State }
import ./words { Advice, Facts }

// Why a question goes to the founder.
pub type Reason =
  | new       // No approved rule covers it.
  | conflict  // Approved rules give it different advice.
  | check     // It's a sample of an approved rule's cases.

pub type Route = by_rule(advice: Advice, rules: List<RuleId>) | to_founder(Reason)

pub fn route(state: State, question: Facts) -> Route {
  covering = state.approved_rules_covering(question)
  (_, first) = covering.first() else return :to_founder(:new)
  if covering.any(((_, rule)) => rule.advice != first.advice) { return :to_founder(:conflict) }
  :by_rule(first.advice, covering.map(((id, _)) => id))
}

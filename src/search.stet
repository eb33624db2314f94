// Looks for rules in the founder's answers.
import ./condition { Condition, Conditions }
import ./rule { Rule }
import ./words { Answer, Fact }

const max_conditions = 3

// Every answer can rule a rule out, but only one that's unexplained counts in its favor.
pub data Evidence { answer: Answer, is_explained: Bool }

// Returns up to `room` rules that aren't `known`. Each agrees with every answer that it covers, and
// explains at least `min_examples` that the ones before it don't. The one that explains most comes
// first, and ties go to fewer conditions, and then to alphabetical order.
pub fn find_rules(
  take evidence: List<Evidence>,
  known: [Rule],
  min_examples: Int,
  room: Int,
) -> List<Rule> {
  everything = List.filled_by(evidence.size, i => i)
  var found = List<Rule>()
  while found.size < room {
    var search = Search { evidence, known, gain_to_match: min_examples }
    search.narrow([], everything)
    best = search.best else break
    for edit item in evidence {
      if best.is_supported_by(item.answer) { item.is_explained = true }
    }

    found.push(best)
  }

  found
}

// A depth-first search for the one best rule. A rule's gain is how many unexplained answers it has.
type Search { evidence: [Evidence], known: [Rule], gain_to_match: Int, best: Rule? = none }

// Tries adding each fact to `conditions`, which cover the evidence at `positions`.
fn Search.narrow(edit self, conditions: [Condition], positions: [Int]) {
  for fact, covered in group_by_next_fact(@evidence, conditions, positions) {
    // More conditions can only lower the gain, so nothing below a weak set needs to be tried.
    gain = covered.count(i => not @evidence[i].is_explained)
    if gain < @gain_to_match { continue }

    narrower = Conditions.of(conditions + [fact]) else panic("they're some of one question's facts")
    rule = Rule { conditions: narrower, advice: @evidence[covered[0]].answer.advice }
    if covered.all(i => @evidence[i].answer.advice == rule.advice) and not @known.has(rule) {
      @consider(rule, gain)
    } else if narrower.size < max_conditions {
      // allow(may-not-terminate): each level adds a condition, up to `max_conditions`.
      @narrow(narrower, covered)
    }
  }
}

// Only the facts that sort after all the conditions count, so that each set is reached once.
fn group_by_next_fact(
  evidence: [Evidence],
  conditions: [Condition],
  positions: [Int],
) -> Map<Fact, List<Int>> {
  last: Str = conditions.last() else ""
  var groups = Map<Fact, List<Int>>()
  for i in positions {
    for fact in evidence[i].answer.question {
      if fact > last { groups.get_or_insert(fact, []).push(i) }
    }
  }

  groups
}

fn Search.consider(edit self, rule: Rule, gain: Int) {
  if gain == @gain_to_match and @best is some(best) and is_simpler(best, rule) { return }
  @best = rule
  @gain_to_match = gain
}

fn is_simpler(a: Rule, b: Rule) -> Bool {
  (a.conditions.size, a.conditions[..]) < (b.conditions.size, b.conditions[..])
}

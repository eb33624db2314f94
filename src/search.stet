// Looks for rules in the founder's answers.
import ./condition { Condition, Conditions, Number, number_in, Range }
import ./rule { Rule }
import ./words { Advice, Answer, Fact, Name }

const max_conditions = 3

// Every answer can rule a rule out, but only one that's unexplained counts in its favor.
pub data Evidence { answer: Answer, is_explained: Bool }

// Returns up to `room` rules that aren't `known`. Each agrees with every answer that it covers, and
// explains at least `min_examples` that the ones before it don't. The one that explains most comes
// first, and ties go to fewer conditions, then to a rule with no range, and then to byte order.
// Only the names in `numbers` get ranges.
pub fn find_rules(
  take evidence: List<Evidence>,
  known: [Rule],
  min_examples: Int,
  room: Int,
  numbers: [Name] = [],
) -> List<Rule> {
  everything = List.filled_by(evidence.size, i => i)
  var found = List<Rule>()
  while found.size < room {
    var search = Search { evidence, known, numbers, gain_to_match: min_examples }
    search.narrow([], everything)
    best = search.best else break
    for edit item in evidence {
      if best.is_supported_by(item.answer) { item.is_explained = true }
    }

    found.push(best)
  }

  found
}

// A depth-first search for the one best rule. A rule's gain is how many unexplained answers it has.
type Search {
  evidence: [Evidence],
  known: [Rule],
  numbers: [Name],
  gain_to_match: Int,
  best: Rule? = none,
}

// Tries adding each range and each fact to `conditions`, which are facts that cover the evidence at
// `positions`.
fn Search.narrow(edit self, conditions: [Condition], positions: [Int]) {
  for name in @numbers {
    if not conditions.any(fact => fact.cut('=').0 == name) {
      @try_ranges(name, conditions, positions)
    }
  }

  for fact, covered in group_by_next_fact(@evidence, conditions, positions) {
    // More conditions can only lower the gain, so nothing below a weak set needs to be tried.
    gain = covered.count(i => not @evidence[i].is_explained)
    if gain < @gain_to_match { continue }

    narrower = Conditions.of(conditions + [fact]) else panic("they're some of one question's facts")
    rule = Rule { conditions: narrower, advice: @evidence[covered[0]].answer.advice }
    if covered.all(i => @evidence[i].answer.advice == rule.advice) and not @known.has(rule) {
      @consider(rule, gain)
    } else if narrower.size < max_conditions {
      // allow(may-not-terminate): each level adds a condition, up to `max_conditions`.
      @narrow(narrower, covered)
    }
  }
}

// Only the facts that sort after all the conditions count, so that each set is reached once.
fn group_by_next_fact(
  evidence: [Evidence],
  conditions: [Condition],
  positions: [Int],
) -> Map<Fact, List<Int>> {
  last: Str = conditions.last() else ""
  var groups = Map<Fact, List<Int>>()
  for i in positions {
    for fact in evidence[i].answer.question {
      if fact > last { groups.get_or_insert(fact, []).push(i) }
    }
  }

  groups
}

// One number in the answer at `position`. An answer may have several of the same name.
data Point { number: Number, position: Int }

// Tries adding each range of this name that's as wide as the evidence at `positions` allows. That's
// a whole run of neighboring numbers that all got the same advice.
fn Search.try_ranges(edit self, name: Name, conditions: [Condition], positions: [Int]) {
  evidence = @evidence
  points = sorted_points(evidence, name, positions)
  ties = points.chunks_by(point => point.number)
  for run in ties.chunks_by(tie => sole_advice(evidence, tie)) {
    [lowest, .., highest] = run else continue
    advice = sole_advice(evidence, lowest) else continue
    gain = count_unexplained(evidence, run)
    if gain < @gain_to_match { continue }

    range = Range { name, low: lowest[0].number, high: highest[0].number }
    narrower = Conditions.of((conditions + [range.condition()]).sorted())
      else panic("there are three at most")
    rule = Rule { conditions: narrower, advice }
    if not @known.has(rule) { @consider(rule, gain) }
  }
}

fn sorted_points(evidence: [Evidence], name: Name, positions: [Int]) -> List<Point> {
  var points = List<Point>()
  for position in positions {
    for fact in evidence[position].answer.question {
      if number_in(fact, name) is some(number) { points.push(Point { number, position }) }
    }
  }

  points.sort_by_int(point => point.number)
  points
}

// Returns none if their answers differ.
fn sole_advice(evidence: [Evidence], points: [Point]) -> read Advice? {
  advice = evidence[points[0].position].answer.advice
  if points.all(point => evidence[point.position].answer.advice == advice) { advice } else { none }
}

// An answer counts once, however many of these numbers it has.
fn count_unexplained(evidence: [Evidence], run: [[Point]]) -> Size {
  var unexplained = Set<Int>()
  for tie in run {
    for point in tie {
      if not evidence[point.position].is_explained { unexplained.add(point.position) }
    }
  }

  unexplained.size
}

fn Search.consider(edit self, rule: Rule, gain: Int) {
  if gain == @gain_to_match and @best is some(best) and is_simpler(best, rule) { return }
  @best = rule
  @gain_to_match = gain
}

fn is_simpler(a: Rule, b: Rule) -> Bool {
  (a.conditions.size, a.has_range(), a.conditions[..])
    < (b.conditions.size, b.has_range(), b.conditions[..])
}

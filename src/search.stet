// Looks for rules in the founder's answers.
import ./condition { Condition, Conditions, Number, number_in, Range }
import ./rule { Rule }
import ./words { Answer, Fact, Name }

const max_conditions = 3

// Every answer can rule a rule out, but only one that's unexplained counts in its favor.
pub data Evidence { answer: Answer, is_explained: Bool }

// Returns up to `room` rules that aren't `known`. Each agrees with every answer that it covers, and
// explains at least `min_examples` that the ones before it don't. The one that explains most comes
// first, and ties go to fewer conditions, then to a rule with no range, and then to byte order.
// Only the names in `numbers` get ranges.
pub fn find_rules(
  take evidence: List<Evidence>,
  known: [Rule],
  min_examples: Int,
  room: Int,
  numbers: [Name] = [],
) -> List<Rule> {
  everything = List.filled_by(evidence.size, i => i)
  columns = numbers.map(name => Column(name, evidence))
  var found = List<Rule>()
  while found.size < room {
    var search = Search { evidence, known, columns, gain_to_match: min_examples }
    search.narrow([], everything)
    best = search.best else break
    for edit item in evidence {
      if best.is_supported_by(item.answer) { item.is_explained = true }
    }

    found.push(best)
  }

  found
}

// A depth-first search for the one best rule. A rule's gain is how many unexplained answers it has.
type Search {
  evidence: [Evidence],
  known: [Rule],
  columns: [Column],
  gain_to_match: Int,
  best: Rule? = none,
}

// Tries adding each range and each fact to `conditions`, which are facts that cover the evidence at
// `positions`.
fn Search.narrow(edit self, conditions: [Condition], positions: [Int]) {
  for column in @columns {
    if not conditions.any(fact => fact.cut('=').0 == column.name) {
      @try_ranges(column, conditions, positions)
    }
  }

  for fact, covered in group_by_next_fact(@evidence, conditions, positions) {
    // More conditions can only lower the gain, so nothing below a weak set needs to be tried.
    gain = covered.count(i => not @evidence[i].is_explained)
    if gain < @gain_to_match { continue }

    narrower = Conditions.of(conditions + [fact]) else panic("they're some of one question's facts")
    rule = Rule { conditions: narrower, advice: @evidence[covered[0]].answer.advice }
    if covered.all(i => @evidence[i].answer.advice == rule.advice) and not @known.has(rule) {
      @consider(rule, gain)
    } else if narrower.size < max_conditions {
      // allow(may-not-terminate): each level adds a condition, up to `max_conditions`.
      @narrow(narrower, covered)
    }
  }
}

// Only the facts that sort after all the conditions count, so that each set is reached once.
fn group_by_next_fact(
  evidence: [Evidence],
  conditions: [Condition],
  positions: [Int],
) -> Map<Fact, List<Int>> {
  last: Str = conditions.last() else ""
  var groups = Map<Fact, List<Int>>()
  for i in positions {
    for fact in evidence[i].answer.question {
      if fact > last { groups.get_or_insert(fact, []).push(i) }
    }
  }

  groups
}

fn Search.consider(edit self, rule: Rule, gain: Int) {
  if gain == @gain_to_match and @best is some(best) and is_simpler(best, rule) { return }
  @best = rule
  @gain_to_match = gain
}

fn is_simpler(a: Rule, b: Rule) -> Bool {
  (a.conditions.size, a.has_range(), a.conditions[..])
    < (b.conditions.size, b.has_range(), b.conditions[..])
}

// ## Ranges

// The numbers of one name, for each position in the evidence. An answer may have several, or none.
// They're read just once, since the search sorts them again for every set of conditions.
data Column { name: Name, points: List<List<Point>> }

// `advice_id` is the same for answers that are alike, and is quicker to compare than their text.
data Point { number: Number, position: Int, advice_id: Int }

fn Column.new(name: Name, evidence: [Evidence]) -> Column {
  var advice_ids = Map<Str, Int>(), points = List<List<Point>>()
  for position, item in evidence {
    advice_id = advice_ids.get_or_insert(item.answer.advice, position)
    numbers = item.answer.question.filter_map(fact => number_in(fact, name))
    points.push(numbers.map(number => Point { number, position, advice_id }))
  }

  Column { name, points }
}

// Tries adding each range that's as wide as the evidence at `positions` allows. That's a whole run
// of neighboring numbers that all got the same advice.
fn Search.try_ranges(edit self, column: Column, conditions: [Condition], positions: [Int]) {
  var points = List<Point>()
  for i in positions { points.extend(column.points[i]) }

  points.sort_by_int(point => point.number)
  ties = points.chunks_by(point => point.number)
  for run in ties.chunks_by(sole_advice) {
    [lowest, .., highest] = run else continue
    if run.sum(tie => tie.size) < @gain_to_match or sole_advice(lowest) is none { continue }
    gain = count_unexplained(@evidence, run)
    if gain < @gain_to_match { continue }

    range = Range { name: column.name, low: lowest[0].number, high: highest[0].number }
    narrower = Conditions.of((conditions + [range.condition()]).sorted())
      else panic("there are three at most")
    rule = Rule { conditions: narrower, advice: @evidence[lowest[0].position].answer.advice }
    if not @known.has(rule) { @consider(rule, gain) }
  }
}

// Returns none if their answers differ.
fn sole_advice(points: [Point]) -> Int? {
  first = points[0].advice_id
  if points.all(point => point.advice_id == first) { first } else { none }
}

// An answer counts once, however many of these numbers it has.
fn count_unexplained(evidence: [Evidence], run: [[Point]]) -> Size {
  var unexplained = Set<Int>()
  for tie in run {
    for point in tie {
      if not evidence[point.position].is_explained { unexplained.add(point.position) }
    }
  }

  unexplained.size
}

// What a rule, a HISTORY or a FORGET asks of a question.
import ./words { Fact, is_fact, is_name, max_facts }

// Either a fact that the question has to have, or a range, such as "budget:20..45". Each has just
// one spelling, so conditions are compared and sorted as text.
pub type Condition = Text where is_fact(it) or parse_range(it) is not none
pub type Conditions = List<Condition> where 1 <= it.size <= max_facts

pub type Number = Int where 0 <= it <= 999_999_999

// Asks for a fact of this name whose value is a number from `low` to `high`, ends included.
pub data Range { name: Str, low: Number, high: Number }

pub fn Range.condition(self) -> Condition { "{@name}:{@low}..{@high}" }

pub fn meets_all(question: [Fact], conditions: [Condition]) -> Bool {
  claim result == every condition in conditions { meets(question, condition) }
  claim never panics
  claim terminates

  conditions.all(condition => is_met(question, condition))
}

fn is_met(question: [Fact], condition: Condition) -> Bool {
  claim result == meets(question, condition)
  claim never panics
  claim terminates

  range = parse_range(condition) else return question.has(condition)
  question.any(
    fact => number_in(fact, range.name) is some(number) and range.low <= number <= range.high
  )
}

// The fact's value, if it has this name and that's a number.
pub fn number_in(fact: Fact, name: Str) -> Number? {
  claim every number: Number { (result == number) == (fact == "{name}={number}") }

  parse_number(try fact.strip_prefix(name)?.strip_prefix("="))
}

fn parse_number(text: Str) -> Number? {
  claim every number: Number { (result == number) == (text == "{number}") }

  proof one_decimal(text.bytes)

  if text.size > 1 and text[0] == '0' { return none }
  Number.of(try text.parse_digits(10))
}

pub fn parse_range(text: Str) -> Range? {
  claim if result is some(range) {
    text == "{range.name}:{range.low}..{range.high}" and range.low < range.high
  }

  (name, ends) = text.cut(':')
  (first, rest) = (try ends).cut('.')
  low = try parse_number(first)
  high = try parse_number(try rest?.strip_prefix("."))
  if is_name(name) and low < high { Range { name, low, high } } else { none }
}

// Sorts the conditions and drops repeats, as for a question's facts.
pub fn parse_conditions(text: [Str]) -> Conditions? {
  claim if result is some(parsed) {
    (every word in text {
      any condition in parsed { condition == word }
    })
      and every condition in parsed {
        any word in text { condition == word }
      }
  }

  var conditions = List<Condition>()
  for done, word in text {
    invariant conditions.size == done and every i in 0..done { conditions[i] == text[i] }

    conditions.push(try Condition.of(word))
  }

  conditions.sort()
  prove every condition in conditions {
    any word in text { condition == word }
  }

  conditions.dedup()
  prove every condition in conditions {
    any word in text { condition == word }
  }

  Conditions.of(conditions)
}

// ## The same in a claim's words, which say how a number is written, and not how it's read

pub spec fn has_number(question: [Fact], name: Str, number: Number) -> Bool {
  any fact in question { fact == "{name}={number}" }
}

pub spec fn meets(question: [Fact], condition: Condition) -> Bool {
  opaque

  if parse_range(condition) is some(range) {
    any number: Number {
      range.low <= number <= range.high and has_number(question, range.name, number)
    }
  } else {
    question.has(condition)
  }
}

// Whether the condition is a range, and this fact is at one of its ends.
pub spec fn is_end(fact: Fact, condition: Condition) -> Bool {
  parse_range(condition) is some(range)
    and (fact == "{range.name}={range.low}" or fact == "{range.name}={range.high}")
}

// What a rule, a HISTORY or a FORGET asks of a question.
import ./words { Fact, is_fact, is_name, max_facts }

// Either a fact that the question has to have, or a range, such as "budget:20..45". Each has just
// one spelling, so conditions are compared and sorted as text.
pub type Condition = Text where is_fact(it) or parse_range(it) is not none
pub type Conditions = List<Condition> where 1 <= it.size <= max_facts

pub type Number = Int where 0 <= it <= 999_999_999

// Asks for a fact of this name whose value is a number from `low` to `high`, ends included.
pub data Range { name: Str, low: Number, high: Number }

pub fn Range.condition(self) -> Condition { "{@name}:{@low}..{@high}" }

pub fn meets_all(question: [Fact], conditions: [Condition]) -> Bool {
  conditions.all(condition => match parse_range(condition) {
    some(range) => question.any(fact => range.includes(fact))
    none => question.has(condition)
  })
}

fn Range.includes(self, fact: Fact) -> Bool {
  number_in(fact, @name) is some(number) and @low <= number <= @high
}

// The fact's value, if it has this name and that's a number.
pub fn number_in(fact: Fact, name: Str) -> Number? {
  parse_number(try fact.strip_prefix(name)?.strip_prefix("="))
}

fn parse_number(text: Str) -> Number? {
  if text.size > 1 and text[0] == '0' { return none }
  Number.of(try text.parse_digits(10))
}

pub fn parse_range(text: Str) -> Range? {
  (name, ends) = text.cut(':')
  (first, rest) = (try ends).cut('.')
  low = try parse_number(first)
  high = try parse_number(try rest?.strip_prefix("."))
  if is_name(name) and low < high { Range { name, low, high } } else { none }
}

// Sorts the conditions and drops repeats, as for a question's facts.
pub fn parse_conditions(text: [Str]) -> Conditions? {
  var conditions = List<Condition>()
  for word in text { conditions.push(try Condition.of(word)) }

  conditions.sort()
  conditions.dedup()
  Conditions.of(conditions)
}

// ## The same in a claim's words

pub spec fn meets(question: [Fact], condition: Condition) -> Bool {
  if parse_range(condition) is some(range) {
    any fact in question {
      number_in(fact, range.name) is some(number) and range.low <= number <= range.high
    }
  } else {
    question.has(condition)
  }
}

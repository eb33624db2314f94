// A rule, and how it relates to one question or answer.
import ./condition { Conditions, is_end, meets, meets_all, parse_range }
import ./words { Advice, Answer, Fact, Facts }

// Says that a question that meets all of these conditions gets this advice.
pub data Rule { conditions: Conditions, advice: Advice }

pub fn Rule.covers(self, question: Facts) -> Bool { meets_all(question, @conditions) }

pub fn Rule.has_range(self) -> Bool {
  @conditions.any(condition => parse_range(condition) is not none)
}

// The facts at the low end and at the high end of its range, if it has one.
pub fn Rule.ends(self) -> List<Fact> {
  claim every fact: Fact {
    result.has(fact) == any condition in @conditions { is_end(fact, condition) }
  }

  var ends = List<Fact>()
  for condition in @conditions {
    if parse_range(condition) is some(range) {
      ends.push("{range.name}={range.low}")
      ends.push("{range.name}={range.high}")
    }
  }

  ends
}

pub fn Rule.is_supported_by(self, answer: Answer) -> Bool {
  claim result == would_give(self, answer)

  answer.advice == @advice and @covers(answer.question)
}

pub fn Rule.is_contradicted_by(self, answer: Answer) -> Bool {
  answer.advice != @advice and @covers(answer.question)
}

// ## The same in a claim's words, which share no code with the functions above

pub spec fn applies(rule: Rule, question: [Fact]) -> Bool {
  every condition in rule.conditions { meets(question, condition) }
}

pub spec fn would_give(rule: Rule, answer: Answer) -> Bool {
  applies(rule, answer.question) and rule.advice == answer.advice
}

pub spec fn disagrees(rule: Rule, answer: Answer) -> Bool {
  applies(rule, answer.question) and rule.advice != answer.advice
}

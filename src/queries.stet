// What's read from the State. Her answers and her rules may each fill most of memory, so read them
// one at a time, and list only their numbers.
part of state

pub const max_answers_shown = 20
const rules_per_batch = 16

// Why a rule can't be put into use: the latest answers that contradict it, with the latest first.
pub data Disagreement { answers: List<Answer> }

// How many answers and rules there are.
pub fn State.size(self) -> Int { @answers.size() + @entries.size() }

// ## Finding answers

fn State.answers_supporting(self, rule: Rule) -> List<AnswerId> {
  claim every id in result {
    @answers.row(id) is some(answer) and would_give(rule, answer)
  }

  claim every id: AnswerId {
    if @answers.row(id) is some(answer) and would_give(rule, answer) { result.has(id) }
  }

  claim every i in 0..result.size, j in 0..i { result[j] < result[i] }

  var found = List<AnswerId>()
  for row in @answers.all() {
    invariant every id in found {
      @answers.row(id) is some(answer) and would_give(rule, answer)
    }

    if rule.is_supported_by(row.value()) { found.push(row.key()) }
  }

  found
}

// The latest answers that this rule would give and no listed one explains, up to this many.
fn State.unexplained_answers(self, rule: Rule, most: Int) -> List<AnswerId> {
  claim @are_unexplained(rule, result)

  alike = @entries.all().values().filter(entry => entry.rule.advice == rule.advice)
  var found = List<AnswerId>()
  for row in @answers.all().reversed() {
    invariant every id in found { @is_unexplained(rule, id) and not _rest.rows_left().has(id) }
    invariant every i in 0..found.size, j in 0..i { found[i] != found[j] }

    if found.size >= most { break }
    answer = row.value()
    if rule.is_supported_by(answer) and not alike.any(entry => entry.explains(row.key(), answer)) {
      found.push(row.key())
    }
  }

  found
}

fn State.agrees_with(self, rule: Rule) -> Bool {
  claim result == @never_contradicts(rule)

  for row in @answers.all() {
    if rule.is_contradicted_by(row.value()) { return false }
  }

  true
}

fn State.disagreement(self, rule: Rule) -> Disagreement {
  claim if not @never_contradicts(rule) { @bears_out(result, rule) }

  var answers = List<Answer>()
  for row in @answers.all().reversed() {
    invariant answers.size < max_answers_shown
    invariant every answer in answers { @contradicts(answer, rule) }
    invariant if answers.is_empty() {
      every id: AnswerId {
        if @answers.row(id) is some(answer) and disagrees(rule, answer) {
          _rest.rows_left().has(id)
        }
      }
    }

    answer = row.value()
    if rule.is_contradicted_by(answer) { answers.push(answer) }
    if answers.size == max_answers_shown { break }
  }

  Disagreement { answers }
}

// Whether this rule covers a recorded answer whose question has this fact.
fn State.has_example_with(self, rule: Rule, fact: Fact) -> Bool {
  claim result == @has_answered(rule, fact)

  for row in @answers.all() {
    question = row.value().question
    if question.has(fact) and rule.covers(question) { return true }
  }

  false
}

// ## Finding rules

pub fn State.rule(self, id: RuleId) -> Rule { (@entries.get(id) else panic("it's listed")).rule }

fn State.number_of(self, rule: Rule) -> RuleId? {
  claim if result is some(id) {
    @entries.row(id)?.rule == rule
  } else {
    every id: RuleId { @entries.row(id)?.rule != rule }
  }

  for row in @entries.all() {
    if row.read(entry => entry.rule == rule) { return row.key() }
  }

  none
}

fn State.rules_where(self, test: pure fn(Entry) -> Bool) -> List<RuleId> {
  claim every id: RuleId {
    result.has(id) == (@entries.row(id) is some(entry) and test(entry))
  }

  claim every i in 0..result.size, j in 0..i { result[j] < result[i] }

  var found = List<RuleId>()
  for row in @entries.all() {
    if row.read(entry => test(entry)) { found.push(row.key()) }
  }

  found
}

pub fn State.approved_rules_covering(self, question: Facts) -> List<RuleId> {
  claim every id: RuleId { result.has(id) == (@rule_in_force(id, question) is not none) }
  claim every i in 0..result.size, j in 0..i { result[j] < result[i] }

  @rules_where(entry => entry.status is :approved and entry.rule.covers(question))
}

fn State.rules_stopped_by(self, answer: Answer) -> List<RuleId> {
  @rules_where(entry => {
    entry.status is :proposed | :approved and entry.rule.is_contradicted_by(answer)
  })
}

// The rules that would give one of these answers, which all have this advice.
fn State.rules_giving(self, advice: Advice, outdated: [AnswerId]) -> List<RuleId> {
  proved require every id in outdated { @answers.row(id)?.advice == advice }
  claim every id: RuleId { result.has(id) == @gives_any(id, outdated) }

  // Reading an answer is slow, so each is tried on several rules.
  alike = @rules_where(entry => entry.rule.advice == advice)
  var found = List<RuleId>(), done: Size = 0
  while done < alike.size {
    invariant done <= alike.size and every id: RuleId {
      found.has(id) == (alike[..done].has(id) and @gives_any(id, outdated))
    }

    end = min(done + rules_per_batch, alike.size)
    found.append(@rules_giving_among(alike[done..end], outdated))
    done = end
  }

  found
}

fn State.rules_giving_among(self, ids: [RuleId], outdated: [AnswerId]) -> List<RuleId> {
  claim every id: RuleId { result.has(id) == (ids.has(id) and @gives_any(id, outdated)) }

  rules = ids.map(id => @rule(id))
  var found = List<RuleId>()
  for done, answer_id in outdated {
    invariant every id: RuleId {
      found.has(id) == (ids.has(id) and @gives_any(id, outdated[..done]))
    }

    answer = @answers.get(answer_id) else panic("each of them is recorded")
    spec before = found
    for at, rule in rules {
      invariant every id: RuleId {
        found.has(id)
          == (before.has(id) or any i in 0..at { ids[i] == id and would_give(rules[i], answer) })
      }

      if rule.is_supported_by(answer) { found.push_unique(ids[at]) }
    }
  }

  found
}

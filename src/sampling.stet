// Chooses which of the approved rules' cases go to the founder.
must only panic explicitly

import ./state { RuleId }

// Every rule has one case in this many checked.
pub type Interval = Int where it >= 1

// For each rule, how many cases it has answered since its last check.
pub type Sampler { pub readonly interval: Interval, streaks: Map<RuleId, Int> = Map() }
  claim every _, streak in @streaks { 0 <= streak < @interval }
  claim every method { @interval == old @interval }

// How many more cases a rule may answer before it's due for a check.
pub spec fn Sampler.allowance(self, rule: RuleId) -> Int {
  claim 0 <= result < @interval

  @interval - 1 - (@streaks.get(rule) else 0)
}

pub fn Sampler.new(interval: Interval) -> Sampler {
  claim result.interval == interval
    and every rule: RuleId { result.allowance(rule) == interval - 1 }

  Sampler { interval }
}

fn Sampler.streak(self, rule: RuleId) -> Int { @streaks.get(rule) else 0 }

pub fn Sampler.is_due(self, rule: RuleId) -> Bool {
  claim result == (@allowance(rule) == 0)

  @streak(rule) >= @interval - 1
}

// Notes a case that these rules answered. A check that's due stays due.
pub fn Sampler.count_answer(edit self, rules: [RuleId]) {
  claim every rule: RuleId {
    @allowance(rule) == max((old self).allowance(rule) - rules.count(each => each == rule), 0)
  }

  for done, rule in rules {
    invariant every id: RuleId {
      @allowance(id) == max((old self).allowance(id) - rules[..done].count(each => each == id), 0)
    }

    if not @is_due(rule) { @streaks[rule] = @streak(rule) + 1 }
  }
}

// Notes a case of these rules that went to her.
pub fn Sampler.count_check(edit self, rules: [RuleId]) {
  claim every rule: RuleId {
    @allowance(rule) == if rules.has(rule) { @interval - 1 } else { (old self).allowance(rule) }
  }

  for rule in rules { @streaks[rule] = 0 }
}

// Chooses which of the approved rules' cases go to the founder.
must only panic explicitly

import ./state { RuleId }

// Every rule has one case in this many checked.
pub type Interval = Int where it >= 1

// For each rule, how many cases it has answered since its last check.
pub type Sampler { interval: Interval, streaks: Map<RuleId, Int> = Map() }

pub fn Sampler.new(interval: Interval) -> Sampler { Sampler { interval } }

fn Sampler.streak(self, rule: RuleId) -> Int { @streaks.get(rule) else 0 }

pub fn Sampler.is_due(self, rule: RuleId) -> Bool { @streak(rule) >= @interval - 1 }

// Notes a case that these rules answered. A check that's due stays due.
pub fn Sampler.count_answer(edit self, rules: [RuleId]) {
  for rule in rules {
    if not @is_due(rule) { @streaks[rule] = @streak(rule) + 1 }
  }
}

// Notes a case of these rules that went to her.
pub fn Sampler.count_check(edit self, rules: [RuleId]) {
  for rule in rules { @streaks[rule] = 0 }
}

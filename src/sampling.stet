// Chooses which of the approved rules' cases go to the founder.
must only panic explicitly

import ./state { RuleId, State }

// Every rule has one case in this many checked.
pub type Interval = Int where it >= 1

// How many cases a rule has answered since its last check. It goes on counting once a check is due,
// since a restart may bring a longer interval.
type Streak = Int where it >= 0
pub type Streaks = Map<RuleId, Streak>

// Stands for a streak that isn't known. It's due at any interval.
const longest_streak: Streak = Int.max_value()

// The streaks to go on from if the real ones are lost.
pub fn lost_streaks(state: State) -> Streaks {
  // Only a proposal is sure never to have answered.
  claim every id: RuleId {
    if state.entries.row(id) is some(entry) and entry.status is not :proposed {
      result.get(id) == longest_streak
    }
  }

  var streaks = Streaks()
  for row in state.entries.all() {
    if row.value().status is not :proposed { streaks[row.key()] = longest_streak }
  }

  streaks
}

pub type Sampler { pub readonly interval: Interval, pub readonly streaks: Streaks }
  claim every method { @interval == old @interval }

// How many more cases a rule may answer before it's due for a check.
pub spec fn Sampler.allowance(self, rule: RuleId) -> Int {
  claim 0 <= result < @interval

  max(@interval - 1 - (@streaks.get(rule) else 0), 0)
}

pub fn Sampler.new(interval: Interval, streaks: Streaks) -> Sampler {
  claim result.interval == interval and identical(result.streaks, streaks)

  Sampler { interval, streaks }
}

fn Sampler.streak(self, rule: RuleId) -> Streak { @streaks.get(rule) else 0 }

pub fn Sampler.is_due(self, rule: RuleId) -> Bool {
  claim result == (@allowance(rule) == 0)

  @streak(rule) >= @interval - 1
}

// Notes a case that these rules answered. A check that's due stays due.
pub fn Sampler.count_answer(edit self, rules: [RuleId]) {
  claim every rule: RuleId {
    @allowance(rule) == max((old self).allowance(rule) - rules.count(each => each == rule), 0)
  }

  for rule in rules {
    if @streak(rule) < longest_streak { @streaks[rule] = @streak(rule) + 1 }
  }
}

// Notes a case of these rules that went to her.
pub fn Sampler.count_check(edit self, rules: [RuleId]) {
  claim every rule: RuleId {
    @allowance(rule) == if rules.has(rule) { @interval - 1 } else { (old self).allowance(rule) }
  }

  for rule in rules { @streaks[rule] = 0 }
}

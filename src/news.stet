// What the founder is told without asking. Each connection compares the present with what it has
// sent, so a slow one skips ahead and needs no outbox.
import server/listener { EndReason }
import server/store
import ./desk { Code, Desk }
import ./lines { Line }
import ./rule { Rule }
import ./state { database, Entry, RuleId, State }
import ./words { Fact, Facts }

const max_examples = 3

// What one connection has been sent.
pub type Feed {
  state_revision: Int? = none,
  entries: store.Table<RuleId, Entry> = store.Table(),  // A copy, which shares the store's rows.
  proposals: List<RuleId> = [],                         // Only these can be withdrawn.
  desk_change_count: Int? = none,
  codes: Set<Code> = Set(),
}

pub fn Feed.new() -> Feed { Feed {} }

pub fn Feed.is_behind(self) -> Bool {
  @state_revision != database.state().revision or @desk_change_count != Desk.change_count()
}

// Adds the lines that bring her up to date.
pub fn Feed.catch_up(edit self, add: fn(Line) fails EndReason) {
  @add_rule_news(database.state(), add)
  @add_question_news(add)
}

fn Feed.add_rule_news(edit self, state: State, add: fn(Line) fails EndReason) {
  if @state_revision == state.revision { return }
  @state_revision = state.revision

  for id in @proposals {
    if not state.entries.has(id) {
      was = @entries.get(id) else panic("she was shown it")
      add(lines.withdrawn(id, was.rule))
    }
  }

  @proposals.retain(id => state.entries.get(id)?.status is some(:proposed))
  for row in state.entries.all() {
    id = row.key()
    if row.read(entry => @entries.read(id, was => was == entry)) == true { continue }
    entry = row.value()
    add(lines.entry(id, entry))
    if entry.status is :proposed {
      @proposals.push(id)
      for line in example_lines(state, id, entry.rule) { add(line) }
    }
  }

  @entries = copy state.entries
}

// How many answers a proposal rests on, and some of their questions that differ. Those are the
// latest at each end of its range, if it has one, and then the latest others.
fn example_lines(state: State, id: RuleId, rule: Rule) -> List<Line> {
  ends = rule.ends()
  var support = 0, at_ends = Map<Fact, Facts>(), latest = List<Facts>()
  for row in state.answers.all().reversed() {
    question = row.value().question
    if not rule.covers(question) { continue }
    support += 1
    if latest.size < max_examples { latest.push_unique(question) }
    for end in ends {
      if question.has(end) and not at_ends.has(end) { at_ends[end] = question }
    }
  }

  var examples = List<Facts>()
  for end in ends {
    examples.push_unique(at_ends.get(end) else panic("a proposal's ends are recorded"))
  }

  for question in latest { examples.push_unique(question) }

  [lines.support(id, support)]
    + examples.first_items(max_examples).map(question => lines.example(id, question))
}

fn Feed.add_question_news(edit self, add: fn(Line) fails EndReason) {
  @desk_change_count = Desk.change_count()
  pending = Set.of(Desk.pending_codes())
  for code in @codes {
    if not pending.has(code) { add(lines.closed(code)) }
  }

  @codes.retain(code => pending.has(code))
  for code in pending {
    if @codes.has(code) { continue }

    // It may have left the desk while the last batch was being sent.
    ticket = Desk.ticket(code) else continue
    add(lines.question(ticket))
    @codes.add(code)
  }
}

// What the founder is told without asking. Each connection compares the present with what it has
// sent, so a slow one skips ahead and needs no outbox.
import server/listener { Connection }
import server/store
import ./desk { Code, Desk }
import ./rule { Rule }
import ./state { database, Entry, RuleId, State, status_name }
import ./wire { Batch }
import ./words { Answer, Fact, Facts }

const max_examples = 3

// What one connection has been sent.
pub type Feed {
  state_revision: Int? = none,
  entries: store.Table<RuleId, Entry> = store.Table(),  // A copy, which shares the store's rows.
  proposals: List<RuleId> = [],                         // Only these can be withdrawn.
  desk_revision: Int? = none,
  codes: Set<Code> = Set(),
}

pub fn Feed.new() -> Feed { Feed {} }

pub fn Feed.is_behind(self) -> Bool {
  @state_revision != database.state().revision or @desk_revision != Desk.revision()
}

// Sends the lines that bring her up to date.
pub fn Feed.catch_up(edit self, edit connection: Connection) {
  var batch = Batch()
  @add_rule_news(edit batch, edit connection, database.state())
  @add_question_news(edit batch, edit connection)
  batch.send(edit connection)
}

fn Feed.add_rule_news(edit self, edit batch: Batch, edit connection: Connection, state: State) {
  if @state_revision == state.revision { return }
  @state_revision = state.revision

  for id in @proposals {
    if not state.entries.has(id) {
      was = @entries.get(id) else panic("she was shown it")
      batch.add(edit connection, rule_line(id, "withdrawn", was.rule))
    }
  }

  @proposals.retain(id => state.entries.get(id)?.status is some(:proposed))
  for row in state.entries.all() {
    id = row.key()
    if row.read(entry => @entries.read(id, was => was == entry)) == true { continue }
    entry = row.value()
    batch.add(edit connection, entry_line(id, entry))
    if entry.status is :proposed {
      @proposals.push(id)
      batch.add(edit connection, example_lines(state, id, entry.rule))
    }
  }

  @entries = copy state.entries
}

pub fn entry_line(id: RuleId, entry: Entry) -> Text {
  rule_line(id, status_name(entry.status), entry.rule)
}

fn rule_line(id: RuleId, status: Str, rule: Rule) -> Text {
  "RULE {id} {status} {rule.conditions.join(" ")} => {rule.advice}\n"
}

pub fn past_line(answer: Answer) -> Text { "PAST {answer.question.join(" ")} => {answer.advice}\n" }

// How many answers a proposal rests on, and some of their questions that differ. Those are the
// latest at each end of its range, if it has one, and then the latest others.
fn example_lines(state: State, id: RuleId, rule: Rule) -> Text {
  ends = rule.ends()
  var support = 0, at_ends = Map<Fact, Facts>(), latest = List<Facts>()
  for row in state.answers.all().reversed() {
    question = row.value().question
    if not rule.covers(question) { continue }
    support += 1
    if latest.size < max_examples { latest.push_unique(question) }
    for end in ends {
      if question.has(end) and not at_ends.has(end) { at_ends[end] = question }
    }
  }

  var examples = List<Facts>()
  for end in ends {
    examples.push_unique(at_ends.get(end) else panic("a proposal's ends are recorded"))
  }

  for question in latest { examples.push_unique(question) }

  lines = examples.first_items(max_examples).map(question => "EXAMPLE {id} {question.join(" ")}\n")
  "SUPPORT {id} {support}\n{lines.join("")}"
}

fn Feed.add_question_news(edit self, edit batch: Batch, edit connection: Connection) {
  @desk_revision = Desk.revision()
  pending = Set.of(Desk.pending_codes())
  for code in @codes {
    if not pending.has(code) { batch.add(edit connection, "CLOSED {code}\n") }
  }

  @codes.retain(code => pending.has(code))
  for code in pending {
    if @codes.has(code) { continue }

    // It may have left the desk while the last batch was being sent.
    ticket = Desk.ticket(code) else continue
    batch.add(edit connection, "QUESTION {code} {ticket.reason.name} {ticket.question.join(" ")}\n")
    @codes.add(code)
  }
}

// The founder's commands. README.md lists them.
import server/listener { Connection }
import ./changes
import ./condition { Condition, Conditions, meets_all }
import ./desk { Code, Desk, Reservation }
import ./news
import ./refusal { Refusal }
import ./room
import ./rule { Rule }
import ./state { Change, database, Disagreement, max_answers_shown, Outcome, RuleId }
import ./wire { Batch }
import ./words { Advice }

// Whether these words of hers call for this change.
spec fn asks_for(request: [Str], change: Change) -> Bool {
  match change {
    :approve(id) => request is ["APPROVE", number] and number.parse_digits(10) == Int(id)
    :reject(id) => request is ["REJECT", number] and number.parse_digits(10) == Int(id)
    :forget(pattern) => request is ["FORGET", ..] and spells_out(request, pattern)
    :write(rule) => request is ["WRITE", ..] and spells_out(request, rule)
    :record(given) => request is ["ANSWER", code, ..]
      and any Desk.begin_save(reserved, advice) returned answer {
        reserved == code and words.parse_advice(request[2..]) == advice and answer == given
      }
    :retry(_) | :propose(_, _) => false
  }
}

// Whether the words after her verb are this rule's conditions, an arrow and its advice.
spec fn spells_out(request: [Str], rule: Rule) -> Bool {
  any arrow in 1..request.size {
    request[arrow] == "=>"
      and condition.parse_conditions(request[1..arrow]) == rule.conditions
      and words.parse_advice(request[arrow + 1..]) == rule.advice
  }
}

// Sends any list that the reply begins with, and returns its last line, which begins with OK.
pub fn run(line: [u8], edit connection: Connection) -> Text {
  // A line changes only what it asks for. So a rule is approved only by APPROVE and its number, or
  // by WRITE and its words.
  claim before wire.split_words(text) { text == line }
  claim before changes.save(change) {
    last wire.split_words returned request and asks_for(request, change)
  }

  // She gets OK only once that change is saved.
  claim changes.save.calls.size <= 1
  claim if succeeds {
    changes.save returned _
      or (last wire.split_words returned request and request is ["HISTORY" | "RULES", ..])
  }

  // Nothing but `write` replies to WRITE.
  claim if succeeds {
    last write returned result
      or (last wire.split_words returned request and request is not ["WRITE", ..])
  }

  room.wait_for_command()
  request = wire.split_words(line)
  match request {
    ["ANSWER", code, ..] => answer(code, parse_advice(request[2..]))
    ["APPROVE", id] => approve(parse_rule_id(id))
    ["REJECT", id] => reject(parse_rule_id(id))
    ["WRITE", ..] => write(parse_rule(request[1..]))
    ["FORGET", ..] => forget(parse_rule(request[1..]))
    ["HISTORY"] => history(edit connection, [])
    ["HISTORY", ..] => history(edit connection, parse_conditions(request[1..]))
    ["RULES"] => list_rules(edit connection)
    ["ANSWER" | "APPROVE" | "REJECT" | "RULES", ..] => fail Refusal.bad
    else => fail Refusal.unknown
  } catch Disagreement(shown) {
    var batch = Batch()
    for answer in shown.answers { batch.add(edit connection, news.past_line(answer)) }

    batch.send(edit connection)
    fail Refusal.disagrees
  }
}

fn parse_advice(text: [Str]) -> Advice { words.parse_advice(text) else fail Refusal.bad }

fn parse_conditions(text: [Str]) -> Conditions {
  condition.parse_conditions(text) else fail Refusal.bad
}

// Reads "to=dad => wool socks".
fn parse_rule(text: [Str]) -> Rule {
  arrow = text.find("=>") else fail Refusal.bad
  Rule { conditions: parse_conditions(text[..arrow]), advice: parse_advice(text[arrow + 1..]) }
}

fn parse_rule_id(text: Str) -> RuleId { RuleId(text.parse_digits(10) else fail Refusal.bad) }

// The customer hears only once the answer is saved, so no crash can make the relay forget advice
// that it has passed on.
fn answer(code: Code, advice: Advice) -> Text {
  claim before Desk.deliver(to, what) {
    to == code
      and what == advice
      and last Desk.begin_save(code, advice) returned some(answer)
      and changes.save(:record(answer)) returned _
  }

  // If a retry of her last answer is under way and fails, this one has to replace it.
  if not desk.changed.wait_until(forever, () => not Desk.is_retrying(code)) { fail Refusal.closing }

  given = Desk.begin_save(code, advice) else fail Refusal.missing
  reservation = Reservation(code)
  _ = changes.save(:record(given))
  if Desk.deliver(reservation.code, advice) { "OK" } else { "OK late" }
}

fn confirm(outcome: Outcome) -> Text {
  match outcome {
    :done => "OK"
    :struck_out(count) => "OK {count}"
    :written(id) => "OK {id}"
  }
}

fn approve(id: RuleId) -> Text { confirm(changes.save(:approve(id))) }

fn reject(id: RuleId) -> Text { confirm(changes.save(:reject(id))) }

fn write(rule: Rule) -> Text {
  // She's told the number that the change gave her rule.
  claim if succeeds {
    last changes.save(:write(rule)) returned :written(id) and result == "OK {id}"
  }

  confirm(changes.save(:write(rule)))
}

// It's the one change that grows with her history.
fn forget(pattern: Rule) -> Text {
  room.check_for_forget(pattern)
  confirm(changes.save(:forget(pattern)))
}

fn history(edit connection: Connection, conditions: [Condition]) -> Text {
  state = database.state()
  var batch = Batch(), count = 0
  for row in state.answers.all().reversed() {
    past = row.value()
    if not meets_all(past.question, conditions) { continue }
    count += 1
    if count <= max_answers_shown { batch.add(edit connection, news.past_line(past)) }
  }

  batch.send(edit connection)
  "OK {count}"
}

fn list_rules(edit connection: Connection) -> Text {
  state = database.state()
  var batch = Batch()
  for row in state.entries.all() {
    batch.add(edit connection, news.entry_line(row.key(), row.value()))
  }

  batch.send(edit connection)
  "OK {state.entries.size()}"
}

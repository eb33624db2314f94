// The founder's commands. README.md lists them.
import ./changes
import ./condition { Condition, Conditions, meets_all }
import ./desk { Code, Desk, Reservation }
import ./refusal { Refusal }
import ./reply { Reply }
import ./room
import ./rule { Rule }
import ./state { AnswerId, Change, database, max_answers_shown, Outcome, RuleId }
import ./wire
import ./words { Advice }

// Whether these words of hers call for this change.
spec fn asks_for(request: [Str], change: Change) -> Bool {
  match change {
    :approve(id) => request is ["APPROVE", number] and number.parse_digits(10) == Int(id)
    :reject(id) => request is ["REJECT", number] and number.parse_digits(10) == Int(id)
    :forget(pattern) => request is ["FORGET", ..] and spells_out(request, pattern)
    :write(rule) => request is ["WRITE", ..] and spells_out(request, rule)
    :record(given) => request is ["ANSWER", code, ..]
      and any Desk.begin_save(reserved, advice) returned answer {
        reserved == code and words.parse_advice(request[2..]) == advice and answer == given
      }
    :retry(_) | :propose(_, _) => false
  }
}

// Whether the words after her verb are this rule's conditions, an arrow and its advice.
spec fn spells_out(request: [Str], rule: Rule) -> Bool {
  any arrow in 1..request.size {
    request[arrow] == "=>"
      and condition.parse_conditions(request[1..arrow]) == rule.conditions
      and words.parse_advice(request[arrow + 1..]) == rule.advice
  }
}

// Returns a reply that ends with OK, or fails with the reason for an ERR.
pub fn run(line: [u8]) -> Reply {
  // A line changes only what it asks for. So a rule is approved only by APPROVE and its number, or
  // by WRITE and its words.
  claim before wire.split_words(text) { text == line }
  claim before changes.save(change) {
    last wire.split_words returned request and asks_for(request, change)
  }

  // She gets OK only once that change is saved, so nothing can be sent from here.
  claim never uses network
  claim changes.save.calls.size <= 1
  claim if succeeds {
    changes.save returned _
      or (last wire.split_words returned request and request is ["HISTORY" | "RULES", ..])
  }

  // Nothing but `write` replies to WRITE.
  claim if succeeds {
    last write returned result
      or (last wire.split_words returned request and request is not ["WRITE", ..])
  }

  room.wait_for_command()
  request = wire.split_words(line)
  match request {
    ["ANSWER", code, ..] => answer(code, parse_advice(request[2..]))
    ["APPROVE", id] => approve(parse_rule_id(id))
    ["REJECT", id] => reject(parse_rule_id(id))
    ["WRITE", ..] => write(parse_rule(request[1..]))
    ["FORGET", ..] => forget(parse_rule(request[1..]))
    ["HISTORY"] => history([])
    ["HISTORY", ..] => history(parse_conditions(request[1..]))
    ["RULES"] => list_rules()
    ["ANSWER" | "APPROVE" | "REJECT" | "RULES", ..] => fail Refusal.bad
    else => fail Refusal.unknown
  }
}

fn parse_advice(text: [Str]) -> Advice { words.parse_advice(text) else fail Refusal.bad }

fn parse_conditions(text: [Str]) -> Conditions {
  condition.parse_conditions(text) else fail Refusal.bad
}

// Reads "to=dad => wool socks".
fn parse_rule(text: [Str]) -> Rule {
  arrow = text.find("=>") else fail Refusal.bad
  Rule { conditions: parse_conditions(text[..arrow]), advice: parse_advice(text[arrow + 1..]) }
}

fn parse_rule_id(text: Str) -> RuleId { RuleId(text.parse_digits(10) else fail Refusal.bad) }

// The customer hears only once the answer is saved, so no crash can make the relay forget advice
// that it has passed on.
fn answer(code: Code, advice: Advice) -> Reply {
  claim before Desk.deliver(to, what) {
    to == code
      and what == advice
      and last Desk.begin_save(code, advice) returned some(answer)
      and changes.save(:record(answer)) returned _
  }

  // If a retry of her last answer is under way and fails, this one has to replace it.
  if not desk.changed.wait_until(forever, () => not Desk.is_retrying(code)) { fail Refusal.closing }

  given = Desk.begin_save(code, advice) else fail Refusal.missing
  reservation = Reservation(code)
  _ = changes.save(:record(given))
  Reply { last_line: if Desk.deliver(reservation.code, advice) { "OK" } else { "OK late" } }
}

fn confirm(outcome: Outcome) -> Reply {
  last_line = match outcome {
    :done => "OK"
    :struck_out(count) => "OK {count}"
    :written(id) => "OK {id}"
  }

  Reply { last_line }
}

fn approve(id: RuleId) -> Reply { confirm(changes.save(:approve(id))) }

fn reject(id: RuleId) -> Reply { confirm(changes.save(:reject(id))) }

fn write(rule: Rule) -> Reply {
  // She's told the number that the change gave her rule.
  claim if succeeds {
    last changes.save(:write(rule)) returned :written(id) and result.last_line == "OK {id}"
  }

  confirm(changes.save(:write(rule)))
}

// It's the one change that grows with her history.
fn forget(pattern: Rule) -> Reply {
  room.check_for_forget(pattern)
  confirm(changes.save(:forget(pattern)))
}

fn history(conditions: [Condition]) -> Reply {
  state = database.state()
  var shown = List<AnswerId>(), count = 0
  for row in state.answers.all().reversed() {
    if not meets_all(row.value().question, conditions) { continue }
    count += 1
    if count <= max_answers_shown { shown.push(row.key()) }
  }

  Reply { last_line: "OK {count}", listing: :history(state, shown) }
}

fn list_rules() -> Reply {
  state = database.state()
  Reply { last_line: "OK {state.entries.size()}", listing: :rules(state) }
}

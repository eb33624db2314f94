// The founder's commands. README.md lists them.
import ./changes
import ./desk { Code, Desk }
import ./news
import ./refusal { Refusal }
import ./rule { Rule }
import ./state { database, RuleId }
import ./wire
import ./words { Advice, Fact, Facts }

const max_history_lines = 20

// Returns the reply, whose last line begins with OK.
pub fn run(line: [u8]) -> Text {
  request = wire.split_words(line)
  match request {
    ["ANSWER", code, ..] => answer(code, parse_advice(request[2..]))
    ["APPROVE", id] => approve(parse_rule_id(id))
    ["REJECT", id] => reject(parse_rule_id(id))
    ["FORGET", ..] => forget(parse_pattern(request[1..]))
    ["HISTORY"] => history([])
    ["HISTORY", ..] => history(parse_facts(request[1..]))
    ["RULES"] => list_rules()
    ["ANSWER" | "APPROVE" | "REJECT" | "RULES", ..] => fail Refusal.bad
    else => fail Refusal.unknown
  }
}

fn parse_advice(text: [Str]) -> Advice { words.parse_advice(text) else fail Refusal.bad }

fn parse_facts(text: [Str]) -> Facts { words.parse_facts(text) else fail Refusal.bad }

// Reads "to=dad => wool socks".
fn parse_pattern(text: [Str]) -> Rule {
  arrow = text.find("=>") else fail Refusal.bad
  Rule { conditions: parse_facts(text[..arrow]), advice: parse_advice(text[arrow + 1..]) }
}

fn parse_rule_id(text: Str) -> RuleId { RuleId(text.parse_digits(10) else fail Refusal.bad) }

unique type Reservation { code: Code } cleanup Desk.end_save(code)

// The customer hears only once the answer is saved, so no crash can make the relay forget advice
// that it has passed on.
fn answer(code: Code, advice: Advice) -> Text {
  claim before Desk.deliver(to, what) { to == code and what == advice and changes.save returned _ }

  given = Desk.begin_save(code, advice) else fail Refusal.missing
  reservation = Reservation { code }
  _ = changes.save(:record(given))
  if Desk.deliver(reservation.code, advice) { "OK" } else { "OK late" }
}

fn approve(id: RuleId) -> Text {
  _ = changes.save(:approve(id))
  "OK"
}

fn reject(id: RuleId) -> Text {
  _ = changes.save(:reject(id))
  "OK"
}

fn forget(pattern: Rule) -> Text { "OK {changes.save(:forget(pattern))}" }

fn history(facts: [Fact]) -> Text {
  answers = database.state().answers_with(facts)
  var reply = ""
  for past in answers.first_items(max_history_lines) {
    reply.add("PAST {past.question.join(" ")} => {past.advice}\n")
  }

  "{reply}OK {answers.size}"
}

fn list_rules() -> Text {
  lines = database.state().entries.all().map(row => news.entry_line(row.key(), row.value()))
  "{lines.join("")}OK {lines.size}"
}

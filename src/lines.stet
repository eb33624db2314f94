// The lines of her news and of her lists, and the one way to send them.
import server/listener { Connection, EndReason }
import ./desk { Code, Ticket }
import ./rule { Rule }
import ./state { Entry, RuleId, status_name }
import ./words { Answer, Facts }

// Only this module can make one, and none can pass for the OK that confirms a command.
pub type Line { text: Text }
  claim @text.ends_with("\n") and not @text.starts_with("OK")

pub fn entry(id: RuleId, listed: Entry) -> Line {
  rule_line(id, status_name(listed.status), listed.rule)
}

pub fn withdrawn(id: RuleId, rule: Rule) -> Line { rule_line(id, "withdrawn", rule) }

fn rule_line(id: RuleId, status: Str, rule: Rule) -> Line {
  Line { text: "RULE {id} {status} {rule.conditions.join(" ")} => {rule.advice}\n" }
}

pub fn support(id: RuleId, count: Int) -> Line { Line { text: "SUPPORT {id} {count}\n" } }

pub fn example(id: RuleId, facts: Facts) -> Line {
  Line { text: "EXAMPLE {id} {facts.join(" ")}\n" }
}

pub fn past(answer: Answer) -> Line {
  Line { text: "PAST {answer.question.join(" ")} => {answer.advice}\n" }
}

pub fn question(ticket: Ticket) -> Line {
  Line { text: "QUESTION {ticket.code} {ticket.reason.name} {ticket.question.join(" ")}\n" }
}

pub fn closed(code: Code) -> Line { Line { text: "CLOSED {code}\n" } }

// ## Sending

// Whether these bytes are nothing but such lines.
pub spec fn is_list(bytes: [u8]) -> Bool {
  any lines: List<Line> { bytes == joined(lines) }
}

spec fn joined(lines: [Line]) -> [u8] {
  last = lines.last() else return []
  joined(lines[..lines.size - 1]) + last.text.bytes
}

// Lines that have yet to be sent.
type Batch { text: Text = "", lines: ProofOnly<List<Line>> = proof_only([]) }
  claim @text.bytes == joined(@lines) and @lines.size <= @text.size

const batch_size = 4 << 10

// Sends each line that `list` adds, a few at a time. When memory is short, the runtime cuts off a
// connection that holds over 64 KB, so none may build a text that grows with her data.
pub fn send(edit connection: Connection, list: fn(fn(Line) fails EndReason) fails EndReason) {
  var batch = Batch {}
  list(line => {
    batch.add(line)
    if batch.text.size >= batch_size { replace(edit batch, Batch {}).send(edit connection) }
  })

  batch.send(edit connection)
}

fn Batch.add(edit self, line: Line) {
  @text.add(line.text)
  @lines = proof_only(@lines + [line])
}

fn Batch.send(self, edit connection: Connection) {
  claim before Connection.send(_, bytes) { is_list(bytes) }

  connection.send(@text)
  connection.flush()
}

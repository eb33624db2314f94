// What the founder is told without asking. Each connection compares the present with what it has
// sent, so a slow one skips ahead and needs no outbox.
import ./desk { Code, Desk }

// What one connection has been sent.
pub type Feed { desk_revision: Int? = none, codes: Set<Code> = Set() }

pub fn Feed.new() -> Feed { Feed {} }

pub fn Feed.is_behind(self) -> Bool { @desk_revision != Desk.revision() }

// Returns the lines that bring her up to date.
pub fn Feed.catch_up(edit self) -> Text {
  @desk_revision = Desk.revision()
  tickets = Desk.pending()
  codes = Set.of(tickets.map(ticket => ticket.code))

  var lines = ""
  for code in @codes.difference(codes) { lines.add("CLOSED {code}\n") }
  for ticket in tickets {
    if not @codes.has(ticket.code) {
      lines.add("QUESTION {ticket.code} {ticket.question.join(" ")}\n")
    }
  }

  @codes = codes
  lines
}

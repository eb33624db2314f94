// What she's sent for one command.
import server/listener { Connection, EndReason }
import ./lines { Line }
import ./refusal { Refusal }
import ./state { AnswerId, Disagreement, State }

// The last line begins with OK or ERR.
pub data Reply { listing: Listing? = none, last_line: Text }

// What comes before that line. It's read from a snapshot as it's sent, so that a long list
// takes no memory.
pub type Listing =
  | rules(Frozen<State>)
  | history(state: Frozen<State>, shown: List<AnswerId>)
  | contradictions(Disagreement)

pub fn Reply.refusal(refusal: Refusal, take listing: Listing? = none) -> Reply {
  Reply { listing, last_line: "ERR {refusal.name}" }
}

pub fn Reply.send(self, edit connection: Connection) {
  if @listing is some(listing) { lines.send(edit connection, add => listing.add_lines(add)) }
  connection.send("{@last_line}\n")
}

fn Listing.add_lines(self, add: fn(Line) fails EndReason) {
  match self {
    :rules(state) => for row in state.entries.all() { add(lines.entry(row.key(), row.value())) }
    :history(state, shown) => for id in shown {
      add(lines.past(state.answers.get(id) else panic("it was found there")))
    }
    :contradictions(shown) => for answer in shown.answers { add(lines.past(answer)) }
  }
}

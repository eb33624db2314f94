// Handles a customer's connection, which asks one question at a time.
import tasks
import server/listener
import ./desk { Code, Desk }
import ./refusal { Refusal }
import ./wire
import ./words { Facts }

pub data Policy { patience: Duration }

// However a wait ends, even by a reset or a panic, the desk hears of it.
unique type Place { code: Code } cleanup Desk.leave(code)

pub fn handle_connection(edit connection: listener.Connection, policy: Policy) {
  loop {
    connection.mark_idle()
    line = connection.read_line(wire.max_line_size)
    advice = ask(edit connection, parse(line), policy) catch Refusal(refusal) {
      wire.refuse(edit connection, refusal)
      if refusal is :unknown { return }
      continue
    }

    connection.send("ADVICE {advice}\n")
  }
}

fn parse(line: [u8]) -> Facts {
  request = wire.split_words(line)
  ["ASK", ..] = request else fail Refusal.unknown
  words.parse_facts(request[1..]) else fail Refusal.bad
}

fn ask(edit connection: listener.Connection, question: Facts, policy: Policy) -> Text {
  _place = Place { code: Desk.submit(question, connection.source()) else fail Refusal.busy }
  deadline = Clock.monotonic() + policy.patience
  connection.flush()
  loop {
    if listener.is_draining() { fail Refusal.closing }
    time_left = deadline - Clock.monotonic()
    if time_left <= 0s { fail Refusal.timeout }
    if tasks.sleep(min(time_left, 1s)) is not :woke { fail Refusal.closing }
  }
}

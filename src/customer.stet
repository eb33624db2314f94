// Handles a customer's connection, which asks one question at a time.
import server/listener
import ./desk { Code, Desk }
import ./refusal { Refusal }
import ./routing { Route }
import ./state { database }
import ./wire
import ./words { Advice, Facts }

pub data Policy { patience: Duration }

// However a wait ends, even by a reset or a panic, the desk hears of it.
unique type Place { code: Code, question: Facts, is_check: Bool } cleanup Desk.leave(code)

pub fn handle_connection(edit connection: listener.Connection, policy: Policy) {
  loop {
    connection.mark_idle()
    line = connection.read_line(wire.max_line_size)
    advice = ask(edit connection, parse(line), policy) catch Refusal(refusal) {
      wire.refuse(edit connection, refusal)

      // The client may be speaking another protocol, so its later lines mustn't count as requests.
      if refusal is :unknown { return }
      continue
    }

    connection.send("ADVICE {advice}\n")
  }
}

fn parse(line: [u8]) -> Facts {
  request = wire.split_words(line)
  ["ASK", ..] = request else fail Refusal.unknown
  words.parse_facts(request[1..]) else fail Refusal.bad
}

fn route(question: Facts) -> Route {
  routing.route(database.state(), Desk.unsaved_answers(), question)
}

fn ask(edit connection: listener.Connection, question: Facts, policy: Policy) -> Advice {
  // A customer gets what the rules say to this question, or else what she said to its ticket.
  claim if succeeds {
    (any route(asked) returned chosen {
      asked == question and chosen is :by_rule(advice, _) and advice == result
    })
      or (any Desk.reply(code) returned reply {
        reply == result
          and ((any Desk.submit(asked, _, _) returned given { asked == question and given == code })
            or (any Desk.sample(asked, _, _) returned given {
              asked == question and given == code
            }))
      })
  }

  address = connection.source()
  first_route = route(question)
  code = match first_route {
    :by_rule(advice, rules) => Desk.sample(question, rules, address) else return advice
    :to_founder(reason) => Desk.submit(question, reason, address) else fail Refusal.busy
  }

  place = Place { code, question, is_check: first_route is :by_rule(_, _) }
  wait_for_advice(edit connection, place, Clock.monotonic() + policy.patience)
}

// Waits for her answer, or for a rule that can take over, such as one that she has just approved.
fn wait_for_advice(
  edit connection: listener.Connection,
  place: Place,
  deadline: MonotonicTime,
) -> Advice {
  loop {
    before = circumstances()
    is_in_time = wait_until(edit connection, deadline, () => {
      Desk.reply(place.code) is not none or circumstances() != before
    })

    if Desk.reply(place.code) is some(advice) { return advice }

    // A sampled question goes back to its rule only if she won't be answering it.
    if place.is_check and is_in_time and Desk.is_attended() { continue }
    if route(place.question) is :by_rule(advice, _) { return advice }
    if not is_in_time { fail reason_to_give_up() }
  }
}

// This differs whenever a rule may have become able to take over.
fn circumstances() -> (Int, Bool) { (database.state().revision, Desk.is_attended()) }

fn reason_to_give_up() -> Refusal {
  if listener.is_draining() { :closing } else { :timeout }
}

// Returns false at the deadline or at a shutdown. It goes on waiting if the customer closes its
// sending side, since it may still be reading.
fn wait_until(
  edit connection: listener.Connection,
  deadline: MonotonicTime,
  is_ready: concurrent nonblocking fn() -> Bool,
) -> Bool {
  connection.flush()
  loop {
    time_left = deadline - Clock.monotonic()
    if time_left <= 0s or listener.is_draining() { return false }

    // A shutdown doesn't end this wait, so it's kept short.
    if connection.wait_for(desk.resolved, min(time_left, 1s), is_ready) is :condition_met {
      return true
    }
  }
}

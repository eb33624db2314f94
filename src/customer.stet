// Handles a customer's connection, which asks one question at a time.
import tasks
import server/listener
import server/saved_state
import ./desk { Code, Desk }
import ./refusal { Refusal }
import ./room
import ./routing { Route }
import ./state { database, State }
import ./wire
import ./words { Advice, Facts }

const max_replies_held = 8

pub data Policy { patience: Duration }

// However a wait ends, even by a reset or a panic, the desk hears of it.
unique type Place { code: Code, question: Facts, is_check: Bool } cleanup leave(code)

fn leave(code: Code) { Desk.leave(code, room.is_store_full()) }

pub fn handle_connection(edit connection: listener.Connection, policy: Policy) {
  // The question is the line that was just read.
  claim before parse(line) {
    last listener.Connection.read_line returned sent and sent == line
  }

  claim before ask(_, question, _) { last parse returned parsed and parsed == question }

  // A customer is sent only a refusal, or the advice for its latest line.
  claim before listener.Connection.send(_, bytes) {
    wire.is_refusal(bytes)
      or (last ask returned advice
        and bytes == "ADVICE {advice}\n".bytes
        and after listener.Connection.read_line(_, _) returned _ { ask called }
        and after send_held_replies(_) returned _ { ask called }
        and after check_room(_) returned _ { ask called })
  }

  // There's no other way to send, and no wait between getting the advice and sending it.
  claim never uses network except [
    ask,
    send_held_replies,
    listener.Connection.read_line,
    listener.Connection.send,
  ]
  claim never uses tasks except [
    ask,
    Desk,
    room.is_store_full,
    check_room,
    saved_state.Store.state,
    send_held_replies,
    listener.Connection.mark_idle,
    listener.Connection.read_line,
    listener.Connection.send,
  ]

  var requests = 0
  loop {
    if requests % max_replies_held == 0 { send_held_replies(edit connection) }
    requests += 1

    connection.mark_idle()
    line = connection.read_line(wire.max_line_size)
    advice = {
      question = parse(line)
      check_room(question)
      ask(edit connection, question, policy)
    } catch Refusal(refusal) {
      wire.refuse(edit connection, refusal)

      // The client may be speaking another protocol, so its later lines mustn't count as requests.
      if refusal is :unknown { return }
      continue
    }

    connection.send("ADVICE {advice}\n")
  }
}

// The listener holds back the replies to pipelined questions, which takes memory too.
fn send_held_replies(edit connection: listener.Connection) { connection.flush() }

fn parse(line: [u8]) -> Facts {
  claim if succeeds {
    last wire.split_words(line) returned request
      and request is ["ASK", ..]
      and words.parse_facts(request[1..]) == result
  }

  request = wire.split_words(line)
  ["ASK", ..] = request else fail Refusal.unknown
  words.parse_facts(request[1..]) else fail Refusal.bad
}

fn check_room(question: Facts) {
  claim if fails { room.check_for_question failed }

  room.check_for_question(Desk.unsaved_count(), () => would_go_to_her(question))
}

fn would_go_to_her(question: Facts) -> Bool {
  :by_rule(_, rules) = route(question) else return true
  Desk.is_check_due(rules, listener.is_draining())
}

// It can't wait, so it reads the state and the unsaved answers at the same moment.
fn route(question: Facts) -> Route uses saved_state.Store.state, Desk.unsaved_answers {
  claim last routing.route returned result
  claim before routing.route(state, unsaved, asked) {
    asked == question
      and last saved_state.Database<State>.state returned present
      and identical(state, present)
      and last Desk.unsaved_answers returned answers
      and unsaved == answers
  }

  routing.route(database.state(), Desk.unsaved_answers(), question)
}

// The rules gave this advice to this question, and there has been no wait since.
spec fn rules_now_say(question: Facts, advice: Advice) -> Bool {
  last route(question) returned :by_rule(said, _)
    and said == advice
    and after wait_until(_, _, _, _) returned _ { route called }
    and wait_until never failed
}

// The desk gave out this code for this question.
spec fn is_code_for(question: Facts, code: Code) -> Bool {
  Desk.submit(question) returned some(code) or Desk.sample(question) returned some(code)
}

fn ask(edit connection: listener.Connection, question: Facts, policy: Policy) -> Advice
    uses network.io, tasks, Clock, Desk, saved_state.Store.state {
  // A customer gets what the rules now say to this question, or else what she said to its ticket.
  claim if succeeds {
    rules_now_say(question, result)
      or (any Desk.reply(code) returned reply { reply == result and is_code_for(question, code) })
  }

  // It waits only in `wait_until`, so nowhere else can the rules change. The other exceptions
  // can't wait.
  claim never uses tasks except [
    wait_until,
    room.is_store_full,
    listener.is_draining,
    Desk,
    saved_state.Store.state,
  ]
  claim never uses network except [wait_until, listener.Connection.source]

  // A question that the rules can't answer goes to her, and any other may be sampled.
  claim before Desk.submit(asked, reason, _) {
    last route(asked) returned :to_founder(why) and why == reason
  }

  claim before Desk.sample(asked, rules, _, is_closing) {
    last route(asked) returned :by_rule(_, ids)
      and ids == rules
      and last listener.is_draining returned is_closing
  }

  claim Desk.submit.calls.size + Desk.sample.calls.size == 1

  // It gives up no place but its own.
  claim if succeeds {
    Desk.leave never called
      or (Desk.leave.calls.size == 1
        and any Desk.leave(code) returned _ { is_code_for(question, code) })
  }

  // A sampled question stays with her until she answers, leaves or runs out of time.
  claim if succeeds {
    Desk.sample never returned some(_)
      or last Desk.reply returned some(result)
      or last wait_until returned false
      or last Desk.is_attended returned false
  }

  // Nor does anything that its customer does end it sooner, or a stranger could use up her checks.
  claim if fails {
    Desk.sample never returned some(_)
      or last wait_until returned false
      or last Desk.is_attended returned false
  }

  address = connection.source()
  first_route = route(question)
  code = match first_route {
    :by_rule(advice, rules) =>
      Desk.sample(question, rules, address, listener.is_draining()) else return advice
    :to_founder(reason) => Desk.submit(question, reason, address) else fail Refusal.busy
  }

  place = Place { code, question, is_check: first_route is :by_rule(_, _) }
  wait_for_advice(edit connection, place, Clock.monotonic() + policy.patience)
}

// Waits for her answer, or for a rule that can take over, such as one that she has just approved.
fn wait_for_advice(
  edit connection: listener.Connection,
  place: Place,
  deadline: MonotonicTime,
) -> Advice {
  loop {
    before = circumstances()
    is_in_time = wait_until(edit connection, deadline, place.is_check, () => {
      Desk.reply(place.code) is not none or circumstances() != before
    })

    if Desk.reply(place.code) is some(advice) { return advice }

    // A sampled question goes back to its rule only if she won't be answering it.
    if place.is_check and is_in_time and Desk.is_attended() { continue }
    if route(place.question) is :by_rule(advice, _) { return advice }
    if not is_in_time { fail reason_to_give_up() }
  }
}

// This differs whenever a rule may have become able to take over.
fn circumstances() -> (Int, Bool) { (database.state().revision, Desk.is_attended()) }

fn reason_to_give_up() -> Refusal {
  if listener.is_draining() { :closing } else { :timeout }
}

// Returns false at the deadline or at a shutdown. It goes on waiting if the customer closes its
// sending side, since it may still be reading. A check is for her sake, so it outlasts even a
// reset.
fn wait_until(
  edit connection: listener.Connection,
  deadline: MonotonicTime,
  is_check: Bool,
  is_ready: concurrent nonblocking fn() -> Bool,
) -> Bool {
  claim if is_check { succeeds }

  loop {
    time_left = deadline - Clock.monotonic()
    if time_left <= 0s or listener.is_draining() or tasks.is_canceled() { return false }

    // A shutdown doesn't end these waits, so they're kept short.
    pause = min(time_left, 1s)
    is_met = watch(edit connection, pause, is_ready) catch reason {
      if not is_check and reason is not :closed { fail reason }
      desk.resolved.wait_until(pause, is_ready)
    }

    if is_met { return true }
  }
}

// Waits for up to `pause`, and fails if the connection is reset. Once more input has come, it only
// looks now and then, since reading all of that could take several times a customer's memory.
fn watch(
  edit connection: listener.Connection,
  pause: Duration,
  is_ready: concurrent nonblocking fn() -> Bool,
) -> Bool {
  connection.flush()
  match Net.peek(connection.socket) {
    :broken => fail listener.EndReason.aborted
    :quiet if connection.buffered_size() == 0 =>
      connection.wait_for_input_or(desk.resolved, pause, is_ready) is :condition_met
    :quiet | :has_input => desk.resolved.wait_until(min(pause, 100ms), is_ready)
  }
}

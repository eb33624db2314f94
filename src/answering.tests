// ANSWER, and whom it reaches. unsaved.tests has the answers that can't be saved at once.
import tasks
import server/scenarios { close, power_loss, start, wait }
import ./scene {
  ask_founder, code_in, quick, receive, receive_question, send, sign_in, with_founder, with_relay,
}

with scenarios

test "the founder sees a question as it arrives, and the customer gets her answer" {
  with_founder(quick, () => {
    expect send("ann", "ASK to=dad budget=low") == ""
    code = receive_question("new", "budget=low to=dad")
    expect send("founder", "ANSWER {code}  wool   socks") == "OK\nCLOSED {code}"
    expect receive("ann") == "ADVICE wool socks"
    expect send("founder", "ANSWER {code} a tie") == "ERR missing"
  })
}

test "a question waits for her to sign in, and to come back" {
  with_relay(quick, () => {
    expect send("ann", "ASK to=dad") == ""
    code = code_in(sign_in())
    close("founder")
    expect sign_in() == "QUESTION {code} new to=dad"
  })
}

test "a mistyped command leaves her signed in" {
  with_founder(quick, () => {
    code = ask_founder("ann", "to=dad")
    expect send("founder", "ANSER {code} socks") == "ERR unknown"
    expect send("founder", "ANSWER {code}") == "ERR bad"
    expect send("founder", "ANSWER") == "ERR bad"
  })
}

test "customers who ask at once each get their own answer" {
  with_relay(quick, () => {
    simulate(only: [], () => {
      _ = tasks.map_index(3, i => send("customer-{i}", "ASK seat={i}"))
      for line in sign_in().lines().reversed() {
        ["QUESTION", code, .., fact] = line.words().list() else panic("it isn't a question")
        expect send("founder", "ANSWER {code} for {fact}").starts_with("OK")
      }

      for i in 0..3 { expect receive("customer-{i}") == "ADVICE for seat={i}" }
    })
  })
}

test "when two of her connections answer at once, the customer gets the one that was accepted" {
  with_relay(quick, () => {
    simulate(only: [], () => {
      for name in ["founder", "phone"] { expect sign_in(name) == "" }
      code = ask_founder("ann", "to=dad")
      replies = tasks.map(["founder", "phone"], name => send(name, "ANSWER {code} from {name}"))
      expect replies.count(reply => reply.contains("ERR missing")) == 1
      winner = if replies[0].contains("OK") { "founder" } else { "phone" }
      expect receive("ann") == "ADVICE from {winner}"
    })
  })
}

test "a late answer is remembered, and isn't taken for the answer to the next question" {
  with_founder(quick, () => {
    code = ask_founder("ann", "to=dad")
    wait(30s)
    expect receive("ann") == "ERR timeout"
    expect receive("founder") == "CLOSED {code}"

    _ = ask_founder("ann", "to=mum")
    expect send("founder", "ANSWER {code} socks") == "OK late"
    expect receive("ann") == ""
    expect send("founder", "HISTORY") == "PAST to=dad => socks\nOK 1"
  })
}

test "an answer that's sent again after a restart reaches no other customer" {
  with_founder(quick, () => {
    code = ask_founder("ann", "to=dad")
    power_loss()
    start([])
    expect send("bo", "ASK to=baby") == ""
    _ = sign_in()
    expect send("founder", "ANSWER {code} whisky") == "ERR missing"
    expect receive("bo") == ""
  })
}

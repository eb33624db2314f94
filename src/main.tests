// These tests run the real main on a simulated network, disk and clock.
import tasks
import server/scenarios {
  checkpoint, close, connect_to, power_loss, send_sigterm, set_disk_fault, start, wait, write_bytes,
}
import ./scene {
  approve_socks_for_dad, approve_tea_rule, ask_founder, code_in, customer_port, founder_port,
  get_proposal, quick, reach_check, receive, receive_question, send, settings, sign_in, teach,
  with_founder, with_relay,
}

with scenarios

// ## Asking

test "a question that nobody answers times out" {
  with_relay(quick, () => {
    expect send("ann", "ASK to=dad") == ""
    wait(27s)
    expect receive("ann") == ""
    wait(1s)
    expect receive("ann") == "ERR timeout"
  })
}

test "a malformed question is refused, and anything else closes the connection" {
  with_relay(quick, () => {
    expect send("ann", "ASK") == "ERR bad"
    expect send("ann", "ASK dad") == "ERR bad"
    expect send("ann", "ASK {List.filled_by(13, i => "a={i}").join(" ")}") == "ERR bad"
    expect send("bo", "ASK {"a".repeat(3_000)}") == "ERR bad"

    reply = write_bytes("ann", "HELLO\nASK dad\n", 1s)
    expect reply.bytes() == "ERR unknown\n"
    expect reply.is_closed()
  })
}

test "a reset closes a question at once, even with more questions behind it" {
  with_founder(quick, () => {
    // The first reply is left unread, so hanging up resets the connection.
    _ = write_bytes("ann", "ASK\nASK to=dad\n{"ASK to=mum\n".repeat(each(0, 1, 5_000))}", 0s)
    code = code_in(receive("founder"))
    close("ann")
    expect write_bytes("founder", "", 200ms).bytes() == "CLOSED {code}\n".bytes
  })
}

test "a question that's sent during a wait is taken up after it" {
  with_founder(quick, () => {
    first = ask_founder("ann", "to=dad")
    expect send("ann", "ASK to=mum") == ""
    second = code_in(send("founder", "ANSWER {first} socks"))
    expect send("founder", "ANSWER {second} tea").starts_with("OK\n")
    expect receive("ann") == "ADVICE socks\nADVICE tea"
  })
}

test "a shutdown tells the customers who are waiting" {
  with_relay(quick, () => {
    expect send("ann", "ASK to=dad") == ""
    since = checkpoint()
    send_sigterm()
    expect receive("ann") == "ERR closing"
    expect since.exit_codes() == [0]
  })
}

// ## Answering

test "the founder sees a question as it arrives, and the customer gets her answer" {
  with_founder(quick, () => {
    expect send("ann", "ASK to=dad budget=low") == ""
    code = receive_question("new", "budget=low to=dad")
    expect send("founder", "ANSWER {code}  wool   socks") == "OK\nCLOSED {code}"
    expect receive("ann") == "ADVICE wool socks"
    expect send("founder", "ANSWER {code} a tie") == "ERR missing"
  })
}

test "a question waits for her to sign in, and to come back" {
  with_relay(quick, () => {
    expect send("ann", "ASK to=dad") == ""
    code = code_in(sign_in())
    close("founder")
    expect sign_in() == "QUESTION {code} new to=dad"
  })
}

test "only her token, on her port, lets anyone see or answer a question" {
  with_founder(quick, () => {
    code = ask_founder("ann", "to=dad")
    for line in ["LOGIN guess\n", "LOGIN\n", ""] {
      connect_to("stranger", founder_port)
      reply = write_bytes("stranger", "{line}ANSWER {code} coal\n", 1s)
      expect reply.bytes() == "ERR denied\n"
      expect reply.is_closed()
    }

    expect send("bo", "ANSWER {code} coal") == "ERR unknown"
    expect send("cy", "LOGIN {scene.token}") == "ERR unknown"
    expect receive("ann") == ""
  })
}

// Starts the relay with this token, and returns its reply to each of these first lines.
fn replies_to_login(token: Str, lines: [Text]) -> List<Text> {
  var replies = List<Text>()
  scenarios.run(main, settings: settings([], token), () => {
    for line in lines {
      connect_to("founder", founder_port)
      replies.push(send("founder", line))
    }
  })

  replies
}

test "her token may be a phrase" {
  phrase = "correct horse battery staple"
  expect replies_to_login(phrase, ["LOGIN {phrase}", "LOGIN correct"]) == ["OK", "ERR denied"]
}

table TokenPart | text: Str {
  letter        | "a"
  capital       | "A"
  space         | " "
  accent        | "é"
  no_break      | "\u{a0}"
  verb          | "LOGIN"
}

type TokenParts = List<TokenPart> where it.size <= 6

// The relay won't start with a token that has a tab, or that begins or ends with a space.
fn token_of(parts: TokenParts) -> Text {
  "a-long-secret-token{parts.map(part => part.text).join("")}!"
}

test "whatever her token is, it signs her in, and no other does" (
  hers: TokenParts,
  other: TokenParts,
) {
  token = token_of(hers)
  lines: List<Text> = [
    "LOGIN {token}",
    " LOGIN \t{token} \r",
    "LOGIN {token_of(other)}",
    "LOGIN {token} {token}",
    "LOGIN{token}",
    token,
  ]
  for_other = if other == hers { "OK" } else { "ERR denied" }
  expect replies_to_login(token, lines)
    == ["OK", "OK", for_other, "ERR denied", "ERR denied", "ERR denied"]
}

test "a mistyped command leaves her signed in" {
  with_founder(quick, () => {
    code = ask_founder("ann", "to=dad")
    expect send("founder", "ANSER {code} socks") == "ERR unknown"
    expect send("founder", "ANSWER {code}") == "ERR bad"
    expect send("founder", "ANSWER") == "ERR bad"
  })
}

test "customers who ask at once each get their own answer" {
  with_relay(quick, () => {
    simulate(only: [], () => {
      _ = tasks.map_index(3, i => send("customer-{i}", "ASK seat={i}"))
      for line in sign_in().lines().reversed() {
        ["QUESTION", code, .., fact] = line.words().list() else panic("it isn't a question")
        expect send("founder", "ANSWER {code} for {fact}").starts_with("OK")
      }

      for i in 0..3 { expect receive("customer-{i}") == "ADVICE for seat={i}" }
    })
  })
}

test "when two of her connections answer at once, the customer gets the one that was accepted" {
  with_relay(quick, () => {
    simulate(only: [], () => {
      for name in ["founder", "phone"] { expect sign_in(name) == "" }
      code = ask_founder("ann", "to=dad")
      replies = tasks.map(["founder", "phone"], name => send(name, "ANSWER {code} from {name}"))
      expect replies.count(reply => reply.contains("ERR missing")) == 1
      winner = if replies[0].contains("OK") { "founder" } else { "phone" }
      expect receive("ann") == "ADVICE from {winner}"
    })
  })
}

// ## Remembering

test "her answers survive a power failure, and can be looked up by their facts" {
  with_founder(quick, () => {
    expect teach("to=dad budget=low", "socks") == ""
    expect teach("to=mum budget=low", "tea") == ""

    power_loss()
    start([])
    expect sign_in("again") == ""
    expect send("again", "HISTORY")
      == "PAST budget=low to=mum => tea\nPAST budget=low to=dad => socks\nOK 2"
    expect send("again", "HISTORY to=dad") == "PAST budget=low to=dad => socks\nOK 1"
    expect send("again", "HISTORY to=dad to=mum") == "OK 0"
    expect send("again", "HISTORY dad") == "ERR bad"
  })
}

test "a late answer is remembered, and isn't taken for the answer to the next question" {
  with_founder(quick, () => {
    code = ask_founder("ann", "to=dad")
    wait(30s)
    expect receive("ann") == "ERR timeout"
    expect receive("founder") == "CLOSED {code}"

    _ = ask_founder("ann", "to=mum")
    expect send("founder", "ANSWER {code} socks") == "OK late"
    expect receive("ann") == ""
    expect send("founder", "HISTORY") == "PAST to=dad => socks\nOK 1"
  })
}

test "an answer that's sent again after a restart reaches no other customer" {
  with_founder(quick, () => {
    code = ask_founder("ann", "to=dad")
    power_loss()
    start([])
    expect send("bo", "ASK to=baby") == ""
    _ = sign_in()
    expect send("founder", "ANSWER {code} whisky") == "ERR missing"
    expect receive("bo") == ""
  })
}

// ## Proposals

test "answers that are alike lead to a proposal, with examples" {
  with_founder(quick, () => {
    expect teach("age=50 to=dad", "socks") == ""
    expect teach("age=60 to=mum", "tea") == ""
    proposal = """
      RULE 1 proposed to=dad => socks
      SUPPORT 1 2
      EXAMPLE 1 age=60 to=dad
      EXAMPLE 1 age=50 to=dad
      """
    expect teach("age=60 to=dad", "socks") == proposal
    expect sign_in("phone") == proposal
    expect send("founder", "RULES") == "RULE 1 proposed to=dad => socks\nOK 1"
  })
}

test "a proposal answers nobody, and isn't made twice" {
  with_founder(quick, () => {
    get_proposal()
    for _ in 0..3 { expect teach("age=70 to=dad", "socks") == "" }
  })
}

test "a proposal that she contradicts is withdrawn, and a narrower one can take its place" {
  with_founder(quick, () => {
    get_proposal()
    expect teach("age=60 to=dad", "socks") == ""
    expect teach("age=60 to=mum", "tea") == ""
    expect teach("age=30 to=dad", "a bike") == """
      RULE 1 withdrawn to=dad => socks
      RULE 2 proposed age=60 to=dad => socks
      SUPPORT 2 2
      EXAMPLE 2 age=60 to=dad
      """
  })
}

test "the search goes on by itself after a proposal couldn't be saved, however often" {
  with_founder(quick, () => {
    expect teach("age=50 to=dad", "socks") == ""
    set_disk_fault(:error_after(1))
    expect teach("age=60 to=dad", "socks") == ""
    wait(each(0s, 30s))
    expect send("founder", "RULES") == "OK 0"

    set_disk_fault(:ok)
    wait(9s)
    expect receive("founder").starts_with("RULE 1 proposed to=dad => socks")
  })
}

// ## Approved rules

test "an approved rule answers what it covers, without her and after a power failure" {
  with_founder(quick, () => {
    approve_socks_for_dad()
    expect send("ann", "ASK to=dad age=80 likes=golf") == "ADVICE socks"
    expect receive("founder") == ""
    _ = ask_founder("ann", "to=dads")

    power_loss()
    start([])
    expect send("bo", "ASK to=dad") == "ADVICE socks"
  })
}

test "approving a rule answers the customers who were waiting for it" {
  with_founder(quick, () => {
    get_proposal()
    code = ask_founder("ann", "to=dad")
    _ = ask_founder("bo", "to=mum")
    expect send("founder", "APPROVE 1").ends_with("CLOSED {code}")
    expect receive("ann") == "ADVICE socks"
    expect receive("bo") == ""
  })
}

test "only a rule that exists can be approved, and only by her" {
  with_founder(quick, () => {
    get_proposal()
    expect send("ann", "APPROVE 1") == "ERR unknown"
    expect send("founder", "APPROVE 2") == "ERR missing"
    for line in ["APPROVE", "APPROVE one", "APPROVE 1 2", "APPROVE 99999999999999999999"] {
      expect send("founder", line) == "ERR bad"
    }

    expect teach("to=dad", "a tie").starts_with("RULE 1 withdrawn")
    expect send("founder", "APPROVE 1") == "ERR missing"
  })
}

test "rules that overlap and agree answer without her" {
  with_founder(quick, () => {
    approve_socks_for_dad()
    approve_tea_rule("socks")
    expect send("ann", "ASK to=dad likes=tea") == "ADVICE socks"
  })
}

test "a conflict goes to her, and the rule that loses is suspended" {
  with_founder(quick, () => {
    approve_socks_for_dad()
    approve_tea_rule("tea")
    expect send("ann", "ASK to=dad likes=tea") == ""
    code = receive_question("conflict", "likes=tea to=dad")
    expect send("founder", "ANSWER {code} tea")
      == "OK\nRULE 1 suspended to=dad => socks\nCLOSED {code}"
    expect receive("ann") == "ADVICE tea"
    expect send("ann", "ASK to=dad likes=tea") == "ADVICE tea"
    _ = ask_founder("ann", "to=dad")
    expect send("founder", "APPROVE 1") == "PAST likes=tea to=dad => tea\nERR disagrees"
  })
}

test "a conflict goes to her though other questions have filled the desk" {
  with_founder(quick, () => {
    approve_socks_for_dad()
    approve_tea_rule("tea")
    for i in 0..100 { _ = write_bytes("crowd-{i}", "ASK seat={i}\n", 0s) }

    expect receive("founder").lines().size == 100
    expect send("bo", "ASK seat=100") == "ERR busy"
    expect send("ann", "ASK to=dad likes=tea") == ""
    expect receive("founder").ends_with(" conflict likes=tea to=dad")
  })
}

test "a rule that she approves and contradicts at the same time ends up out of use" {
  with_founder(quick, () => {
    get_proposal()
    _ = sign_in("phone")
    code = ask_founder("ann", "to=dad")
    simulate(only: [], () => {
      _ = tasks.all(() => send("phone", "APPROVE 1"), () => send("founder", "ANSWER {code} a tie"))
    })

    // It was withdrawn if the answer came first, and suspended if the approval did.
    expect sign_in("laptop") is "" | "RULE 1 suspended to=dad => socks"
    expect send("bo", "ASK to=dad") == ""
  })
}

// ## Rejecting

test "a rejected rule isn't proposed again, and a variation of it needs new answers" {
  with_founder(quick, () => {
    expect teach("age=50 to=dad", "socks") == ""
    expect teach("age=50 to=dad", "socks").starts_with("RULE 1 proposed age=50 => socks")
    expect send("founder", "REJECT 1") == "OK\nRULE 1 rejected age=50 => socks"
    expect teach("age=50 to=dad", "socks") == ""
    expect teach("age=50 to=dad", "socks").starts_with("RULE 2 proposed to=dad => socks")
    expect send("founder", "REJECT 3") == "ERR missing"
  })
}

test "she can take an approval back, and give it again" {
  with_founder(quick, () => {
    approve_socks_for_dad()
    expect send("founder", "REJECT 1") == "OK\nRULE 1 rejected to=dad => socks"
    _ = ask_founder("ann", "to=dad")
    expect send("founder", "APPROVE 1").starts_with("OK\nRULE 1 approved")
    expect receive("ann") == "ADVICE socks"
  })
}

test "rejecting a suspended rule keeps all of her answers" {
  with_founder(quick, () => {
    approve_socks_for_dad()
    _ = send("founder", "ANSWER {reach_check()} a book")
    history = send("founder", "HISTORY")
    expect history.starts_with("PAST to=dad => a book") and history.ends_with("OK 3")

    expect send("founder", "REJECT 1") == "OK\nRULE 1 rejected to=dad => socks"
    expect send("founder", "HISTORY") == history
    expect send("founder", "APPROVE 1") == "PAST to=dad => a book\nERR disagrees"
  })
}

test "ten proposals are open at most, and the next comes when she decides on one" {
  with_founder(quick, () => {
    for i in 1..=11 {
      expect teach("age={i}", "socks") == ""
      expect teach("age={i}", "socks").starts_with("RULE {i} proposed") == (i <= 10)
    }

    expect send("founder", "REJECT 4").contains("RULE 11 proposed age=11 => socks")
  })
}

test "whatever fails, a confirmed approval or rejection is kept" {
  with_founder(quick, () => {
    get_proposal()
    (approval, rejection) =
      simulate(() => { (send("founder", "APPROVE 1"), send("founder", "REJECT 1")) })

    rules = sign_in("again")
    if approval.starts_with("OK") { expect not rules.starts_with("RULE 1 proposed") }
    if rejection.contains("RULE 1 rejected")
        or (approval.starts_with("OK") and rejection.starts_with("OK")) {
      expect rules == "RULE 1 rejected to=dad => socks"
    }
  })
}

// ## Forgetting

test "after a change of mind, forgetting the old answers makes way for the new rule" {
  with_founder(quick, () => {
    approve_socks_for_dad()
    _ = send("founder", "ANSWER {reach_check()} a book")
    expect teach("to=dad", "a book") == ""
    expect send("founder", "FORGET to=dad => socks")
      .starts_with("OK 2\nRULE 2 proposed to=dad => a book")
  })
}

test "after a slip, forgetting it lets her approve the rule again" {
  with_founder(quick, () => {
    approve_socks_for_dad()
    _ = send("founder", "ANSWER {reach_check()} sokcs")
    expect send("founder", "APPROVE 1") == "PAST to=dad => sokcs\nERR disagrees"
    expect send("founder", "FORGET to=dad => sokcs") == "OK 1"
    expect send("founder", "RULES") == "RULE 1 suspended to=dad => socks\nOK 1"
    expect send("founder", "APPROVE 1") == "OK\nRULE 1 approved to=dad => socks"
  })
}

test "forgetting an answer stops just the rules that would give it again" {
  with_founder(quick, () => {
    approve_socks_for_dad()
    approve_tea_rule("socks")
    expect send("founder", "FORGET age=50 => socks") == "OK 1\nRULE 1 suspended to=dad => socks"
    expect send("founder", "FORGET age=50 => socks") == "OK 0"
    for line in ["FORGET", "FORGET to=dad", "FORGET to=dad =>", "FORGET => socks"] {
      expect send("founder", line) == "ERR bad"
    }

    expect send("founder", "HISTORY").ends_with("OK 3")
  })
}

test "whatever fails, a confirmed FORGET is kept, and its answers never go without their rule" {
  with_founder(quick, () => {
    approve_socks_for_dad()
    confirmation = simulate(() => send("founder", "FORGET to=dad => socks"))

    rules = sign_in("again")
    was_saved = send("again", "HISTORY") == "OK 0"
    expect rules == "RULE 1 {if was_saved { "suspended" } else { "approved" }} to=dad => socks"
    expect was_saved or send("again", "HISTORY").ends_with("OK 2")
    expect was_saved or not confirmation.starts_with("OK")
  })
}

test "a rule whose answers she forgets as she approves it ends up out of use" {
  with_founder(quick, () => {
    get_proposal()
    _ = sign_in("phone")
    (approval, forgetting) = simulate(only: [], () => {
      tasks.all(() => send("phone", "APPROVE 1"), () => send("founder", "FORGET to=dad => socks"))
    })

    expect forgetting.lines().has("OK 2")
    if approval.lines().has("OK") {
      expect sign_in("laptop") == "RULE 1 suspended to=dad => socks"
    } else {
      expect approval.lines().has("ERR missing")
      expect sign_in("laptop") == ""
    }
  })
}

test "forgetting many answers withdraws their proposal, and approves no other" {
  with_founder(quick, () => {
    get_proposal()
    for _ in 0..25 { _ = teach("to=mum", "tea") }

    expect send("founder", "FORGET to=mum => tea") == "OK 25\nRULE 2 withdrawn to=mum => tea"
    _ = ask_founder("ann", "to=dad")
  })
}

// ## Privacy

// All that someone without her token is sent, on either port, for each of these lines.
fn probe(stranger: Str, code: Str) -> List<Text> {
  lines: List<Text> = [
    "ASK to=dad",
    "ASK to=mum",
    "ASK",
    "HISTORY",
    "RULES",
    "APPROVE 1",
    "REJECT 1",
    "WRITE to=dad => coal",
    "FORGET to=dad => socks",
    "ANSWER {code} coal",
    "LOGIN {scene.token}x",
    "LOGIN the-founders",
  ]
  var replies = List<Text>()
  for port in [customer_port, founder_port] {
    for i, line in lines {
      connect_to("{stranger}-{port}-{i}", port)
      replies.push(send("{stranger}-{port}-{i}", line))
    }
  }

  replies
}

test "a stranger can't tell that there are answers, proposals or other customers" {
  with_relay(quick, () => {
    when_empty = probe("first", "000000")
    expect when_empty.all(reply => reply is "" | "ERR bad" | "ERR unknown" | "ERR denied")
    wait(10m)

    expect sign_in() == ""
    get_proposal()
    code = ask_founder("ann", "to=mum")
    expect probe("second", code) == when_empty
  })
}

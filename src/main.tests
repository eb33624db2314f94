// These tests run the real main on a simulated network, disk and clock.
import tasks
import server/scenarios {
  checkpoint, close, connect_to, power_loss, send_sigterm, start, wait, write_bytes,
}
import ./scene {
  ask_founder, code_in, customer_port, founder_port, get_proposal, quick, receive, receive_question,
  send, settings, sign_in, teach, with_founder, with_relay,
}

with scenarios

// ## Asking

test "a question that nobody answers times out" {
  with_relay(quick, () => {
    expect send("ann", "ASK to=dad") == ""
    wait(27s)
    expect receive("ann") == ""
    wait(1s)
    expect receive("ann") == "ERR timeout"
  })
}

test "a malformed question is refused, and anything else closes the connection" {
  with_relay(quick, () => {
    expect send("ann", "ASK") == "ERR bad"
    expect send("ann", "ASK dad") == "ERR bad"
    expect send("ann", "ASK {List.filled_by(13, i => "a={i}").join(" ")}") == "ERR bad"
    expect send("bo", "ASK {"a".repeat(3_000)}") == "ERR bad"

    reply = write_bytes("ann", "HELLO\nASK dad\n", 1s)
    expect reply.bytes() == "ERR unknown\n"
    expect reply.is_closed()
  })
}

test "a reset closes a question at once, even with more questions behind it" {
  with_founder(quick, () => {
    // The first reply is left unread, so hanging up resets the connection.
    _ = write_bytes("ann", "ASK\nASK to=dad\n{"ASK to=mum\n".repeat(each(0, 1, 5_000))}", 0s)
    code = code_in(receive("founder"))
    close("ann")
    expect write_bytes("founder", "", 200ms).bytes() == "CLOSED {code}\n".bytes
  })
}

test "a question that's sent during a wait is taken up after it" {
  with_founder(quick, () => {
    first = ask_founder("ann", "to=dad")
    expect send("ann", "ASK to=mum") == ""
    second = code_in(send("founder", "ANSWER {first} socks"))
    expect send("founder", "ANSWER {second} tea").starts_with("OK\n")
    expect receive("ann") == "ADVICE socks\nADVICE tea"
  })
}

test "a shutdown tells the customers who are waiting" {
  with_relay(quick, () => {
    expect send("ann", "ASK to=dad") == ""
    since = checkpoint()
    send_sigterm()
    expect receive("ann") == "ERR closing"
    expect since.exit_codes() == [0]
  })
}

// ## Answering

test "the founder sees a question as it arrives, and the customer gets her answer" {
  with_founder(quick, () => {
    expect send("ann", "ASK to=dad budget=low") == ""
    code = receive_question("new", "budget=low to=dad")
    expect send("founder", "ANSWER {code}  wool   socks") == "OK\nCLOSED {code}"
    expect receive("ann") == "ADVICE wool socks"
    expect send("founder", "ANSWER {code} a tie") == "ERR missing"
  })
}

test "a question waits for her to sign in, and to come back" {
  with_relay(quick, () => {
    expect send("ann", "ASK to=dad") == ""
    code = code_in(sign_in())
    close("founder")
    expect sign_in() == "QUESTION {code} new to=dad"
  })
}

test "only her token, on her port, lets anyone see or answer a question" {
  with_founder(quick, () => {
    code = ask_founder("ann", "to=dad")
    for line in ["LOGIN guess\n", "LOGIN\n", ""] {
      connect_to("stranger", founder_port)
      reply = write_bytes("stranger", "{line}ANSWER {code} coal\n", 1s)
      expect reply.bytes() == "ERR denied\n"
      expect reply.is_closed()
    }

    expect send("bo", "ANSWER {code} coal") == "ERR unknown"
    expect send("cy", "LOGIN {scene.token}") == "ERR unknown"
    expect receive("ann") == ""
  })
}

// Starts the relay with this token, and returns its reply to each of these first lines.
fn replies_to_login(token: Str, lines: [Text]) -> List<Text> {
  var replies = List<Text>()
  scenarios.run(main, settings: settings([], token), () => {
    for line in lines {
      connect_to("founder", founder_port)
      replies.push(send("founder", line))
    }
  })

  replies
}

test "her token may be a phrase" {
  phrase = "correct horse battery staple"
  expect replies_to_login(phrase, ["LOGIN {phrase}", "LOGIN correct"]) == ["OK", "ERR denied"]
}

table TokenPart | text: Str {
  letter        | "a"
  capital       | "A"
  space         | " "
  accent        | "é"
  no_break      | "\u{a0}"
  verb          | "LOGIN"
}

type TokenParts = List<TokenPart> where it.size <= 6

// The relay won't start with a token that has a tab, or that begins or ends with a space.
fn token_of(parts: TokenParts) -> Text {
  "a-long-secret-token{parts.map(part => part.text).join("")}!"
}

test "whatever her token is, it signs her in, and no other does" (
  hers: TokenParts,
  other: TokenParts,
) {
  token = token_of(hers)
  lines: List<Text> = [
    "LOGIN {token}",
    " LOGIN \t{token} \r",
    "LOGIN {token_of(other)}",
    "LOGIN {token} {token}",
    "LOGIN{token}",
    token,
  ]
  for_other = if other == hers { "OK" } else { "ERR denied" }
  expect replies_to_login(token, lines)
    == ["OK", "OK", for_other, "ERR denied", "ERR denied", "ERR denied"]
}

test "a mistyped command leaves her signed in" {
  with_founder(quick, () => {
    code = ask_founder("ann", "to=dad")
    expect send("founder", "ANSER {code} socks") == "ERR unknown"
    expect send("founder", "ANSWER {code}") == "ERR bad"
    expect send("founder", "ANSWER") == "ERR bad"
  })
}

test "customers who ask at once each get their own answer" {
  with_relay(quick, () => {
    simulate(only: [], () => {
      _ = tasks.map_index(3, i => send("customer-{i}", "ASK seat={i}"))
      for line in sign_in().lines().reversed() {
        ["QUESTION", code, .., fact] = line.words().list() else panic("it isn't a question")
        expect send("founder", "ANSWER {code} for {fact}").starts_with("OK")
      }

      for i in 0..3 { expect receive("customer-{i}") == "ADVICE for seat={i}" }
    })
  })
}

test "when two of her connections answer at once, the customer gets the one that was accepted" {
  with_relay(quick, () => {
    simulate(only: [], () => {
      for name in ["founder", "phone"] { expect sign_in(name) == "" }
      code = ask_founder("ann", "to=dad")
      replies = tasks.map(["founder", "phone"], name => send(name, "ANSWER {code} from {name}"))
      expect replies.count(reply => reply.contains("ERR missing")) == 1
      winner = if replies[0].contains("OK") { "founder" } else { "phone" }
      expect receive("ann") == "ADVICE from {winner}"
    })
  })
}

// ## Remembering

test "her answers survive a power failure, and can be looked up by their facts" {
  with_founder(quick, () => {
    expect teach("to=dad budget=low", "socks") == ""
    expect teach("to=mum budget=low", "tea") == ""

    power_loss()
    start([])
    expect sign_in("again") == ""
    expect send("again", "HISTORY")
      == "PAST budget=low to=mum => tea\nPAST budget=low to=dad => socks\nOK 2"
    expect send("again", "HISTORY to=dad") == "PAST budget=low to=dad => socks\nOK 1"
    expect send("again", "HISTORY to=dad to=mum") == "OK 0"
    expect send("again", "HISTORY dad") == "ERR bad"
  })
}

test "a late answer is remembered, and isn't taken for the answer to the next question" {
  with_founder(quick, () => {
    code = ask_founder("ann", "to=dad")
    wait(30s)
    expect receive("ann") == "ERR timeout"
    expect receive("founder") == "CLOSED {code}"

    _ = ask_founder("ann", "to=mum")
    expect send("founder", "ANSWER {code} socks") == "OK late"
    expect receive("ann") == ""
    expect send("founder", "HISTORY") == "PAST to=dad => socks\nOK 1"
  })
}

test "an answer that's sent again after a restart reaches no other customer" {
  with_founder(quick, () => {
    code = ask_founder("ann", "to=dad")
    power_loss()
    start([])
    expect send("bo", "ASK to=baby") == ""
    _ = sign_in()
    expect send("founder", "ANSWER {code} whisky") == "ERR missing"
    expect receive("bo") == ""
  })
}

// ## Privacy

// All that someone without her token is sent, on either port, for each of these lines.
fn probe(stranger: Str, code: Str) -> List<Text> {
  lines: List<Text> = [
    "ASK to=dad",
    "ASK to=mum",
    "ASK",
    "HISTORY",
    "RULES",
    "APPROVE 1",
    "REJECT 1",
    "WRITE to=dad => coal",
    "FORGET to=dad => socks",
    "ANSWER {code} coal",
    "LOGIN {scene.token}x",
    "LOGIN the-founders",
  ]
  var replies = List<Text>()
  for port in [customer_port, founder_port] {
    for i, line in lines {
      connect_to("{stranger}-{port}-{i}", port)
      replies.push(send("{stranger}-{port}-{i}", line))
    }
  }

  replies
}

test "a stranger can't tell that there are answers, proposals or other customers" {
  with_relay(quick, () => {
    when_empty = probe("first", "000000")
    expect when_empty.all(reply => reply is "" | "ERR bad" | "ERR unknown" | "ERR denied")
    wait(10m)

    expect sign_in() == ""
    get_proposal()
    code = ask_founder("ann", "to=mum")
    expect probe("second", code) == when_empty
  })
}

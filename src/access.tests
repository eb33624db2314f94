// Who can sign in, and what anyone else can learn.
import server/scenarios { connect_to, wait, write_bytes }
import ./main
import ./scene {
  ask_founder, customer_port, founder_port, get_proposal, quick, receive, send, settings, sign_in,
  with_founder, with_relay,
}

with scenarios

// ## Signing in

test "only her token, on her port, lets anyone see or answer a question" {
  with_founder(quick, () => {
    code = ask_founder("ann", "to=dad")
    for line in ["LOGIN guess\n", "LOGIN\n", ""] {
      connect_to("stranger", founder_port)
      reply = write_bytes("stranger", "{line}ANSWER {code} coal\n", 1s)
      expect reply.bytes() == "ERR denied\n"
      expect reply.is_closed()
    }

    expect send("bo", "ANSWER {code} coal") == "ERR unknown"
    expect send("cy", "LOGIN {scene.token}") == "ERR unknown"
    expect receive("ann") == ""
  })
}

// Starts the relay with this token, and returns its reply to each of these first lines.
fn replies_to_login(token: Str, lines: [Text]) -> List<Text> {
  var replies = List<Text>()
  scenarios.run(main.main, settings: settings([], token), () => {
    for line in lines {
      connect_to("founder", founder_port)
      replies.push(send("founder", line))
    }
  })

  replies
}

test "her token may be a phrase" {
  phrase = "correct horse battery staple"
  expect replies_to_login(phrase, ["LOGIN {phrase}", "LOGIN correct"]) == ["OK", "ERR denied"]
}

table TokenPart | text: Str {
  letter        | "a"
  capital       | "A"
  space         | " "
  accent        | "é"
  no_break      | "\u{a0}"
  verb          | "LOGIN"
}

type TokenParts = List<TokenPart> where it.size <= 6

// The relay won't start with a token that has a tab, or that begins or ends with a space.
fn token_of(parts: TokenParts) -> Text {
  "a-long-secret-token{parts.map(part => part.text).join("")}!"
}

test "whatever her token is, it signs her in, and no other does" (
  hers: TokenParts,
  other: TokenParts,
) {
  token = token_of(hers)
  lines: List<Text> = [
    "LOGIN {token}",
    " LOGIN \t{token} \r",
    "LOGIN {token_of(other)}",
    "LOGIN {token} {token}",
    "LOGIN{token}",
    token,
  ]
  for_other = if other == hers { "OK" } else { "ERR denied" }
  expect replies_to_login(token, lines)
    == ["OK", "OK", for_other, "ERR denied", "ERR denied", "ERR denied"]
}

// ## Privacy

// All that someone without her token is sent, on either port, for each of these lines.
fn probe(stranger: Str, code: Str) -> List<Text> {
  lines: List<Text> = [
    "ASK to=dad",
    "ASK to=mum",
    "ASK",
    "HISTORY",
    "RULES",
    "APPROVE 1",
    "REJECT 1",
    "WRITE to=dad => coal",
    "FORGET to=dad => socks",
    "ANSWER {code} coal",
    "LOGIN {scene.token}x",
    "LOGIN the-founders",
  ]
  var replies = List<Text>()
  for port in [customer_port, founder_port] {
    for i, line in lines {
      connect_to("{stranger}-{port}-{i}", port)
      replies.push(send("{stranger}-{port}-{i}", line))
    }
  }

  replies
}

test "a stranger can't tell that there are answers, proposals or other customers" {
  with_relay(quick, () => {
    when_empty = probe("first", "000000")
    expect when_empty.all(reply => reply is "" | "ERR bad" | "ERR unknown" | "ERR denied")
    wait(10m)

    expect sign_in() == ""
    get_proposal()
    code = ask_founder("ann", "to=mum")
    expect probe("second", code) == when_empty
  })
}

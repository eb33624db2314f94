// Helpers for the tests that run the real main on a simulated network, disk and clock.
import net
import server/scenarios { connect_to, write_bytes }
import ./main

// ## Starting the relay

pub const token = "the-founders-secret-token"
pub const customer_port: net.Port = 8090
pub const founder_port: net.Port = 7001

// The options of most scenes, with which proposals, checks and timeouts come soon.
pub const quick: List<Text> = ["--wait=30s", "--check-every=3", "--min-examples=2"]

// All that a start needs, with these options.
pub fn settings(options: [Text], her_token: Str = token) -> List<Text> {
  required: List<Text> = [
    "FOUNDER_TOKEN={her_token}",
    "--listen=127.0.0.1:{customer_port}",
    "--founder=127.0.0.1:{founder_port}",
  ]
  required + options
}

pub fn with_relay(options: [Text], scene: fn()) {
  scenarios.run(main.main, settings: settings(options), scene)
}

// The same, with her signed in on the connection named "founder".
pub fn with_founder(options: [Text], scene: fn()) {
  with_relay(options, () => {
    expect sign_in() == ""
    scene()
  })
}

// ## Talking to it

// Sends a line on the named connection, which stays open, and returns what arrives within a second.
pub fn send(connection: Str, line: Str) -> Text { exchange(connection, "{line}\n") }

pub fn receive(connection: Str) -> Text { exchange(connection, "") }

fn exchange(connection: Str, text: Str) -> Text {
  write_bytes(connection, text, 1s).bytes().utf8_lossy().trim_end()
}

// Signs the founder in on the named connection, and returns the news that she gets at once.
pub fn sign_in(connection: Str = "founder") -> Text {
  connect_to(connection, founder_port)
  (send(connection, "LOGIN {token}").strip_prefix("OK") else panic("she was refused")).trim()
}

// Returns the code of the last question in some news.
pub fn code_in(news: Str) -> Text {
  line = news.lines().last_where(line => line.starts_with("QUESTION ")) else panic("no question")
  line.words().get(1) else panic("no code")
}

// Asks a question that has to reach the founder, and returns its code.
pub fn ask_founder(customer: Str, question: Str) -> Text {
  expect send(customer, "ASK {question}") == ""
  code_in(receive("founder"))
}

// Asks a question that has to reach her for this reason, and returns its code.
pub fn expect_question(customer: Str, why: Str, question: Str) -> Text {
  expect send(customer, "ASK {question}") == ""
  receive_question(why, question)
}

// Expects this question to be her only news, and returns its code.
pub fn receive_question(why: Str, question: Str) -> Text {
  news = receive("founder")
  expect news == "QUESTION {code_in(news)} {why} {question}"
  code_in(news)
}

// Has a customer ask a question, and the founder answer it. Returns the news that comes of it.
pub fn teach(question: Str, advice: Str) -> Text {
  code = ask_founder("teacher", question)
  reply = send("founder", "ANSWER {code} {advice}").lines()
  expect reply.first() == "OK"
  expect receive("teacher") == "ADVICE {advice}"
  reply[1..].filter(line => line != "CLOSED {code}").join("\n")
}

// ## Rules

// Teaches what leads to rule 1, which is "to=dad => socks".
pub fn get_proposal(min_examples: Int = 2) {
  for i in 0..min_examples {
    news = teach("age={50 + 10 * i} to=dad", "socks")
    if i < min_examples - 1 {
      expect news == ""
    } else {
      expect news.starts_with("RULE 1 proposed to=dad => socks\n")
    }
  }
}

pub fn approve_socks_for_dad() {
  get_proposal()
  expect send("founder", "APPROVE 1") == "OK\nRULE 1 approved to=dad => socks"
}

// Adds rule 2, on "likes=tea", which overlaps rule 1 only where she hasn't been asked yet.
pub fn approve_tea_rule(advice: Str) {
  expect teach("likes=tea to=mum", advice) == ""
  expect teach("likes=tea to=aunt", advice).starts_with("RULE 2 proposed likes=tea => {advice}")
  expect send("founder", "APPROVE 2").starts_with("OK")
}

// Writes a rule, in the spelling that the news has, and expects it to come into use as this number.
pub fn expect_written(number: Int, rule: Str) {
  expect send("founder", "WRITE {rule}") == "OK {number}\nRULE {number} approved {rule}"
}

// Has "to=dad => socks" answer this many of Ann's questions.
pub fn expect_rule_answers(count: Int) {
  for _ in 0..count { expect send("ann", "ASK to=dad") == "ADVICE socks" }
}

// Has that rule answer two cases, and returns the code of the third, for which Ann waits.
pub fn reach_check() -> Text {
  expect_rule_answers(2)
  expect_question("ann", "check", "to=dad")
}

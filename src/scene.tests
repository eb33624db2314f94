// Helpers for the tests that run the real main on a simulated network, disk and clock.
import server/scenarios { connect_to, write_bytes }

pub const token = "the-founders-secret-token"

// Sends a line on the named connection, which stays open, and returns what arrives within a second.
pub fn send(connection: Str, line: Str) -> Text { exchange(connection, "{line}\n") }

pub fn receive(connection: Str) -> Text { exchange(connection, "") }

fn exchange(connection: Str, text: Str) -> Text {
  write_bytes(connection, text, 1s).bytes().utf8_lossy().trim_end()
}

// Signs the founder in on the named connection, and returns the news that she gets at once.
pub fn sign_in(connection: Str = "founder") -> Text {
  connect_to(connection, 7001)
  (send(connection, "LOGIN {token}").strip_prefix("OK") else panic("she was refused")).trim()
}

// Returns the code of the last question in some news.
pub fn code_in(news: Str) -> Text {
  line = news.lines().last_where(line => line.starts_with("QUESTION ")) else panic("no question")
  line.words().get(1) else panic("no code")
}

// Asks a question that has to reach the founder, and returns its code.
pub fn ask_founder(customer: Str, question: Str) -> Text {
  expect send(customer, "ASK {question}") == ""
  code_in(receive("founder"))
}

// Asks a question that has to reach her for this reason, and returns its code.
pub fn expect_question(customer: Str, why: Str, question: Str) -> Text {
  expect send(customer, "ASK {question}") == ""
  news = receive("founder")
  expect news == "QUESTION {code_in(news)} {why} {question}"
  code_in(news)
}

// Has a customer ask a question, and the founder answer it. Returns the news that comes of it.
pub fn teach(question: Str, advice: Str) -> Text {
  code = ask_founder("teacher", question)
  reply = send("founder", "ANSWER {code} {advice}").lines()
  expect reply.first() == "OK"
  expect receive("teacher") == "ADVICE {advice}"
  reply[1..].filter(line => line != "CLOSED {code}").join("\n")
}

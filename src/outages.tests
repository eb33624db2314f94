// Has her answer while writes fail, and checks what the real main has made of that once they work.
import server/scenarios { close, send_sigterm, set_disk_fault, start, wait, write_bytes }
import ./samples { Gift }
import ./scene { ask_founder, receive, send, sign_in, teach, with_founder }

with scenarios

// One question waits for each. Rules 1 and 2 give socks to the first two, and none covers the aunt.
type Person = dad | mum | aunt

data Attempt { person: Person, gift: Gift }
type Attempts = List<Attempt> where it.size <= 5

type Outage = full_disk | failing_syncs
type Sequel = she_stays | she_leaves | the_relay_stops

const options: List<Text> = ["--wait=1h", "--check-every=1", "--min-examples=1"]

// Returns the codes of the three questions.
fn open_questions() -> List<Text> {
  for i, name in ["dad", "mum"] {
    expect teach("to={name}", "socks").starts_with("RULE {i + 1} proposed")
    expect send("founder", "APPROVE {i + 1}").starts_with("OK")
  }

  Person.all.map(person => ask_founder(person.name, "age=4 to={person.name}"))
}

// Sends a command on a new connection, which has no news left to read.
fn command(line: Str) -> Text {
  _ = sign_in("phone")
  reply = send("phone", line)
  close("phone")
  reply
}

test "just the answers that hold a rule are saved after an outage, and none is recorded twice" (
  outage: Outage,
  attempts: Attempts,
  sequel: Sequel,
) {
  set_time_limit(120s)
  with_founder(options, () => {
    codes = open_questions()
    set_disk_fault(if outage is :full_disk { :full } else { :error }, optional: true)
    var holds = [false; 3]
    for i, attempt in attempts {
      at = Int(attempt.person)
      expect send("founder", "ANSWER {codes[at]} {attempt.gift.name}").ends_with("ERR down")
      holds[at] = attempt.person is not :aunt and attempt.gift is :tea

      is_answered = send("probe-{i}", "ASK to={attempt.person.name}") == "ADVICE socks"
      expect is_answered == (attempt.person is not :aunt and not holds[at])
    }

    for person in Person.all { expect receive(person.name) == "" }

    if sequel is :she_leaves { close("founder") }
    set_disk_fault(:ok)
    if sequel is :the_relay_stops {
      send_sigterm()
      start([])
    } else {
      wait(10s)
    }

    rules = command("RULES")
    for at, person in Person.all {
      question = "age=4 to={person.name}"
      expect rules.contains("suspended to={person.name} => socks") == holds[at]
      expect command("HISTORY {question}")
        == if holds[at] { "PAST {question} => tea\nOK 1" } else { "OK 0" }
      if sequel is :the_relay_stops { continue }

      expect (receive(person.name) == "ADVICE tea") == holds[at]
      expect command("ANSWER {codes[at]} tea")
        .starts_with(if holds[at] { "ERR missing" } else { "OK" })
      expect command("HISTORY {question}").ends_with("OK 1")
    }
  })
}

// ## Her decisions around an answer that fails

// Rules 1 and 2 give socks to these. Her answer is tea for a question that has both.
const conditions: List<Text> = ["to=dad", "age=4"]

type Position = Int where 0 <= it <= 1
type Verb = approve | write | reject
data Decision { verb: Verb, at: Position }
type Decisions = List<Decision> where it.size <= 4

// Sends them all at once, so that no retry comes between them.
fn decide(decisions: [Decision], edit is_approved: [Bool; 2]) {
  var lines = ""
  for decision in decisions {
    is_approved[decision.at] = decision.verb is not :reject
    lines.add(match decision.verb {
      :approve => "APPROVE {decision.at + 1}\n"
      :write => "WRITE {conditions[decision.at]} => socks\n"
      :reject => "REJECT {decision.at + 1}\n"
    })
  }

  replies = write_bytes("founder", lines, 100ms).bytes().utf8_lossy().lines()
  expect replies.count(line => line.starts_with("OK")) == decisions.size
}

test "an answer that got ERR down holds just the rules that have been approved ever since" (
  before: Decisions,
  outage: Outage,
  after: Decisions,
  second_outage: Outage,
) {
  set_time_limit(120s)
  with_founder(options, () => {
    for condition in conditions {
      expect send("founder", "WRITE {condition} => socks").starts_with("OK")
    }

    var is_approved = [true; 2]
    decide(before, edit is_approved)
    other_code = ask_founder("aunt", "to=aunt")
    code = ask_founder("dad", "age=4 to=dad")
    set_disk_fault(if outage is :full_disk { :full } else { :error })
    expect send("founder", "ANSWER {code} tea") == "ERR down"

    holds = [0, 1].map(at => is_approved[at] and not after.has(Decision { verb: :reject, at }))
    set_disk_fault(:ok)
    decide(after, edit is_approved)

    // While the disk fails again, nothing but the unsaved answer can stop a rule.
    set_disk_fault(if second_outage is :full_disk { :full } else { :error })
    expect send("founder", "ANSWER {other_code} tea").ends_with("ERR down")
    close("founder")
    wait(10s)
    for at, condition in conditions {
      expect (send("probe-{at}", "ASK {condition}") == "ADVICE socks")
        == (is_approved[at] and not holds[at])
    }

    set_disk_fault(:ok)
    wait(10s)
    send_sigterm()
    start([])
    is_saved = holds.has(true)
    expect command("HISTORY") == if is_saved { "PAST age=4 to=dad => tea\nOK 1" } else { "OK 0" }
    for at, condition in conditions {
      status = if not is_approved[at] {
        "rejected"
      } else if is_saved {
        "suspended"
      } else {
        "approved"
      }

      expect command("RULES").contains("{status} {condition} => socks")
    }
  })
}

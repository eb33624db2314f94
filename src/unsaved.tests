// Answers that are on their way to the disk or got ERR down, and the rules that they hold.
import server/scenarios {
  DiskFault, checkpoint, close, power_loss, send_sigterm, set_disk_fault, start, wait, write_bytes,
}
import ./ranges
import ./samples { Gift }
import ./scene {
  approve_socks_for_dad, approve_tea_rule, ask_founder, expect_question, expect_rule_answers,
  expect_written, get_proposal, quick, reach_check, receive, send, sign_in, teach, with_founder,
  with_relay,
}

with scenarios

test "an answer that can't be saved isn't passed on, and she can send it again" {
  with_founder(quick, () => {
    code = ask_founder("ann", "to=dad")
    set_disk_fault(:full)
    expect send("founder", "ANSWER {code} socks") == "ERR down"
    expect receive("ann") == ""

    set_disk_fault(:ok)
    expect send("founder", "ANSWER {code} socks") == "OK\nCLOSED {code}"
    expect receive("ann") == "ADVICE socks"
  })
}

// This runs many times, with a crash, a power failure, a full disk or a failed sync at each step.
test "whatever fails, a confirmed answer is kept, and it's never saved without its suspension" {
  with_founder(quick, () => {
    approve_socks_for_dad()
    code = reach_check()
    (confirmation, advice) =
      simulate(() => { (send("founder", "ANSWER {code} a book"), receive("ann")) })

    rules = sign_in("again")
    was_saved = send("again", "HISTORY to=dad").starts_with("PAST to=dad => a book")
    expect rules.starts_with(if was_saved { "RULE 1 suspended" } else { "RULE 1 approved" })
    expect was_saved or not (confirmation.starts_with("OK") or advice == "ADVICE a book")
  })
}

// ## Holding a rule

test "a rule stops as soon as she contradicts it, however slow the disk is" {
  with_founder(quick, () => {
    approve_socks_for_dad()
    code = reach_check()
    set_disk_fault(:slow(5s))
    expect send("founder", "ANSWER {code} a book") == ""
    expect send("bo", "ASK to=dad") == ""
    wait(10s)
    expect receive("founder").starts_with("OK\nRULE 1 suspended")
    expect receive("bo") == ""
  })
}

test "a rule is held for as long as its contradiction can't be saved, and others go on" {
  with_founder(quick, () => {
    approve_socks_for_dad()
    approve_tea_rule("tea")
    code = reach_check()
    set_disk_fault(:full)
    expect send("founder", "ANSWER {code} a book") == "ERR down"
    expect send("cy", "ASK likes=tea") == "ADVICE tea"
    expect send("bo", "ASK to=dad") == ""
    expect receive("founder").ends_with(" held to=dad")

    wait(1m)
    for customer in ["ann", "bo"] { expect receive(customer) == "ERR timeout" }

    set_disk_fault(:ok)
    expect sign_in().ends_with("QUESTION {code} check to=dad")
    expect send("founder", "ANSWER {code} a book").starts_with("OK late\nRULE 1 suspended")
  })
}

test "a customer who is already waiting isn't answered by a rule that's held" {
  with_founder(quick, () => {
    approve_socks_for_dad()
    code = reach_check()
    set_disk_fault(:full)
    expect send("founder", "ANSWER {code} a book") == "ERR down"
    close("founder")
    expect receive("ann") == ""
    wait(30s)
    expect receive("ann") == "ERR timeout"
  })
}

test "a written rule is held and then suspended by an answer that gets ERR down later" {
  with_founder(["--check-every=3", "--min-examples=3"], () => {
    expect_written(1, "to=dad => socks")
    expect_rule_answers(2)
    code = expect_question("ann", "check", "age=50 to=dad")
    set_disk_fault(each(:full, :error))
    expect send("founder", "ANSWER {code} tea") == "ERR down"
    expect send("bo", "ASK to=dad") == ""

    set_disk_fault(:ok)
    wait(9s)
    expect receive("ann") == "ADVICE tea"
    expect receive("bo") == ""
    expect sign_in("phone").starts_with("RULE 1 suspended to=dad => socks\n")
    expect send("phone", "HISTORY") == "PAST age=50 to=dad => tea\nOK 1"
  })
}

test "an unsaved contradiction holds all of a range, and suspends it once it's saved" {
  with_relay(ranges.numbers, () => {
    ranges.approve_chocolate()
    for _ in 0..9 { expect send("ann", "ASK budget=6") == "ADVICE chocolate" }

    code = expect_question("ann", "check", "budget=12")
    set_disk_fault(:full)
    expect send("founder", "ANSWER {code} a kite") == "ERR down"
    _ = expect_question("bo", "held", "budget=5")

    set_disk_fault(:ok)
    wait(9s)
    expect receive("ann") == "ADVICE a kite"
    power_loss()
    start([])
    expect sign_in() == "RULE 1 suspended budget:5..18 => chocolate"
  })
}

// ## Retries

// Has her contradict rule 1 while the disk has this fault. Returns the code of the check, for which
// Ann waits.
fn fail_to_contradict(fault: DiskFault) -> Text {
  approve_socks_for_dad()
  expect_rule_answers(2)
  code = ask_founder("ann", "age=4 to=dad")
  set_disk_fault(fault)
  expect send("founder", "ANSWER {code} a tie") == "ERR down"
  code
}

const failed_writes: List<DiskFault> = [:full, :error]

test "a contradiction is saved once writes work again, as if she had sent it again" {
  with_founder(quick, () => {
    code = fail_to_contradict(each(failed_writes))
    wait(each(0s, 15s))
    expect receive("ann") == ""

    set_disk_fault(:ok)
    wait(9s)
    expect receive("founder") == "RULE 1 suspended to=dad => socks\nCLOSED {code}"
    expect receive("ann") == "ADVICE a tie"
    expect send("founder", "HISTORY age=4") == "PAST age=4 to=dad => a tie\nOK 1"
    expect send("founder", "ANSWER {code} a tie") == "ERR missing"

    power_loss()
    close("ann")
    start([])
    _ = sign_in()
    expect send("ann", "ASK to=dad") == ""
    expect receive("founder").ends_with(" new to=dad")
  })
}

test "of three answers that hold one rule, just the first is saved by itself" {
  with_founder(["--check-every=1"], () => {
    expect_written(1, "to=dad => socks")
    set_disk_fault(each(failed_writes))
    customers = ["ann", "bo", "cy"]
    var codes = List<Text>()
    for i, why in ["check", "held", "held"] {
      codes.push(expect_question(customers[i], why, "age={50 + 10 * i} to=dad"))
      expect send("founder", "ANSWER {codes[i]} tea") == "ERR down"
    }

    set_disk_fault(:ok)
    wait(10s)
    expect customers.map(customer => receive(customer)) == ["ADVICE tea", "", ""]
    expect receive("founder") == "RULE 1 suspended to=dad => socks\nCLOSED {codes[0]}"
    expect send("founder", "HISTORY") == "PAST age=50 to=dad => tea\nOK 1"

    expect send("founder", "ANSWER {codes[0]} tea") == "ERR missing"
    for i in 1..3 {
      expect send("founder", "ANSWER {codes[i]} tea") == "OK\nCLOSED {codes[i]}"
      expect receive(customers[i]) == "ADVICE tea"
    }

    expect send("founder", "HISTORY").ends_with("\nOK 3")
  })
}

test "a contradiction is tried once more at an orderly stop" {
  with_founder(quick, () => {
    _ = fail_to_contradict(each(failed_writes))
    close("founder")
    set_disk_fault(:ok)
    since = checkpoint()
    send_sigterm()
    expect since.exit_codes() == [0]

    start([])
    expect sign_in() == "RULE 1 suspended to=dad => socks"
    expect send("founder", "HISTORY age=4") == "PAST age=4 to=dad => a tie\nOK 1"
  })
}

test "a contradiction that she replaces isn't saved, and nor is the answer that agrees" {
  with_founder(quick, () => {
    code = fail_to_contradict(each(failed_writes))
    expect send("founder", "ANSWER {code} socks") == "ERR down"
    set_disk_fault(:ok)
    wait(15s)
    expect send("founder", "RULES") == "RULE 1 approved to=dad => socks\nOK 1"
    expect send("founder", "HISTORY age=4") == "OK 0"
  })
}

test "an answer that she gives during a retry replaces the old one if that retry fails" {
  with_founder(quick, () => {
    code = fail_to_contradict(:full)
    set_disk_fault(:slow(5s))
    wait(3s)
    expect send("founder", "ANSWER {code} socks") == ""
    set_disk_fault(:error)
    wait(10s)
    expect receive("founder") == "ERR down"

    set_disk_fault(:ok)
    wait(15s)
    expect send("founder", "HISTORY age=4") == "OK 0"
  })
}

test "when she answers as a retry begins, just one answer is recorded, and it's the one passed on" {
  with_founder(quick, () => {
    code = fail_to_contradict(:full)
    set_disk_fault(:slow(500ms))
    wait(250ms * each(0..10))
    _ = write_bytes("founder", "ANSWER {code} a book\n", 0s)
    wait(10s)
    reply = receive("founder").lines()
    expect reply.has("OK") != reply.has("ERR missing")
    advice = if reply.has("OK") { "a book" } else { "a tie" }
    expect receive("ann") == "ADVICE {advice}"
    expect send("founder", "HISTORY age=4") == "PAST age=4 to=dad => {advice}\nOK 1"
  })
}

test "a contradiction that's still on its way to a slow disk isn't recorded again, even at a stop" {
  with_founder(quick, () => {
    approve_socks_for_dad()
    code = reach_check()
    set_disk_fault(:slow(each(3s, 8s, 2m)))
    expect send("founder", "ANSWER {code} a tie") == ""
    if each(true, false) { wait(5m) }
    send_sigterm()

    set_disk_fault(:ok)
    start([])
    expect sign_in() == "RULE 1 suspended to=dad => socks"
    expect send("founder", "HISTORY").ends_with("OK 3")
  })
}

test "whatever fails during a retry, the answer is recorded once at most, and before it's passed on" {
  with_founder(quick, () => {
    _ = fail_to_contradict(:full)
    set_disk_fault(:ok)
    advice = simulate(() => {
      wait(3s)
      receive("ann")
    })

    wait(10s)
    power_loss()
    start([])
    rules = sign_in()
    history = send("founder", "HISTORY age=4")
    if advice == "ADVICE a tie" or history != "OK 0" {
      expect history == "PAST age=4 to=dad => a tie\nOK 1"
      expect rules == "RULE 1 suspended to=dad => socks"
    }
  })
}

// ## Rules that she approves afterwards

test "approving or writing a held rule doesn't free it" {
  with_founder(["--check-every=1"], () => {
    expect_written(1, "to=dad => socks")
    code = expect_question("ann", "check", "to=dad")
    set_disk_fault(each(failed_writes))
    expect send("founder", "ANSWER {code} tea") == "ERR down"

    set_disk_fault(:ok)
    (line, reply) = each(("APPROVE 1", "OK"), ("WRITE to=dad => socks", "OK 1"))
    expect send("founder", line) == reply
    wait(9s)
    expect receive("ann") == "ADVICE tea"
    expect receive("founder") == "RULE 1 suspended to=dad => socks\nCLOSED {code}"
    expect send("founder", "HISTORY") == "PAST to=dad => tea\nOK 1"
  })
}

test "an unsaved answer isn't retried for a rule that she approves afterwards" {
  with_founder(quick, () => {
    get_proposal()
    code = ask_founder("ann", "age=4 to=dad")
    set_disk_fault(:full)
    expect send("founder", "ANSWER {code} a tie") == "ERR down"
    set_disk_fault(:ok)
    wait(15s)
    expect send("founder", "HISTORY age=4") == "OK 0"

    expect send("founder", "APPROVE 1").starts_with("OK")
    wait(9s)
    expect receive("ann") == "ADVICE socks"
    expect send("founder", "RULES") == "RULE 1 approved to=dad => socks\nOK 1"
    expect send("founder", "HISTORY age=4") == "OK 0"
  })
}

test "a written rule isn't held by an answer that had got ERR down, unless she sends that again" {
  with_founder(["--wait=5s", "--check-every=3", "--min-examples=3"], () => {
    code = expect_question("ann", "new", "to=dad")
    set_disk_fault(each(:full, :error))
    expect send("founder", "ANSWER {code} tea") == "ERR down"
    wait(5s)
    expect receive("ann") == "ERR timeout"

    set_disk_fault(:ok)
    expect_written(1, "to=dad => socks")
    expect send("bo", "ASK to=dad") == "ADVICE socks"

    // The store remembers which came first, even if it has to recover from another failure.
    set_disk_fault(:error)
    expect send("founder", "REJECT 1") == "ERR down"
    set_disk_fault(:ok)
    wait(10s)
    expect send("bo", "ASK to=dad") == "ADVICE socks"
    expect send("founder", "HISTORY") == "OK 0"

    if each(true, false) {
      send_sigterm()
      start([])
      expect sign_in() == "RULE 1 approved to=dad => socks"
    } else {
      expect send("founder", "ANSWER {code} tea")
        == "OK late\nRULE 1 suspended to=dad => socks\nCLOSED {code}"
    }
  })
}

// ## Drawn answers during an outage

// One question waits for each. Rules 1 and 2 give socks to the first two, and none covers the aunt.
type Person = dad | mum | aunt

data Attempt { person: Person, gift: Gift }
type Attempts = List<Attempt> where it.size <= 5

type Outage = full_disk | failing_syncs
type Sequel = she_stays | she_leaves | the_relay_stops

const long_waits: List<Text> = ["--wait=1h", "--check-every=1", "--min-examples=1"]

// Returns the codes of the three questions.
fn open_questions() -> List<Text> {
  for i, name in ["dad", "mum"] {
    expect teach("to={name}", "socks").starts_with("RULE {i + 1} proposed")
    expect send("founder", "APPROVE {i + 1}").starts_with("OK")
  }

  Person.all.map(person => ask_founder(person.name, "age=4 to={person.name}"))
}

// Sends a command on a new connection, which has no news left to read.
fn command(line: Str) -> Text {
  _ = sign_in("phone")
  reply = send("phone", line)
  close("phone")
  reply
}

test "just the answers that hold a rule are saved after an outage, and none is recorded twice" (
  outage: Outage,
  attempts: Attempts,
  sequel: Sequel,
) {
  set_time_limit(120s)
  with_founder(long_waits, () => {
    codes = open_questions()
    set_disk_fault(if outage is :full_disk { :full } else { :error }, optional: true)
    var holds = [false; 3]
    for i, attempt in attempts {
      at = Int(attempt.person)
      expect send("founder", "ANSWER {codes[at]} {attempt.gift.name}").ends_with("ERR down")
      holds[at] = attempt.person is not :aunt and attempt.gift is :tea

      is_answered = send("probe-{i}", "ASK to={attempt.person.name}") == "ADVICE socks"
      expect is_answered == (attempt.person is not :aunt and not holds[at])
    }

    for person in Person.all { expect receive(person.name) == "" }

    if sequel is :she_leaves { close("founder") }
    set_disk_fault(:ok)
    if sequel is :the_relay_stops {
      send_sigterm()
      start([])
    } else {
      wait(10s)
    }

    rules = command("RULES")
    for at, person in Person.all {
      question = "age=4 to={person.name}"
      expect rules.contains("suspended to={person.name} => socks") == holds[at]
      expect command("HISTORY {question}")
        == if holds[at] { "PAST {question} => tea\nOK 1" } else { "OK 0" }
      if sequel is :the_relay_stops { continue }

      expect (receive(person.name) == "ADVICE tea") == holds[at]
      expect command("ANSWER {codes[at]} tea")
        .starts_with(if holds[at] { "ERR missing" } else { "OK" })
      expect command("HISTORY {question}").ends_with("OK 1")
    }
  })
}

// ## Drawn decisions around an answer that fails

// Rules 1 and 2 give socks to these. Her answer is tea for a question that has both.
const conditions: List<Text> = ["to=dad", "age=4"]

type Position = Int where 0 <= it <= 1
type Verb = approve | write | reject
data Decision { verb: Verb, at: Position }
type Decisions = List<Decision> where it.size <= 4

// Sends them all at once, so that no retry comes between them.
fn decide(decisions: [Decision], edit is_approved: [Bool; 2]) {
  var lines = ""
  for decision in decisions {
    is_approved[decision.at] = decision.verb is not :reject
    lines.add(match decision.verb {
      :approve => "APPROVE {decision.at + 1}\n"
      :write => "WRITE {conditions[decision.at]} => socks\n"
      :reject => "REJECT {decision.at + 1}\n"
    })
  }

  replies = write_bytes("founder", lines, 100ms).bytes().utf8_lossy().lines()
  expect replies.count(line => line.starts_with("OK")) == decisions.size
}

test "an answer that got ERR down holds just the rules that have been approved ever since" (
  before: Decisions,
  outage: Outage,
  after: Decisions,
  second_outage: Outage,
) {
  set_time_limit(120s)
  with_founder(long_waits, () => {
    for condition in conditions {
      expect send("founder", "WRITE {condition} => socks").starts_with("OK")
    }

    var is_approved = [true; 2]
    decide(before, edit is_approved)
    other_code = ask_founder("aunt", "to=aunt")
    code = ask_founder("dad", "age=4 to=dad")
    set_disk_fault(if outage is :full_disk { :full } else { :error })
    expect send("founder", "ANSWER {code} tea") == "ERR down"

    holds = [0, 1].map(at => is_approved[at] and not after.has(Decision { verb: :reject, at }))
    set_disk_fault(:ok)
    decide(after, edit is_approved)

    // While the disk fails again, nothing but the unsaved answer can stop a rule.
    set_disk_fault(if second_outage is :full_disk { :full } else { :error })
    expect send("founder", "ANSWER {other_code} tea").ends_with("ERR down")
    close("founder")
    wait(10s)
    for at, condition in conditions {
      expect (send("probe-{at}", "ASK {condition}") == "ADVICE socks")
        == (is_approved[at] and not holds[at])
    }

    set_disk_fault(:ok)
    wait(10s)
    send_sigterm()
    start([])
    is_saved = holds.has(true)
    expect command("HISTORY") == if is_saved { "PAST age=4 to=dad => tea\nOK 1" } else { "OK 0" }
    for at, condition in conditions {
      status = if not is_approved[at] {
        "rejected"
      } else if is_saved {
        "suspended"
      } else {
        "approved"
      }

      expect command("RULES").contains("{status} {condition} => socks")
    }
  })
}

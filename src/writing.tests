// Runs the real main while she writes rules of her own.
import tasks
import server/scenarios { connect_to, kill, set_disk_fault, start, wait }
import ./scene {
  expect_question, expect_rule_answers, expect_written, founder_port, get_proposal, receive, send,
  sign_in, teach, with_founder,
}

with scenarios

const options: List<Text> = ["--min-examples=3", "--check-every=3"]

// ## A new rule

test "a written rule answers at once, with no proposal and no history" {
  with_founder(options, () => {
    expect send("founder", "WRITE to=kid age:0..12 => a lego set")
      == "OK 1\nRULE 1 approved age:0..12 to=kid => a lego set"
    expect send("founder", "HISTORY") == "OK 0"
    expect send("ann", "ASK age=7 to=kid") == "ADVICE a lego set"
    _ = expect_question("ann", "new", "age=13 to=kid")
  })
}

test "a written rule answers a customer who is waiting, and is checked like any other" {
  with_founder(options, () => {
    code = expect_question("ann", "new", "budget=30 to=dad")
    expect send("founder", "WRITE to=dad => socks")
      == "OK 1\nRULE 1 approved to=dad => socks\nCLOSED {code}"
    expect receive("ann") == "ADVICE socks"
    expect_rule_answers(2)
    check = expect_question("ann", "check", "to=dad")
    expect send("founder", "ANSWER {check} tea")
      == "OK\nRULE 1 suspended to=dad => socks\nCLOSED {check}"
  })
}

test "a written rule explains the answers that it would give, and stops if she forgets one" {
  with_founder(options, () => {
    for age in [50, 60] { expect teach("age={age} to=dad", "socks") == "" }

    expect_written(1, "age:40..90 => socks")
    expect teach("age=30 to=dad", "socks") == ""
    expect send("founder", "FORGET age=50 => socks") == "OK 1\nRULE 1 suspended age:40..90 => socks"
  })
}

test "a written rule and its number survive a crash" {
  with_founder(options, () => {
    expect_written(1, "to=dad => socks")
    kill()
    start([])
    expect send("ann", "ASK to=dad") == "ADVICE socks"
    expect sign_in() == "RULE 1 approved to=dad => socks"
    expect_written(2, "to=mum => a scarf")
  })
}

// ## A rule that's listed already

test "writing a rule that's listed puts that one into use" {
  with_founder(options, () => {
    get_proposal(min_examples: 3)
    expect_written(1, "to=dad => socks")
    expect send("founder", "WRITE to=dad to=dad => socks") == "OK 1"
    expect send("founder", "REJECT 1") == "OK\nRULE 1 rejected to=dad => socks"
    expect_written(1, "to=dad => socks")
    expect send("founder", "RULES") == "RULE 1 approved to=dad => socks\nOK 1"
    expect_written(2, "to=mum => a scarf")
  })
}

test "a rule is the same in any order and spacing, and differs by any condition or letter" {
  with_founder(options, () => {
    expect_written(1, "age:0..12 to=kid => a lego set")
    expect send("founder", "WRITE to=kid  age:0..12 to=kid =>  a   lego set ") == "OK 1"
    expect_written(2, "age:0..12 to=kid => a Lego set")
    expect_written(3, "age:0..12 to=kid => a lego set => two")
    expect_written(4, "age:0..12 age:0..13 to=kid => a lego set")
    expect_written(5, "to=kid => a lego set")
  })
}

test "writing a rule again doesn't put its check off" {
  with_founder(options, () => {
    expect_written(1, "to=dad => socks")
    expect_rule_answers(2)
    expect send("founder", "WRITE to=dad => socks") == "OK 1"
    _ = expect_question("ann", "check", "to=dad")
  })
}

test "a withdrawn proposal that she writes gets a new number" {
  with_founder(options, () => {
    get_proposal(min_examples: 3)
    expect send("founder", "FORGET to=dad => socks") == "OK 3\nRULE 1 withdrawn to=dad => socks"
    expect_written(2, "to=dad => socks")
  })
}

// ## Refusals

test "a malformed WRITE is refused, and so is anyone else's" {
  with_founder(options, () => {
    thirteen = List.filled_by(13, i => "a={i}").join(" ")
    lines: List<Text> = [
      "WRITE",
      "WRITE => socks",
      "WRITE to=dad",
      "WRITE to=dad =>",
      "WRITE to=Dad => socks",
      "WRITE age:9..5 => socks",
      "WRITE {thirteen} => socks",
      "WRITE to=dad => {"a".repeat(501)}",
    ]
    for line in lines { expect send("founder", line) == "ERR bad" }

    expect send("ann", "WRITE to=dad => socks") == "ERR unknown"
    connect_to("stranger", founder_port)
    expect send("stranger", "WRITE to=dad => socks") == "ERR denied"
    expect send("founder", "RULES") == "OK 0"
  })
}

// ## Failures

test "a rule that can't be saved answers nobody, and she can write it again" {
  with_founder(options, () => {
    _ = expect_question("ann", "new", "to=dad")
    set_disk_fault(each(:full, :error))
    expect send("founder", "WRITE to=dad => socks") == "ERR down"
    expect receive("ann") == ""

    set_disk_fault(:ok)
    wait(10s)
    expect send("founder", "RULES") == "OK 0"
    expect send("founder", "WRITE to=dad => socks").starts_with("OK 1\n")
    expect receive("ann") == "ADVICE socks"
  })
}

test "on a slow disk, neither she nor a customer hears of a rule before it's saved" {
  with_founder(options, () => {
    set_disk_fault(:slow(5s))
    expect send("founder", "WRITE to=dad => socks") == ""
    expect send("ann", "ASK to=dad") == ""
    wait(10s)
    expect receive("founder").starts_with("OK 1\nRULE 1 approved to=dad => socks")
    expect receive("ann") == "ADVICE socks"
  })
}

test "whatever fails, a confirmed WRITE is kept, and sending it again makes no second rule" {
  with_founder(options, () => {
    confirmation = simulate(() => send("founder", "WRITE to=dad => socks"))

    rules = sign_in("again")
    if confirmation.starts_with("OK") { expect rules == "RULE 1 approved to=dad => socks" }
    expect send("again", "WRITE to=dad => socks").lines().first() == "OK 1"
    expect send("again", "RULES") == "RULE 1 approved to=dad => socks\nOK 1"
  })
}

// ## Races

test "when her connections write at once, each different rule gets one number" {
  with_founder(options, () => {
    rules: List<Text> = ["to=dad => socks", "to=dad => socks", "to=mum => tea"]
    for i in 0..3 { expect sign_in("phone-{i}") == "" }

    replies =
      simulate(only: [], () => tasks.map_index(3, i => send("phone-{i}", "WRITE {rules[i]}")))
    listed = sign_in("laptop").lines()
    expect listed.size == 2
    for i, reply in replies {
      number = reply.lines().filter_map(line => line.strip_prefix("OK "))[0]
      expect listed.has("RULE {number} approved {rules[i]}")
    }
  })
}

test "a rule that she writes as the search finds it is listed once, and is approved" {
  with_founder(options, () => {
    for age in [50, 60] { expect teach("age={age} to=dad", "socks") == "" }

    _ = sign_in("phone")
    code = expect_question("ann", "new", "age=70 to=dad")
    simulate(only: [], () => {
      _ = tasks.all(
        () => send("founder", "ANSWER {code} socks"),
        () => send("phone", "WRITE to=dad => socks"),
      )
    })

    expect sign_in("laptop") == "RULE 1 approved to=dad => socks"
  })
}

test "a rule that she writes and contradicts at the same time ends up out of use" {
  with_founder(options, () => {
    _ = sign_in("phone")
    code = expect_question("ann", "new", "to=dad")
    (writing, _) = simulate(only: [], () => {
      tasks.all(
        () => send("phone", "WRITE to=dad => socks"),
        () => send("founder", "ANSWER {code} tea"),
      )
    })

    if writing.lines().has("OK 1") {
      expect sign_in("laptop") == "RULE 1 suspended to=dad => socks"
    } else {
      expect writing.lines().has("ERR disagrees")
      expect sign_in("laptop") == ""
    }

    expect send("bo", "ASK to=dad") == ""
  })
}

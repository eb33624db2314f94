// ERR disagrees, and how she finds and strikes out the answers that stand in a rule's way.
import tasks
import server/scenarios { set_disk_fault, wait, write_bytes }
import ./scene {
  approve_socks_for_dad, ask_founder, expect_rule_answers, expect_written, quick, reach_check,
  receive, send, sign_in, teach, with_founder,
}

with scenarios

test "after a slip, forgetting it lets her approve the rule again" {
  with_founder(quick, () => {
    approve_socks_for_dad()
    _ = send("founder", "ANSWER {reach_check()} sokcs")
    expect send("founder", "APPROVE 1") == "PAST to=dad => sokcs\nERR disagrees"
    expect send("founder", "FORGET to=dad => sokcs") == "OK 1"
    expect send("founder", "RULES") == "RULE 1 suspended to=dad => socks\nOK 1"
    expect send("founder", "APPROVE 1") == "OK\nRULE 1 approved to=dad => socks"
  })
}

test "a rule that a recorded answer contradicts can't be written until she forgets that answer" {
  with_founder(["--check-every=3", "--min-examples=3"], () => {
    expect teach("age=50 to=dad", "tea") == ""
    expect send("founder", "WRITE {each("to=dad", "age:40..50")} => socks")
      == "PAST age=50 to=dad => tea\nERR disagrees"
    expect send("founder", "RULES") == "OK 0"
    expect send("founder", "FORGET to=dad => tea") == "OK 1"
    expect_written(1, "to=dad => socks")
  })
}

test "nor does writing a suspended rule bring it back while her contradiction stands" {
  with_founder(["--check-every=3", "--min-examples=3"], () => {
    expect_written(1, "to=dad => socks")
    expect_rule_answers(2)
    expect teach("to=dad", "tea") == "RULE 1 suspended to=dad => socks"
    expect send("founder", "WRITE to=dad => socks") == "PAST to=dad => tea\nERR disagrees"
    expect send("founder", "RULES") == "RULE 1 suspended to=dad => socks\nOK 1"
    expect send("founder", "FORGET to=dad => tea") == "OK 1"
    expect_written(1, "to=dad => socks")
  })
}

test "a WRITE shows her the slip that blocks it, however many good answers came after" {
  with_founder([], () => {
    _ = teach("to=dad", "wool sokcs")
    for _ in 0..20 { _ = teach("to=dad", "wool socks") }

    expect send("founder", "WRITE to=dad => wool socks")
      == "PAST to=dad => wool sokcs\nERR disagrees"
    expect send("founder", "WRITE to=dad => a tie")
      == "{"PAST to=dad => wool socks\n".repeat(20)}ERR disagrees"
    expect send("founder", "FORGET to=dad => wool sokcs").starts_with("OK 1")
    expect send("founder", "WRITE to=dad => wool socks").starts_with("OK 1\n")
  })
}

test "an APPROVE shows her just the answers that contradict its rule, the latest first" {
  with_founder(["--check-every=1"], () => {
    expect send("founder", "WRITE age:0..12 to=kid => lego").starts_with("OK 1\n")
    _ = teach("age=4 to=kid", "lgeo")
    _ = teach("age=15 to=kid", "a book")
    _ = teach("age=5 to=kid", "lego")
    _ = teach("age=9 to=kid", "a kite")
    expect send("founder", "APPROVE 1")
      == "PAST age=9 to=kid => a kite\nPAST age=4 to=kid => lgeo\nERR disagrees"
    expect send("founder", "FORGET age=4 => lgeo") == "OK 1"
    expect send("founder", "APPROVE 1") == "PAST age=9 to=kid => a kite\nERR disagrees"
    expect send("founder", "FORGET age=9 => a kite") == "OK 1"
    expect send("founder", "APPROVE 1") == "OK\nRULE 1 approved age:0..12 to=kid => lego"
  })
}

test "a refusal's answers are sent only to the connection that was refused" {
  with_founder([], () => {
    expect teach("to=dad", "tea") == ""
    expect sign_in("phone") == ""
    expect send("founder", "WRITE to=dad => socks") == "PAST to=dad => tea\nERR disagrees"
    for other in ["phone", "teacher"] { expect receive(other) == "" }
  })
}

// Leaves out the news.
fn reply_in(text: Str) -> Text {
  text.lines().filter(line => line.cut(' ').0 is "PAST" | "OK" | "ERR").join("\n")
}

test "a refusal shows its cause, even if she strikes that out at the same time" {
  with_founder([], () => {
    _ = teach("to=dad", "tea")
    _ = sign_in("phone")
    (writing, _) = simulate(only: [], () => {
      tasks.all(
        () => send("phone", "WRITE to=dad => socks"),
        () => send("founder", "FORGET to=dad => tea"),
      )
    })

    expect reply_in(writing) is "OK 1" | "PAST to=dad => tea\nERR disagrees"
  })
}

test "a refusal shows an answer that was on its way to the disk only if it got there" {
  with_founder([], () => {
    _ = sign_in("phone")
    code = ask_founder("ann", "to=dad")
    set_disk_fault(:slow(5s))
    _ = write_bytes("founder", "ANSWER {code} tea\n", 100ms)
    early = send("phone", "WRITE to=dad => socks")
    if each(true, false) { set_disk_fault(:error, optional: true) }
    wait(20s)

    reply = reply_in("{early}\n{receive("phone")}")
    if reply_in(receive("founder")) == "OK" {
      expect reply == "PAST to=dad => tea\nERR disagrees"
    } else {
      expect reply == "ERR down"
    }
  })
}

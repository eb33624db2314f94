// Questions that several approved rules cover.
import server/scenarios { write_bytes }
import ./scene {
  approve_socks_for_dad, approve_tea_rule, ask_founder, expect_question, expect_written, quick,
  receive, receive_question, send, with_founder,
}

with scenarios

test "rules that overlap and agree answer without her" {
  with_founder(quick, () => {
    approve_socks_for_dad()
    approve_tea_rule("socks")
    expect send("ann", "ASK to=dad likes=tea") == "ADVICE socks"
  })
}

test "a conflict goes to her, and the rule that loses is suspended" {
  with_founder(quick, () => {
    approve_socks_for_dad()
    approve_tea_rule("tea")
    expect send("ann", "ASK to=dad likes=tea") == ""
    code = receive_question("conflict", "likes=tea to=dad")
    expect send("founder", "ANSWER {code} tea")
      == "OK\nRULE 1 suspended to=dad => socks\nCLOSED {code}"
    expect receive("ann") == "ADVICE tea"
    expect send("ann", "ASK to=dad likes=tea") == "ADVICE tea"
    _ = ask_founder("ann", "to=dad")
    expect send("founder", "APPROVE 1") == "PAST likes=tea to=dad => tea\nERR disagrees"
  })
}

test "a conflict goes to her though other questions have filled the desk" {
  with_founder(quick, () => {
    approve_socks_for_dad()
    approve_tea_rule("tea")
    for i in 0..100 { _ = write_bytes("crowd-{i}", "ASK seat={i}\n", 0s) }

    expect receive("founder").lines().size == 100
    expect send("bo", "ASK seat=100") == "ERR busy"
    expect send("ann", "ASK to=dad likes=tea") == ""
    expect receive("founder").ends_with(" conflict likes=tea to=dad")
  })
}

test "a conflict between written rules goes to her" {
  with_founder(["--check-every=3", "--min-examples=3"], () => {
    expect_written(1, "to=dad => socks")
    expect send("founder", "WRITE budget:0..19 age:20..120 => chocolate").starts_with("OK 2\n")
    code = expect_question("ann", "conflict", "age=50 budget=10 to=dad")
    expect send("founder", "ANSWER {code} chocolate").starts_with("OK\n")
    expect send("founder", "RULES") == """
      RULE 1 suspended to=dad => socks
      RULE 2 approved age:20..120 budget:0..19 => chocolate
      OK 2
      """
  })
}

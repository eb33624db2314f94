// The sample of an approved rule's cases that goes to her. restarts.tests follows it across starts.
import tasks
import server/scenarios { checkpoint, close, power_loss, send_sigterm, start, wait, write_bytes }
import ./scene {
  approve_socks_for_dad, approve_tea_rule, ask_founder, code_in, expect_rule_answers,
  expect_written, quick, reach_check, receive, receive_question, send, sign_in, teach, with_founder,
}

with scenarios

test "every third case goes to her, and the rule stays while she agrees" {
  with_founder(quick, () => {
    approve_socks_for_dad()
    for _ in 0..2 {
      code = reach_check()
      expect send("founder", "ANSWER {code} socks") == "OK\nCLOSED {code}"
      expect receive("ann") == "ADVICE socks"
    }
  })
}

test "a change of mind suspends the rule, and it stays suspended after a power failure" {
  with_founder(quick, () => {
    approve_socks_for_dad()
    code = reach_check()
    expect send("founder", "ANSWER {code} a book")
      == "OK\nRULE 1 suspended to=dad => socks\nCLOSED {code}"
    expect receive("ann") == "ADVICE a book"
    _ = ask_founder("bo", "to=dad")

    power_loss()
    start([])
    expect send("cy", "ASK to=dad") == ""
  })
}

test "a rule goes on answering while its check waits, and answers that too if she doesn't" {
  with_founder(quick, () => {
    approve_socks_for_dad()
    _ = reach_check()
    for _ in 0..5 { expect send("bo", "ASK to=dad") == "ADVICE socks" }

    expect teach("to=mum", "tea") == ""
    expect receive("ann") == ""
    wait(30s)
    expect receive("ann") == "ADVICE socks"
  })
}

test "nobody waits for a check while she's away, and it's made when she's back" {
  with_founder(quick, () => {
    approve_socks_for_dad()
    _ = reach_check()
    close("founder")
    expect receive("ann") == "ADVICE socks"
    expect_rule_answers(5)
    _ = sign_in()
    _ = ask_founder("ann", "to=dad")
  })
}

test "a sampled customer isn't answered by a rule that was suspended during the wait" {
  with_founder(quick, () => {
    approve_socks_for_dad()
    approve_tea_rule("tea")
    _ = reach_check()
    expect teach("to=dad likes=tea", "tea") == "RULE 1 suspended to=dad => socks"
    close("founder")
    wait(30s)
    expect receive("ann") == "ERR timeout"
  })
}

test "a sampled customer isn't answered by a rule that came into conflict during the wait" {
  with_founder(quick, () => {
    approve_socks_for_dad()
    expect_rule_answers(2)
    code = ask_founder("ann", "to=dad likes=tea")
    approve_tea_rule("tea")
    close("founder")
    expect receive("ann") == ""
    expect code_in(sign_in()) == code
  })
}

// Asks three times and hangs up with the advice unread, which resets the connection. Returns the
// code of the check that came of it.
fn reach_check_and_reset() -> Text {
  _ = write_bytes("ann", "ASK to=dad\n".repeat(3), 0s)
  close("ann")
  receive_question("check", "to=dad")
}

test "a check stays with her though its customer's connection is reset" {
  with_founder(quick, () => {
    approve_socks_for_dad()
    code = reach_check_and_reset()
    wait(20s)
    expect send("founder", "ANSWER {code} a book")
      == "OK\nRULE 1 suspended to=dad => socks\nCLOSED {code}"
  })
}

test "a check whose customer is gone ends when she leaves, at the deadline or at a shutdown" {
  with_founder(quick, () => {
    approve_socks_for_dad()
    _ = reach_check_and_reset()
    close("founder")
    wait(1s)
    expect sign_in() == "RULE 1 approved to=dad => socks"

    code = reach_check_and_reset()
    wait(30s)
    expect receive("founder") == "CLOSED {code}"

    _ = reach_check_and_reset()
    since = checkpoint()
    send_sigterm()
    expect since.exit_codes() == [0]
  })
}

test "of three customers who ask at once, just one is sampled" {
  with_founder(quick, () => {
    approve_socks_for_dad()
    replies = simulate(only: [], () => tasks.map_index(3, i => send("customer-{i}", "ASK to=dad")))
    expect replies.sorted() == ["", "ADVICE socks", "ADVICE socks"]
  })
}

test "a new rule answers a customer who is waiting on a check only once the wait is over" {
  with_founder(["--wait=3s", "--check-every=1"], () => {
    expect_written(1, "to=dad => socks")
    _ = write_bytes("ann", "ASK to=dad\n", 0s)
    code = receive_question("check", "to=dad")
    expect send("founder", "REJECT 1") == "OK\nRULE 1 rejected to=dad => socks"
    expect_written(2, "to=dad => tea")
    expect write_bytes("ann", "", 2500ms).bytes() == ""
    expect receive("ann") == "ADVICE tea"
    expect send("founder", "HISTORY") == "CLOSED {code}\nOK 0"
  })
}

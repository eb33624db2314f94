// APPROVE and REJECT.
import tasks
import server/scenarios { power_loss, start }
import ./scene {
  approve_socks_for_dad, ask_founder, get_proposal, quick, reach_check, receive, send, sign_in,
  teach, with_founder,
}

with scenarios

// ## Approving

test "an approved rule answers what it covers, without her and after a power failure" {
  with_founder(quick, () => {
    approve_socks_for_dad()
    expect send("ann", "ASK to=dad age=80 likes=golf") == "ADVICE socks"
    expect receive("founder") == ""
    _ = ask_founder("ann", "to=dads")

    power_loss()
    start([])
    expect send("bo", "ASK to=dad") == "ADVICE socks"
  })
}

test "approving a rule answers the customers who were waiting for it" {
  with_founder(quick, () => {
    get_proposal()
    code = ask_founder("ann", "to=dad")
    _ = ask_founder("bo", "to=mum")
    expect send("founder", "APPROVE 1").ends_with("CLOSED {code}")
    expect receive("ann") == "ADVICE socks"
    expect receive("bo") == ""
  })
}

test "only a rule that exists can be approved, and only by her" {
  with_founder(quick, () => {
    get_proposal()
    expect send("ann", "APPROVE 1") == "ERR unknown"
    expect send("founder", "APPROVE 2") == "ERR missing"
    for line in ["APPROVE", "APPROVE one", "APPROVE 1 2", "APPROVE 99999999999999999999"] {
      expect send("founder", line) == "ERR bad"
    }

    expect teach("to=dad", "a tie").starts_with("RULE 1 withdrawn")
    expect send("founder", "APPROVE 1") == "ERR missing"
  })
}

test "a rule that she approves and contradicts at the same time ends up out of use" {
  with_founder(quick, () => {
    get_proposal()
    _ = sign_in("phone")
    code = ask_founder("ann", "to=dad")
    simulate(only: [], () => {
      _ = tasks.all(() => send("phone", "APPROVE 1"), () => send("founder", "ANSWER {code} a tie"))
    })

    // It was withdrawn if the answer came first, and suspended if the approval did.
    expect sign_in("laptop") is "" | "RULE 1 suspended to=dad => socks"
    expect send("bo", "ASK to=dad") == ""
  })
}

// ## Rejecting

test "she can take an approval back, and give it again" {
  with_founder(quick, () => {
    approve_socks_for_dad()
    expect send("founder", "REJECT 1") == "OK\nRULE 1 rejected to=dad => socks"
    _ = ask_founder("ann", "to=dad")
    expect send("founder", "APPROVE 1").starts_with("OK\nRULE 1 approved")
    expect receive("ann") == "ADVICE socks"
  })
}

test "rejecting a suspended rule keeps all of her answers" {
  with_founder(quick, () => {
    approve_socks_for_dad()
    _ = send("founder", "ANSWER {reach_check()} a book")
    history = send("founder", "HISTORY")
    expect history.starts_with("PAST to=dad => a book") and history.ends_with("OK 3")

    expect send("founder", "REJECT 1") == "OK\nRULE 1 rejected to=dad => socks"
    expect send("founder", "HISTORY") == history
    expect send("founder", "APPROVE 1") == "PAST to=dad => a book\nERR disagrees"
  })
}

test "whatever fails, a confirmed approval or rejection is kept" {
  with_founder(quick, () => {
    get_proposal()
    (approval, rejection) =
      simulate(() => { (send("founder", "APPROVE 1"), send("founder", "REJECT 1")) })

    rules = sign_in("again")
    if approval.starts_with("OK") { expect not rules.starts_with("RULE 1 proposed") }
    if rejection.contains("RULE 1 rejected")
        or (approval.starts_with("OK") and rejection.starts_with("OK")) {
      expect rules == "RULE 1 rejected to=dad => socks"
    }
  })
}

// FORGET, and what it does to the rules.
import tasks
import server/scenarios
import ./scene {
  approve_socks_for_dad, approve_tea_rule, ask_founder, expect_written, get_proposal, quick,
  reach_check, send, sign_in, teach, with_founder,
}

with scenarios

test "after a change of mind, forgetting the old answers makes way for the new rule" {
  with_founder(quick, () => {
    approve_socks_for_dad()
    _ = send("founder", "ANSWER {reach_check()} a book")
    expect teach("to=dad", "a book") == ""
    expect send("founder", "FORGET to=dad => socks")
      .starts_with("OK 2\nRULE 2 proposed to=dad => a book")
  })
}

test "forgetting an answer stops just the rules that would give it again" {
  with_founder(quick, () => {
    approve_socks_for_dad()
    approve_tea_rule("socks")
    expect send("founder", "FORGET age=50 => socks") == "OK 1\nRULE 1 suspended to=dad => socks"
    expect send("founder", "FORGET age=50 => socks") == "OK 0"
    for line in ["FORGET", "FORGET to=dad", "FORGET to=dad =>", "FORGET => socks"] {
      expect send("founder", line) == "ERR bad"
    }

    expect send("founder", "HISTORY").ends_with("OK 3")
  })
}

test "whatever fails, a confirmed FORGET is kept, and its answers never go without their rule" {
  with_founder(quick, () => {
    approve_socks_for_dad()
    confirmation = simulate(() => send("founder", "FORGET to=dad => socks"))

    rules = sign_in("again")
    was_saved = send("again", "HISTORY") == "OK 0"
    expect rules == "RULE 1 {if was_saved { "suspended" } else { "approved" }} to=dad => socks"
    expect was_saved or send("again", "HISTORY").ends_with("OK 2")
    expect was_saved or not confirmation.starts_with("OK")
  })
}

test "a rule whose answers she forgets as she approves it ends up out of use" {
  with_founder(quick, () => {
    get_proposal()
    _ = sign_in("phone")
    (approval, forgetting) = simulate(only: [], () => {
      tasks.all(() => send("phone", "APPROVE 1"), () => send("founder", "FORGET to=dad => socks"))
    })

    expect forgetting.lines().has("OK 2")
    if approval.lines().has("OK") {
      expect sign_in("laptop") == "RULE 1 suspended to=dad => socks"
    } else {
      expect approval.lines().has("ERR missing")
      expect sign_in("laptop") == ""
    }
  })
}

test "forgetting many answers withdraws their proposal, and approves no other" {
  with_founder(quick, () => {
    get_proposal()
    for _ in 0..25 { _ = teach("to=mum", "tea") }

    expect send("founder", "FORGET to=mum => tea") == "OK 25\nRULE 2 withdrawn to=mum => tea"
    _ = ask_founder("ann", "to=dad")
  })
}

test "forgetting a range of answers suspends just their rules, however many there are" {
  with_founder(["--min-examples=100"], () => {
    for n in 1..=40 { expect teach("n={n}", "socks") == "" }

    for n in 1..=40 { expect_written(n, "n={n} => socks") }

    suspended = List.filled_by(26, i => "RULE {10 + i} suspended n={10 + i} => socks")
    expect send("founder", "FORGET n:10..35 => socks") == "OK 26\n{suspended.join("\n")}"
    expect send("founder", "HISTORY").ends_with("\nOK 14")
  })
}

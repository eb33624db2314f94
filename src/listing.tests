// HISTORY and RULES.
import server/scenarios { power_loss, start }
import ./scene { expect_written, quick, send, sign_in, teach, with_founder }

with scenarios

test "her answers survive a power failure, and can be looked up by their facts" {
  with_founder(quick, () => {
    expect teach("to=dad budget=low", "socks") == ""
    expect teach("to=mum budget=low", "tea") == ""

    power_loss()
    start([])
    expect sign_in("again") == ""
    expect send("again", "HISTORY")
      == "PAST budget=low to=mum => tea\nPAST budget=low to=dad => socks\nOK 2"
    expect send("again", "HISTORY to=dad") == "PAST budget=low to=dad => socks\nOK 1"
    expect send("again", "HISTORY to=dad to=mum") == "OK 0"
    expect send("again", "HISTORY dad") == "ERR bad"
  })
}

test "HISTORY lists the latest twenty answers, and counts them all" {
  with_founder(["--min-examples=100"], () => {
    for n in 1..=25 { expect teach("n={n} to=dad", "socks") == "" }

    latest_first = List.filled_by(25, i => "PAST n={25 - i} to=dad => socks\n")
    expect send("founder", "HISTORY") == "{latest_first[..20].join("")}OK 25"
    expect send("founder", "HISTORY n:1..5") == "{latest_first[20..].join("")}OK 5"
  })
}

test "a long list arrives whole and in order, before the reply to her next command" {
  with_founder([], () => {
    rules = List.filled_by(30, i => "to=p{i + 1} => {"w".repeat(500)}")
    for i, rule in rules { expect_written(i + 1, rule) }

    listed = List.filled_by(30, i => "RULE {i + 1} approved {rules[i]}\n").join("")
    expect send("founder", "RULES\nREJECT 30") == "{listed}OK 30\nOK\nRULE 30 rejected {rules[29]}"
  })
}

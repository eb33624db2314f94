// What she's offered, and when. ranges.tests has the proposals with ranges.
import server/scenarios { set_disk_fault, wait, write_bytes }
import ./scene { ask_founder, get_proposal, quick, receive, send, sign_in, teach, with_founder }

with scenarios

test "answers that are alike lead to a proposal, with examples" {
  with_founder(quick, () => {
    expect teach("age=50 to=dad", "socks") == ""
    expect teach("age=60 to=mum", "tea") == ""
    proposal = """
      RULE 1 proposed to=dad => socks
      SUPPORT 1 2
      EXAMPLE 1 age=60 to=dad
      EXAMPLE 1 age=50 to=dad
      """
    expect teach("age=60 to=dad", "socks") == proposal
    expect sign_in("phone") == proposal
    expect send("founder", "RULES") == "RULE 1 proposed to=dad => socks\nOK 1"
  })
}

test "a proposal answers nobody, and isn't made twice" {
  with_founder(quick, () => {
    get_proposal()
    for _ in 0..3 { expect teach("age=70 to=dad", "socks") == "" }
  })
}

test "a proposal that she contradicts is withdrawn, and a narrower one can take its place" {
  with_founder(quick, () => {
    get_proposal()
    expect teach("age=60 to=dad", "socks") == ""
    expect teach("age=60 to=mum", "tea") == ""
    expect teach("age=30 to=dad", "a bike") == """
      RULE 1 withdrawn to=dad => socks
      RULE 2 proposed age=60 to=dad => socks
      SUPPORT 2 2
      EXAMPLE 2 age=60 to=dad
      """
  })
}

test "the search goes on by itself after a proposal couldn't be saved, however often" {
  with_founder(quick, () => {
    expect teach("age=50 to=dad", "socks") == ""
    set_disk_fault(:error_after(1))
    expect teach("age=60 to=dad", "socks") == ""
    wait(each(0s, 30s))
    expect send("founder", "RULES") == "OK 0"

    set_disk_fault(:ok)
    wait(9s)
    expect receive("founder").starts_with("RULE 1 proposed to=dad => socks")
  })
}

test "ten proposals are open at most, and the next comes when she decides on one" {
  with_founder(quick, () => {
    for i in 1..=11 {
      expect teach("age={i}", "socks") == ""
      expect teach("age={i}", "socks").starts_with("RULE {i} proposed") == (i <= 10)
    }

    expect send("founder", "REJECT 4").contains("RULE 11 proposed age=11 => socks")
  })
}

// ## After a rejection

test "a rejected rule isn't proposed again, and a variation of it needs new answers" {
  with_founder(quick, () => {
    expect teach("age=50 to=dad", "socks") == ""
    expect teach("age=50 to=dad", "socks").starts_with("RULE 1 proposed age=50 => socks")
    expect send("founder", "REJECT 1") == "OK\nRULE 1 rejected age=50 => socks"
    expect teach("age=50 to=dad", "socks") == ""
    expect teach("age=50 to=dad", "socks").starts_with("RULE 2 proposed to=dad => socks")
    expect send("founder", "REJECT 3") == "ERR missing"
  })
}

test "the answers of a rule that she rejects during a search lead to no proposal" {
  with_founder(["--numbers=age,budget", "--check-every=1"], () => {
    expect send("founder", "WRITE to=dad => socks").starts_with("OK 1\n")
    for age in 50..=59 { expect teach("age={age} to=dad", "socks") == "" }

    // A search takes no time here. It begins once the answer is saved, with the REJECT on its way.
    _ = sign_in("phone")
    code = ask_founder("ann", "age=70 to=dad")
    set_disk_fault(:slow(1s))
    _ = write_bytes("founder", "ANSWER {code} tea\n", 100ms)
    _ = write_bytes("phone", "REJECT 1\n", 0s)
    wait(20s)
    expect receive("phone").lines().has("OK")
    expect sign_in("laptop") == "RULE 1 rejected to=dad => socks"
  })
}

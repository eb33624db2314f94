// Has her change things while a search is running, so that what it finds is out of date.
import server/scenarios { set_disk_fault, wait, write_bytes }
import ./scene { ask_founder, receive, send, sign_in, teach, with_founder }

with scenarios

test "the answers of a rule that she rejects during a search lead to no proposal" {
  with_founder(["--numbers=age,budget", "--check-every=1"], () => {
    expect send("founder", "WRITE to=dad => socks").starts_with("OK 1\n")
    for age in 50..=59 { expect teach("age={age} to=dad", "socks") == "" }

    // A search takes no time here. It begins once the answer is saved, with the REJECT on its way.
    _ = sign_in("phone")
    code = ask_founder("ann", "age=70 to=dad")
    set_disk_fault(:slow(1s))
    _ = write_bytes("founder", "ANSWER {code} tea\n", 100ms)
    _ = write_bytes("phone", "REJECT 1\n", 0s)
    wait(20s)
    expect receive("phone").lines().has("OK")
    expect sign_in("laptop") == "RULE 1 rejected to=dad => socks"
  })
}

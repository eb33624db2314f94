// HISTORY.
import server/scenarios { power_loss, start }
import ./scene { quick, send, sign_in, teach, with_founder }

with scenarios

test "her answers survive a power failure, and can be looked up by their facts" {
  with_founder(quick, () => {
    expect teach("to=dad budget=low", "socks") == ""
    expect teach("to=mum budget=low", "tea") == ""

    power_loss()
    start([])
    expect sign_in("again") == ""
    expect send("again", "HISTORY")
      == "PAST budget=low to=mum => tea\nPAST budget=low to=dad => socks\nOK 2"
    expect send("again", "HISTORY to=dad") == "PAST budget=low to=dad => socks\nOK 1"
    expect send("again", "HISTORY to=dad to=mum") == "OK 0"
    expect send("again", "HISTORY dad") == "ERR bad"
  })
}

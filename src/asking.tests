// A customer's connection, while nobody answers it or it misbehaves.
import server/scenarios { checkpoint, close, send_sigterm, wait, write_bytes }
import ./scene { ask_founder, code_in, quick, receive, send, with_founder, with_relay }

with scenarios

test "a question that nobody answers times out" {
  with_relay(quick, () => {
    expect send("ann", "ASK to=dad") == ""
    wait(27s)
    expect receive("ann") == ""
    wait(1s)
    expect receive("ann") == "ERR timeout"
  })
}

test "a malformed question is refused, and anything else closes the connection" {
  with_relay(quick, () => {
    expect send("ann", "ASK") == "ERR bad"
    expect send("ann", "ASK dad") == "ERR bad"
    expect send("ann", "ASK {List.filled_by(13, i => "a={i}").join(" ")}") == "ERR bad"
    expect send("bo", "ASK {"a".repeat(3_000)}") == "ERR bad"

    reply = write_bytes("ann", "HELLO\nASK dad\n", 1s)
    expect reply.bytes() == "ERR unknown\n"
    expect reply.is_closed()
  })
}

test "a reset closes a question at once, even with more questions behind it" {
  with_founder(quick, () => {
    // The first reply is left unread, so hanging up resets the connection.
    _ = write_bytes("ann", "ASK\nASK to=dad\n{"ASK to=mum\n".repeat(each(0, 1, 5_000))}", 0s)
    code = code_in(receive("founder"))
    close("ann")
    expect write_bytes("founder", "", 200ms).bytes() == "CLOSED {code}\n".bytes
  })
}

test "a question that's sent during a wait is taken up after it" {
  with_founder(quick, () => {
    first = ask_founder("ann", "to=dad")
    expect send("ann", "ASK to=mum") == ""
    second = code_in(send("founder", "ANSWER {first} socks"))
    expect send("founder", "ANSWER {second} tea").starts_with("OK\n")
    expect receive("ann") == "ADVICE socks\nADVICE tea"
  })
}

test "a shutdown tells the customers who are waiting" {
  with_relay(quick, () => {
    expect send("ann", "ASK to=dad") == ""
    since = checkpoint()
    send_sigterm()
    expect receive("ann") == "ERR closing"
    expect since.exit_codes() == [0]
  })
}

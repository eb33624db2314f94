// These tests run the real main on a simulated network, disk and clock.
import server/scenarios { checkpoint, send_sigterm, wait, write_bytes }
import ./scene { receive, send }

with scenarios

fn with_relay(scenario: fn()) {
  scenarios.run(main, settings: ["--listen", "127.0.0.1:8090", "--wait", "30s"], scenario)
}

// ## Asking

test "a question that nobody answers times out" {
  with_relay(() => {
    expect send("ann", "ASK to=dad") == ""
    wait(27s)
    expect receive("ann") == ""
    wait(1s)
    expect receive("ann") == "ERR timeout"
  })
}

test "a malformed question is refused, and anything else closes the connection" {
  with_relay(() => {
    expect send("ann", "ASK") == "ERR bad"
    expect send("ann", "ASK dad") == "ERR bad"
    expect send("ann", "ASK {List.filled_by(13, i => "a={i}").join(" ")}") == "ERR bad"
    expect send("bo", "ASK {"a".repeat(3_000)}") == "ERR bad"

    reply = write_bytes("ann", "HELLO\nASK dad\n", 1s)
    expect reply.bytes() == "ERR unknown\n"
    expect reply.is_closed()
  })
}

test "a shutdown tells the customers who are waiting" {
  with_relay(() => {
    expect send("ann", "ASK to=dad") == ""
    since = checkpoint()
    send_sigterm()
    expect receive("ann") == "ERR closing"
    expect since.exit_codes() == [0]
  })
}

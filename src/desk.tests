fn Tickets.ask(edit self, address: u64) -> Code? {
  @submit(words.parse_facts(["to=dad"]) else panic("it's a fact"), address)
}

test "one address can't fill the desk" {
  var tickets = new()
  for _ in 0..100 { expect tickets.ask(1) is not none }

  expect tickets.ask(1) is none
  expect tickets.ask(2) is not none
}

test "a full desk has room again once a customer leaves" {
  var tickets = new()
  first = tickets.ask(0) else panic("the desk is empty")
  for address in 1..1_000 { expect tickets.ask(u64(address)) is not none }

  expect tickets.ask(0) is none
  tickets.leave(first)
  expect tickets.ask(0) is not none
}

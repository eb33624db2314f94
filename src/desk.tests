import ./samples

fn Tickets.ask(edit self, address: u64) -> Code? { @submit(samples.facts("to=dad"), :new, address) }

test "one address can't fill the desk" {
  var tickets = new()
  for _ in 0..100 { expect tickets.ask(1) is not none }

  expect tickets.ask(1) is none
  expect tickets.ask(2) is not none
}

test "a full desk has room again once a customer leaves" {
  var tickets = new()
  first = tickets.ask(0) else panic("the desk is empty")
  for address in 1..1_000 { expect tickets.ask(u64(address)) is not none }

  expect tickets.ask(0) is none
  tickets.leave(first)
  expect tickets.ask(0) is not none
}

test "the oldest abandoned question is dropped, unless its answer is being saved" {
  var tickets = new(), codes = List<Code>()
  for i in 0..1_002 {
    codes.push(tickets.ask(0) else panic("nobody is waiting"))
    if i == 0 { expect tickets.begin_save(codes[0]) is not none }
    tickets.leave(codes[i])
  }

  expect not tickets.deliver(codes[0], "socks")
  expect tickets.begin_save(codes[1]) is none
  expect tickets.begin_save(codes[2]) is not none
}

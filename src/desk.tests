import ./samples

fn Tickets.ask(edit self, address: u64) -> Code? { @submit(samples.facts("to=dad"), :new, address) }

test "one address can't fill the desk" {
  var tickets = new(3, Map())
  for _ in 0..100 { expect tickets.ask(1) is not none }

  expect tickets.ask(1) is none
  expect tickets.ask(2) is not none
}

test "a full desk has room again once a customer leaves" {
  var tickets = new(3, Map())
  first = tickets.ask(0) else panic("the desk is empty")
  for address in 1..1_000 { expect tickets.ask(u64(address)) is not none }

  expect tickets.ask(0) is none
  tickets.leave(first)
  expect tickets.ask(0) is not none
}

test "conflicts have as much room again, however full the rest of the desk is" {
  var tickets = new(3, Map())
  for address in 0..1_000 { expect tickets.ask(u64(address % 10)) is not none }

  question = samples.facts("likes=tea to=dad")
  for address in 0..10 {
    for _ in 0..100 {
      expect tickets.submit(question, :conflict, u64(address)) is not none
    }

    expect tickets.submit(question, :conflict, u64(address)) is none
  }

  expect tickets.submit(question, :conflict, 10) is none
}

test "the oldest abandoned question is dropped, unless its answer is being saved" {
  var tickets = new(3, Map()), codes = List<Code>()
  for i in 0..1_002 {
    codes.push(tickets.ask(0) else panic("nobody is waiting"))
    if i == 0 { expect tickets.begin_save(codes[0], "socks") is not none }
    tickets.leave(codes[i])
  }

  expect not tickets.deliver(codes[0], "socks")
  expect tickets.begin_save(codes[1], "socks") is none
  expect tickets.begin_save(codes[2], "socks") is not none
}

test "when memory is full, an abandoned question takes the place of the oldest" {
  var tickets = new(3, Map()), codes = List<Code>()
  kept = each(64, 200)
  for i in 0..kept + 10 {
    codes.push(tickets.ask(0) else panic("nobody is waiting"))
    tickets.leave(codes[i], is_full: i >= kept or kept == 64)
  }

  expect codes.filter(code => tickets.ticket(code) is not none) == codes[10..]
}

// Returns whether a case of these rules goes to her. If it does, it's over at once.
fn Tickets.is_sampled(edit self, rules: [Int]) -> Bool {
  code = @sample(samples.facts("to=dad"), rules.map(id => RuleId(id)), 0, false) else return false
  @leave(code)
  true
}

test "however rules overlap, none answers three cases in a row" (cases: List<samples.FactSet>) {
  var tickets = new(3, Map()), streaks = [0; 4]
  tickets.sign_in()
  for set in cases {
    rules = [0, 1, 2, 3].filter(bit => ((set >> bit) & 1) == 1)
    is_sampled = tickets.is_sampled(rules)
    expect is_sampled == rules.any(rule => streaks[rule] == 2)
    for rule in rules {
      streaks[rule] = if is_sampled { 0 } else { streaks[rule] + 1 }
    }
  }
}

test "a full desk still takes a check" {
  var tickets = new(1, Map())
  tickets.sign_in()
  for address in 0..1_000 { expect tickets.ask(u64(address)) is not none }

  expect tickets.is_sampled([1])
}

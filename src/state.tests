import ./samples { answer }

fn state_with(answers: [Text]) -> State {
  var state = State.new()
  for text in answers { state.record(answer(text)) }

  state
}

test "a rule is proposed only if it's new, has enough examples and agrees with every answer" {
  var state = state_with(["to=dad => socks", "age=60 to=dad => socks", "age=60 to=mum => tea"])
  expect state.propose(samples.rule("age=60 => socks"), 1) is none
  expect state.propose(samples.rule("to=dad => socks"), 3) is none
  expect state.propose(samples.rule("to=dad => socks"), 2) == RuleId(1)
  expect state.propose(samples.rule("to=dad => socks"), 2) is none
}

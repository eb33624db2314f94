import ./samples { answer }

fn state_with(answers: [Text]) -> State {
  var state = State.new()
  for text in answers { state.record(answer(text)) }

  state
}

test "a rule is proposed only if it's new, has enough examples and agrees with every answer" {
  var state = state_with(["to=dad => socks", "age=60 to=dad => socks", "age=60 to=mum => tea"])
  expect state.propose(samples.rule("age=60 => socks"), 1) is none
  expect state.propose(samples.rule("to=dad => socks"), 3) is none
  expect state.propose(samples.rule("to=dad => socks"), 2) == RuleId(1)
  expect state.propose(samples.rule("to=dad => socks"), 2) is none
}

test "a range isn't proposed if she has struck out an end since the search began" {
  var state =
    state_with(["age=5 to=dad => socks", "age=9 to=dad => socks", "age=18 to=dad => socks"])
  for age in [5, 18] { state.record(answer("age={age} to=mum => socks")) }

  rule = samples.rule("age:5..18 to=dad => socks")
  age = each(5, 18)
  expect state.forget(samples.rule("age={age} to=dad => socks")) == 1
  expect state.propose(rule, 2) is none

  state.record(answer("age=7 age={age} to=dad => socks"))
  expect state.propose(rule, 2) == RuleId(1)
}

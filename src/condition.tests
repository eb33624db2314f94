import ./samples { facts }

fn covers(condition: Condition, question: Str) -> Bool { meets_all(facts(question), [condition]) }

test "a range is met by a number of its name, ends included" {
  expect covers(
    "age:5..18",
    each("age=5", "age=10", "age=18 to=dad", "age=2 age=7", "age=7 age=90"),
  )
  expect not covers("age:5..18", each("age=4", "age=19", "age=100", "age=4 age=19", "to=dad"))
  expect not covers("age:5..18", each("ages=7", "ag=7", "age1=0", "wage=7"))
  expect covers("a.b:0..999999999", each("a.b=0", "a.b=999999999"))
}

test "other values aren't numbers" {
  value = each("07", "00", "-3", "-0", "9.99", "3..12", "1_0", "1e3", "7a", "1000000000")
  expect not covers("age:0..999999999", "age={value}")
  expect covers("age={value}", "age={value}")
}

test "a range has a fact's name and two numbers, the first lower" {
  expect parse_range("age:0..1") == Range { name: "age", low: 0, high: 1 }
  ends = each("9..9", "9..5", "05..9", "5..09", "5..", "..9", "5", "5.9", "5...9", "5..9..12")
  expect parse_conditions(["age:{ends}"]) is none
  expect parse_conditions([each("age:+5..9", "age:-5..9", "age:5..1000000000")]) is none
  expect parse_conditions([each(":5..9", "Age:5..9", "a=b:5..9", "a:b:5..9")]) is none
  expect parse_conditions(["{"a".repeat(62)}:100000000..999999999"]) is not none
  expect parse_conditions(["{"a".repeat(63)}:1..2"]) is none
}

test "there are one to twelve conditions, in byte order" {
  expect parse_conditions(["to=dad", "a=1", "a:5..9", "a:10..20", "a2=x", "a:5..9"])?.join(" ")
    == "a2=x a:10..20 a:5..9 a=1 to=dad"
  for count in [0, 1, 12, 13] {
    ranges = List.filled_by(count, i => "a:0..{i + 1}")
    expect (parse_conditions(ranges.map(range => range[..])) is none) == (count is 0 | 13)
  }
}

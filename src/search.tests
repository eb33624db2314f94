import ./samples { FactSet, Gift }

fn unexplained(answers: [Text]) -> List<Evidence> {
  answers.map(text => Evidence { answer: samples.answer(text), is_explained: false })
}

const gifts: List<Text> = [
  "to=dad budget=low => socks",
  "to=dad budget=low day=birthday => socks",
  "to=dad budget=high => a watch",
  "to=mum budget=low => tea",
  "to=mum budget=high => tea",
  "to=mum => tea",
]

test "the broadest rule comes first, and a rule has no more conditions than it needs" {
  expect find_rules(unexplained(gifts), [], 2, 10)
    == [samples.rule("to=mum => tea"), samples.rule("budget=low to=dad => socks")]
  expect find_rules(unexplained(gifts), [], 3, 10) == [samples.rule("to=mum => tea")]
  expect find_rules(unexplained(gifts), [], 2, 1) == [samples.rule("to=mum => tea")]
  expect find_rules([], [], 1, 10) == []
}

test "one different answer rules a rule out, even if it's explained" {
  var evidence = unexplained(List.filled(50, "to=dad => socks"))
  evidence.push(Evidence { answer: samples.answer("to=dad => a tie"), is_explained: true })
  expect find_rules(evidence, [], 2, 10) == []
}

test "a rule may have three conditions, but not four" {
  three: List<Text> = [
    "a=1 b=1 c=1 => x", "a=1 b=1 c=1 => x", "a=1 b=1 => y", "a=1 c=1 => z", "b=1 c=1 => w",
  ]
  expect find_rules(unexplained(three), [], 2, 10) == [samples.rule("a=1 b=1 c=1 => x")]

  four: List<Text> = [
    "a=1 b=1 c=1 d=1 => x",
    "a=1 b=1 c=1 d=1 => x",
    "a=1 b=1 c=1 => y",
    "a=1 b=1 d=1 => z",
    "a=1 c=1 d=1 => w",
    "b=1 c=1 d=1 => v",
  ]
  expect find_rules(unexplained(four), [], 2, 10) == []
}

// ## A plain version, which tries every rule of the small world

data Case { set: FactSet, gift: Gift, is_explained: Bool }
type Threshold = Int where 1 <= it <= 3

fn plain_search(take cases: List<Case>, known: [(FactSet, Gift)], threshold: Int) -> List<Rule> {
  var found = List<Rule>()
  loop {
    var choices = List<(Int, Size, Text, FactSet, Gift)>()
    for set in 1..=14 {  // 15 would be four conditions.
      covered = cases.filter(case => (case.set & set) == set)
      gain = covered.count(case => not case.is_explained)
      for gift in Gift.all {
        if gain >= threshold
            and covered.all(case => case.gift == gift)
            and not known.has((set, gift)) {
          conditions = samples.spell(set)
          choices.push((-gain, conditions.size, conditions, set, gift))
        }
      }
    }

    (_, _, conditions, set, gift) = choices.min_by(c => (c.0, c.1, c.2[..])) else return found
    found.push(samples.rule("{conditions} => {gift.name}"))
    for edit case in cases {
      if (case.set & set) == set { case.is_explained = true }
    }
  }
}

test "the search finds what trying every rule does" (
  cases: List<Case>,
  known: List<(FactSet, Gift)>,
  threshold: Threshold,
) {
  evidence = cases.map(case => Evidence {
    answer: samples.answer("{samples.spell(case.set)} => {case.gift.name}"),
    is_explained: case.is_explained,
  })

  known_rules = known.map(((set, gift)) => samples.rule("{samples.spell(set)} => {gift.name}"))
  expect find_rules(evidence, known_rules, threshold, 100) == plain_search(cases, known, threshold)
}

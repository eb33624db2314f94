import random
import ./samples { FactSet, Gift }

fn unexplained(answers: [Text]) -> List<Evidence> {
  answers.map(text => Evidence { answer: samples.answer(text), is_explained: false })
}

const gifts: List<Text> = [
  "to=dad budget=low => socks",
  "to=dad budget=low day=birthday => socks",
  "to=dad budget=high => a watch",
  "to=mum budget=low => tea",
  "to=mum budget=high => tea",
  "to=mum => tea",
]

test "the broadest rule comes first, and a rule has no more conditions than it needs" {
  expect find_rules(unexplained(gifts), [], 2, 10)
    == [samples.rule("to=mum => tea"), samples.rule("budget=low to=dad => socks")]
  expect find_rules(unexplained(gifts), [], 3, 10) == [samples.rule("to=mum => tea")]
  expect find_rules(unexplained(gifts), [], 2, 1) == [samples.rule("to=mum => tea")]
  expect find_rules([], [], 1, 10) == []
}

test "one different answer rules a rule out, even if it's explained" {
  var evidence = unexplained(List.filled(50, "to=dad => socks"))
  evidence.push(Evidence { answer: samples.answer("to=dad => a tie"), is_explained: true })
  expect find_rules(evidence, [], 2, 10) == []
}

test "a rule may have three conditions, but not four" {
  three: List<Text> = [
    "a=1 b=1 c=1 => x", "a=1 b=1 c=1 => x", "a=1 b=1 => y", "a=1 c=1 => z", "b=1 c=1 => w",
  ]
  expect find_rules(unexplained(three), [], 2, 10) == [samples.rule("a=1 b=1 c=1 => x")]

  four: List<Text> = [
    "a=1 b=1 c=1 d=1 => x",
    "a=1 b=1 c=1 d=1 => x",
    "a=1 b=1 c=1 => y",
    "a=1 b=1 d=1 => z",
    "a=1 c=1 d=1 => w",
    "b=1 c=1 d=1 => v",
  ]
  expect find_rules(unexplained(four), [], 2, 10) == []
}

// ## Ranges

fn with_ranges(answers: [Text], min_examples: Int, known: [Text] = []) -> List<Text> {
  find_rules(unexplained(answers), known.map(text => samples.rule(text)), min_examples, 10, [
    "a", "b",
  ]).map(rule => "{rule.conditions.join(" ")} => {rule.advice}")
}

test "a range is as wide as the answers allow, and stops short of a number with two answers" {
  answers: List<Text> = [
    "a=2 => x", "a=9 => x", "a=10 => x", "a=11 => x", "a=11 => y", "a=12 => x", "a=90 => x",
  ]
  expect with_ranges(answers, 2) == ["a:2..10 => x", "a:12..90 => x"]
  expect with_ranges(answers, 2, ["a:2..10 => x"]) == ["a:12..90 => x"]
}

test "a tie goes to fewer conditions, then to no range, and then to byte order" {
  expect with_ranges(["a=1 c=1 d=1 => x", "a=2 c=1 d=1 => x", "c=1 => y", "d=1 => z"], 2)
    == ["a:1..2 => x"]
  expect with_ranges(["a=1 c=1 => x", "a=2 c=1 => x"], 2) == ["c=1 => x"]
  expect with_ranges(["a=5 => x", "a=9 => x", "a=10 => y", "a=20 => y"], 2)
    == ["a:10..20 => y", "a:5..9 => x"]
}

test "no other condition has the range's name" {
  expect with_ranges(["a=1 a=k => x", "a=2 a=k => x", "a=1 => y", "a=k => z"], 2) == []
  expect with_ranges(["a=1 b=7 => x", "a=2 b=7 => x", "a=1 => y", "b=7 => z"], 2)
    == ["a:1..2 b=7 => x"]
}

test "a range may have two other conditions, but not three" {
  two: List<Text> = [
    "a=1 c=1 d=1 => x", "a=2 c=1 d=1 => x", "a=1 c=1 => y", "a=1 d=1 => z", "c=1 d=1 => w",
  ]
  expect with_ranges(two, 2) == ["a:1..2 c=1 d=1 => x"]

  three: List<Text> = [
    "a=1 c=1 d=1 e=1 => x",
    "a=2 c=1 d=1 e=1 => x",
    "a=1 c=1 d=1 => y",
    "a=1 c=1 e=1 => z",
    "a=1 d=1 e=1 => w",
    "c=1 d=1 e=1 => v",
  ]
  expect with_ranges(three, 2) == []
}

// ## A plain version, which tries every rule of the small world

data Case { set: FactSet, gift: Gift, is_explained: Bool }
type Threshold = Int where 1 <= it <= 3

fn plain_search(take cases: List<Case>, known: [(FactSet, Gift)], threshold: Int) -> List<Rule> {
  var found = List<Rule>()
  loop {
    var choices = List<(Int, Size, Text, FactSet, Gift)>()
    for set in 1..=14 {  // 15 would be four conditions.
      covered = cases.filter(case => (case.set & set) == set)
      gain = covered.count(case => not case.is_explained)
      for gift in Gift.all {
        if gain >= threshold
            and covered.all(case => case.gift == gift)
            and not known.has((set, gift)) {
          conditions = samples.spell(set)
          choices.push((-gain, conditions.size, conditions, set, gift))
        }
      }
    }

    (_, _, conditions, set, gift) = choices.min_by(c => (c.0, c.1, c.2[..])) else return found
    found.push(samples.rule("{conditions} => {gift.name}"))
    for edit case in cases {
      if (case.set & set) == set { case.is_explained = true }
    }
  }
}

test "the search finds what trying every rule does" (
  cases: List<Case>,
  known: List<(FactSet, Gift)>,
  threshold: Threshold,
) {
  evidence = cases.map(case => Evidence {
    answer: samples.answer("{samples.spell(case.set)} => {case.gift.name}"),
    is_explained: case.is_explained,
  })

  known_rules = known.map(((set, gift)) => samples.rule("{samples.spell(set)} => {gift.name}"))
  expect find_rules(evidence, known_rules, threshold, 100) == plain_search(cases, known, threshold)
}

// ## The same with ranges, written from the words of NOTES.md

// Only a and b are amounts. The numbers' byte order differs from their order by size.
const world: List<(Text, Text)> = [
  ("a", "2"),
  ("a", "9"),
  ("a", "10"),
  ("a", "30"),
  ("a", "07"),
  ("b", "0"),
  ("b", "5"),
  ("b", "20"),
  ("a2", "1"),
  ("a2", "2"),
  ("c", "x"),
]

// Its facts are positions in `world`.
data Sale { facts: List<Int>, gift: Gift, is_explained: Bool }

// `covered` has the positions of the sales that it covers.
data Choice { conditions: List<Text>, has_range: Bool, covered: List<Int> }

fn spelled(fact: Int) -> Text { "{world[fact].0}={world[fact].1}" }

fn Sale.numbers(self, name: Str) -> List<Int> {
  @facts
    .filter(fact => world[fact].0 == name and world[fact].1 != "07")
    .filter_map(fact => world[fact].1.to_int())
}

fn are_alike(sales: [Sale], positions: [Int]) -> Bool {
  positions.all(i => sales[i].gift == sales[positions[0]].gift)
}

// Each range of this name that can be added to `base`, and would cover different advice if it were
// any wider.
fn with_each_range(sales: [Sale], base: Choice, name: Str) -> List<Choice> {
  ends = Set.of(base.covered.flat_map(i => sales[i].numbers(name))).keys().sorted()
  var choices = List<Choice>()
  for low in 0..ends.size {
    for high in low + 1..ends.size {
      covered = between(sales, base, name, ends[low], ends[high])
      if ends.get(low - 1) is some(lower)
          and are_alike(sales, between(sales, base, name, lower, ends[high])) {
        continue
      }

      if ends.get(high + 1) is some(higher)
          and are_alike(sales, between(sales, base, name, ends[low], higher)) {
        continue
      }

      conditions = (base.conditions + ["{name}:{ends[low]}..{ends[high]}"]).sorted()
      choices.push(Choice { conditions, has_range: true, covered })
    }
  }

  choices
}

fn between(sales: [Sale], base: Choice, name: Str, low: Int, high: Int) -> List<Int> {
  base.covered.filter(i => sales[i].numbers(name).any(number => low <= number <= high))
}

// All the conditions that a proposal could have.
fn every_choice(sales: [Sale]) -> List<Choice> {
  var sets: List<List<Int>> = [[]]
  for fact in 0..world.size {
    sets += sets.filter(set => set.size < 3).map(set => set + [fact])
  }

  var choices = List<Choice>()
  for set in sets {
    covered =
      List.filled_by(sales.size, i => i).filter(i => set.all(fact => sales[i].facts.has(fact)))
    base = Choice { conditions: set.map(spelled).sorted(), has_range: false, covered }
    if not set.is_empty() { choices.push(base) }
    for name in ["a", "b"] {
      if set.size < 3 and set.all(fact => world[fact].0 != name) {
        choices += with_each_range(sales, base, name)
      }
    }
  }

  choices.filter(choice => not choice.covered.is_empty() and are_alike(sales, choice.covered))
}

fn plain_range_search(take sales: List<Sale>, known: [Rule], threshold: Int) -> List<Rule> {
  choices = every_choice(sales)
  var found = List<Rule>()
  loop {
    var ranked = List<((Int, Size, Bool, Text), Rule, List<Int>)>()
    for choice in choices {
      gain = choice.covered.count(i => not sales[i].is_explained)
      written = choice.conditions.join(" ")
      rule = samples.rule("{written} => {sales[choice.covered[0]].gift.name}")
      if gain >= threshold and not known.has(rule) {
        ranked.push(
          ((-gain, choice.conditions.size, choice.has_range, written), rule, choice.covered)
        )
      }
    }

    (_, best, covered) = ranked.min_by(each => each.0) else return found
    found.push(best)
    for i in covered { sales[i].is_explained = true }
  }
}

// The sales come from a seed, since a range needs more of them than a generated list tends to have.
test "with ranges too, the search finds what trying every rule does" (
  seed: u64,
  threshold: Threshold,
) {
  var rng = random.new(seed)
  sales = List.filled_by(rng.below(16), _ => Sale {
    facts: Set.of(List.filled_by(1 + rng.below(6), _ => rng.below(world.size))).keys(),
    gift: if rng.below(4) == 0 { :tea } else { :socks },
    is_explained: rng.below(5) == 0,
  })

  evidence = sales.map(sale => Evidence {
    answer: samples.answer("{sale.facts.map(spelled).join(" ")} => {sale.gift.name}"),
    is_explained: sale.is_explained,
  })

  // Each round rules out the best rules so far, as if she had suspended them.
  var known = List<Rule>()
  for _ in 0..4 {
    found = find_rules(evidence, known, threshold, 100, ["a", "b"])
    expect found == plain_range_search(sales, known, threshold)
    known += found
  }
}

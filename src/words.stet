// What questions and answers are made of. Each limit is part of a type, so it's checked once, where
// the value is read.

pub const max_facts = 12
const max_fact_size = 64
const max_advice_size = 500

// What a fact is about, such as "recipient".
pub type Name = Text where is_name(it)

// One thing that a customer says about the gift, such as "recipient=dad".
pub type Fact = Text where is_fact(it)

// A question. A name may come twice, as in "likes=golf likes=tea".
pub type Facts = List<Fact> where 1 <= it.size <= max_facts

// An answer, such as "wool socks". It's sent as part of a line, and may end up on a terminal.
pub type Advice = Text where is_advice(it)

// What the founder said to one question.
pub data Answer { question: Facts, advice: Advice }

fn is_advice(text: Str) -> Bool {
  1 <= text.size <= max_advice_size and not text.char_list().any(c => c.is_unsafe_to_print())
}

pub fn is_fact(text: Str) -> Bool {
  (name, rest) = text.cut('=')
  text.size <= max_fact_size and is_word(name) and rest is some(value) and is_word(value)
}

// Whether a fact can have this name, which has to leave room for "=" and a value.
pub fn is_name(text: Str) -> Bool { text.size <= max_fact_size - 2 and is_word(text) }

fn is_word(text: Str) -> Bool {
  not text.is_empty() and text.bytes.all(c => c is 'a'..='z' | '0'..='9' | '-' | '_' | '.')
}

// Sorts the facts and drops repeats, so that one question has one spelling.
pub fn parse_facts(words: [Str]) -> Facts? {
  claim if result is some(parsed) {
    (every word in words {
      any fact in parsed { fact == word }
    })
      and every fact in parsed {
        any word in words { fact == word }
      }
  }

  var facts = List<Fact>()
  for done, word in words {
    invariant facts.size == done and every i in 0..done { facts[i] == words[i] }

    facts.push(try Fact.of(word))
  }

  facts.sort()
  facts.dedup()
  Facts.of(facts)
}

pub fn parse_advice(words: [Str]) -> Advice? { Advice.of(words.join(" ")) }

expect parse_facts(["to=dad", "age=60", "to=dad"])?.join(" ") == "age=60 to=dad"
expect parse_facts([]) is none
expect parse_facts([each("dad", "=dad", "to=", "to=Dad", "to=a=b", "to=zoë")]) is none
expect parse_facts(["a={"b".repeat(62)}"]) is not none
expect parse_facts(["a={"b".repeat(63)}"]) is none
expect parse_advice(["thé", "vert"]) == "thé vert"
expect parse_advice([each("", "a\rb", "\u{1b}[2J")]) is none
expect parse_advice(["a".repeat(501)]) is none

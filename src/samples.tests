// Short ways for tests to write values, and a small world for generated ones.
import ./condition
import ./rule { Rule }
import ./words { Advice, Answer, Facts }

pub fn facts(text: Str) -> Facts {
  words.parse_facts(text.words().list()) else panic("those aren't facts")
}

// Reads "to=dad => socks".
pub fn answer(text: Str) -> Answer {
  (question, rest) = text.cut_text(" => ")
  advice = Advice.of(rest else "") else panic("that isn't advice")
  Answer { question: facts(question), advice }
}

pub fn rule(text: Str) -> Rule {
  (before, rest) = text.cut_text(" => ")
  conditions =
    condition.parse_conditions(before.words().list()) else panic("those aren't conditions")
  Rule { conditions, advice: Advice.of(rest else "") else panic("that isn't advice") }
}

// Its bits choose among four facts. With so few, generated questions often overlap.
pub type FactSet = Int where 1 <= it <= 15
pub type Gift = socks | tea

pub fn spell(set: FactSet) -> Text {
  [0, 1, 2, 3].filter(bit => ((set >> bit) & 1) == 1).map(bit => "f={bit}").join(" ")
}

// A rule, and how it relates to one question or answer.
import ./words { Advice, Answer, Facts }

// Says that a question with all of these facts gets this advice.
pub data Rule { conditions: Facts, advice: Advice }

pub fn Rule.covers(self, question: Facts) -> Bool { words.has_all(question, @conditions) }

pub fn Rule.is_supported_by(self, answer: Answer) -> Bool {
  answer.advice == @advice and @covers(answer.question)
}

pub fn Rule.is_contradicted_by(self, answer: Answer) -> Bool {
  answer.advice != @advice and @covers(answer.question)
}

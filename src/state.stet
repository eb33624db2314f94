// What the relay has learned, which is saved, and the rules that every change to it has to follow.
import server/saved_state
import server/store
import ./words { Answer, Fact }

// Answers count from 1, in the order that she gave them.
pub type AnswerId = distinct Int

pub type State {
  pub readonly answers: store.Table<AnswerId, Answer> = store.Table(),
  last_answer: AnswerId = AnswerId(0),
}

pub State is store.Tables

pub const database = saved_state.Database<State>.new()

pub State is saved_state.Stored {
  fn rules(_before: State, _after: State, edit _tx: saved_state.Tx) {}
}

pub fn State.new() -> State { State {} }

// ## Answers

pub fn State.record(edit self, answer: Answer) {
  @last_answer = AnswerId(Int(@last_answer) + 1)
  @answers.insert(@last_answer, answer)
}

// The answers to questions that have all of these facts. The latest is first.
pub fn State.answers_with(self, facts: [Fact]) -> List<Answer> {
  var found = List<Answer>()
  for row in @answers.all().reversed() {
    answer = row.value()
    if words.has_all(answer.question, facts) { found.push(answer) }
  }

  found
}

// Saves the contradictions that couldn't be saved when she gave them. Until then they hold their
// rules, but only for as long as the relay runs.
import tasks
import ./changes
import ./desk { Code, Desk, Reservation }
import ./state { database }

const retry_delay = 2s

pub fn run() {
  while tasks.sleep(retry_delay) is :woke { save_contradictions() }
}

pub fn save_contradictions() {
  for code in Desk.unsaved_codes() {
    // If it fails or runs out of memory, that's been logged, and the answer stays on the desk.
    tasks.isolated(() => retry(code)) catch _ {}
  }
}

fn retry(code: Code) {
  // It saves nothing but the answer that she last gave to this question.
  claim before changes.save(change) {
    last Desk.begin_retry(code) returned some(unsaved) and change == :retry(unsaved)
  }

  // As with ANSWER, the customer hears only once that's saved.
  claim before Desk.deliver(to, what) {
    to == code
      and last Desk.begin_retry(code) returned some(unsaved)
      and what == unsaved.answer.advice
      and changes.save(:retry(unsaved)) returned _
  }

  unsaved = Desk.begin_retry(code) else return
  reservation = Reservation(code)
  if not unsaved.holds_any_rule(database.state()) { return }
  _ = changes.save(:retry(unsaved))
  _ = Desk.deliver(reservation.code, unsaved.answer.advice)
}

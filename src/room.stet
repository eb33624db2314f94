// Sees that there's memory for a FORGET, before it begins.
//
// The store packs small rows into pages. It takes in a small change bit by bit, but for a large one
// it copies every page that's touched, once the change can no longer be stopped or refused. The
// numbers below were measured, and test/forget.py tries them.
import runtime
import tasks
import ./refusal { Refusal }
import ./rule { Rule }
import ./state { database, State }
import ./words { Answer }

const max_small_change = 2_000  // In rows.
const bytes_per_removal = 100
const bytes_per_row = 40
const page_size = 8 << 10
const max_packed_size = 1 << 10

// Memory that has been freed, as by her last FORGET, still counts as in use for about this long.
const release_delay = 2s

pub fn check_for_forget(pattern: Rule) {
  if not has_room(0) { _ = tasks.sleep(release_delay) }

  if bytes_to_forget(database.state(), pattern) is some(bytes) and not has_room(bytes) {
    Log.line("there's no room for a FORGET that needs {bytes} bytes of memory")
    fail Refusal.down
  }
}

// The room is given up at once, or the store couldn't use it.
fn has_room(bytes: Size) -> Bool { runtime.reserve(bytes, is_lasting: false) is not none }

// Returns none for a FORGET that's small enough just to try.
fn bytes_to_forget(state: State, pattern: Rule) -> Size? {
  var struck: Size = 0, copied: Size = 0

  // Of the answers that stay between two that go, up to a page is copied.
  var between: Size = 0
  for row in state.answers.all() {
    answer = row.value()
    if pattern.is_supported_by(answer) {
      struck += 1
      copied += min(between, page_size)
      between = 0
    } else {
      between += size_in_page(answer)
    }
  }

  if struck <= max_small_change { none } else { struck * bytes_per_removal + copied }
}

fn size_in_page(answer: Answer) -> Size {
  size = answer.question.sum(fact => fact.size) + answer.advice.size
  bytes_per_row + if size > max_packed_size { 0 } else { size * 5 / 4 }
}

// Shares out memory, so that she can always sign in and stop a rule. The sizes here were measured,
// and the scripts in test/ try them.
//
// Data may take three quarters of the limit. The rest is for the code, the store's reserve and her
// connections. At 91% the runtime begins to cut connections off, whoever's they are.
import runtime
import tasks
import ./refusal { Refusal }
import ./rule { Rule }
import ./state { database, State }
import ./words { Answer }

// Its count toward a check and the time of its approval, which may both be added on a full store.
const bytes_per_rule = 96

// What one may come to hold, besides the 12 KB of its task, which the runtime counts as data. More
// is asked at the entrance, so that there's still room to answer those who got in.
const bytes_per_connection = 12 << 10
const bytes_per_arrival = 16 << 10

// What has to be free for a command, for a question that goes to her, and for a few of those that
// come at once. So customers are refused before she could be.
const bytes_per_command = 64 << 10
const bytes_per_question = 128 << 10
const bytes_per_crowd = 384 << 10

// Memory that has been freed, as by her last FORGET or by a start, still counts as in use for about
// this long.
const release_delay = 2s

// Whether there's no room for another answer or rule.
pub fn is_full(state: State) -> Bool { not fits(set_aside(state)) }

// The same for an answer that stops a rule, which may use another fiftieth of the limit.
pub fn is_reserve_full(state: State) -> Bool {
  limit = runtime.read(:memory_limit) else return false
  not fits(set_aside(state) - limit / 50)
}

fn set_aside(state: State) -> Int {
  state.entries.size() * bytes_per_rule + connections_over_minimum() * bytes_per_connection
}

// Whether there's room for the customer whose connection has just been accepted.
pub fn can_admit(state: State) -> Bool {
  connections_over_minimum() == 0
    or fits(state.entries.size() * bytes_per_rule + open_files() * bytes_per_arrival)
}

// A few connections fit even beside a full store.
fn connections_over_minimum() -> Int {
  limit = runtime.read(:memory_limit) else return 0
  max(open_files() - limit / 48 / bytes_per_arrival, 0)
}

// Nearly all are connections. This counts those that have yet to be served, or are being closed.
fn open_files() -> Int { runtime.read(:handles_open) else 0 }

// Whether this much more data would fit.
fn fits(bytes: Int) -> Bool {
  limit = runtime.read(:memory_limit) else return true
  used = runtime.read(:memory_long_lived) else return true
  used + bytes <= limit / 4 * 3
}

// ## Room to work

// Whether the runtime is close to cutting connections off.
pub fn is_short() -> Bool { not has_room(bytes_per_crowd) }

// Returns whether another question can go on the desk, once what was freed is released.
pub fn wait_for_question() -> Bool {
  if is_short() { _ = tasks.sleep(release_delay) }
  has_room(bytes_per_question)
}

pub fn wait_for_command() {
  if not has_room(bytes_per_command) { _ = tasks.sleep(release_delay) }
}

// The room is given up at once, or the store couldn't use it.
fn has_room(bytes: Size) -> Bool { runtime.reserve(bytes, is_lasting: false) is not none }

// ## The search
// It may fill what the data leaves of its three quarters, but has to give that up to customers.

// Returns once the search has to stop, or this task is canceled.
pub fn wait_until_needed() {
  while tasks.sleep(10ms) is :woke and not is_past(80, 0) {}
}

// Slows down a crowd that could use up memory before the search has stopped.
pub fn pace_arrivals() {
  if is_past(75, open_files() * bytes_per_arrival) { _ = tasks.sleep(1ms) }
}

// Whether all that's in use, with this much more, is over this share of the limit.
fn is_past(percent: Int, bytes: Int) -> Bool {
  limit = runtime.read(:memory_limit) else return false
  used = runtime.read(:memory) else return false
  used + bytes > limit / 100 * percent
}

// ## FORGET
// The store packs small rows into pages. It takes in a small change bit by bit, but for a large one
// it copies every page that's touched, once the change can no longer be stopped or refused.

const max_small_change = 2_000  // In rows.
const bytes_per_removal = 100
const bytes_per_row = 40
const page_size = 8 << 10
const max_packed_size = 1 << 10

pub fn check_for_forget(pattern: Rule) {
  bytes = bytes_to_forget(database.state(), pattern) else bytes_per_command
  if not has_room(bytes) {
    Log.line("there's no room for a FORGET that needs {bytes} bytes of memory")
    fail Refusal.down
  }
}

// Returns none for a FORGET that's small enough to try as any other command. Even that can leave
// less memory than it found, if its answers are scattered.
fn bytes_to_forget(state: State, pattern: Rule) -> Size? {
  var struck: Size = 0, copied: Size = 0

  // Of the answers that stay between two that go, up to a page is copied.
  var between: Size = 0
  for row in state.answers.all() {
    answer = row.value()
    if pattern.is_supported_by(answer) {
      struck += 1
      copied += min(between, page_size)
      between = 0
    } else {
      between += size_in_page(answer)
    }
  }

  if struck <= max_small_change { none } else { struck * bytes_per_removal + copied }
}

fn size_in_page(answer: Answer) -> Size {
  size = answer.question.sum(fact => fact.size) + answer.advice.size
  bytes_per_row + if size > max_packed_size { 0 } else { size * 5 / 4 }
}

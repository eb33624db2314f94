// Shares out memory, so that she can always sign in and stop a rule. All that's refused for lack of
// it is decided here, with a section for each thing. The sizes were measured, and the scripts in
// test/ try them.
//
// There are three measures, each with its own test:
// - `data_fits` counts what lasts, which is her answers, her rules and the connections' tasks. That
//   decides whether another answer, rule or customer is taken on.
// - `is_use_past` counts all that's in use. That decides when the search gives way.
// - `can_spare` asks the runtime for room to work in, which it gives up to 91% of the limit. That
//   decides whether a question goes to her, and whether a FORGET is tried.
//
// The aim is to stay under 94%, where the runtime stops any connection, even hers. From 87.5% it
// stops one that grows past 64 KB. A change that it stops gets ERR down, and she stays signed in.
import runtime
import tasks
import server/config
import ./refusal { Refusal }
import ./rule { Rule }
import ./state { database, State }
import ./words { Answer }

// The shares of the memory limit. What `data` leaves is for the code, the store's reserve and her
// connections.
table Share       | parts: Int | out_of: Int {
  data            | 3          | 4    // All that lasts. The search may fill what's left of it.
  reserve         | 1          | 50   // What answers that stop a rule may add to that.
  first_customers | 1          | 48   // Connections that are let in even beside a full store.
  slow_arrivals   | 75         | 100  // Past this, customers are let in more slowly.
  stop_search     | 80         | 100  // Past this, the search is stopped.
}

fn Share.of(self, limit: Int) -> Int { limit / @out_of * @parts }

// Its count toward a check and the time of its approval, which may both be added on a full store.
const bytes_per_rule = 96

// What one may come to hold, besides the 12 KB of its task, which the runtime counts as data. More
// is asked at the entrance, so that there's still room to answer those who got in.
const bytes_per_connection = 12 << 10
const bytes_per_arrival = 16 << 10

// What has to be free for a command, for a question that goes to her, and for a few of those that
// come at once. So customers are refused before she could be.
const bytes_per_command = 64 << 10
const bytes_per_question = 128 << 10
const bytes_per_crowd = 384 << 10

// Memory that has been freed, as by her last FORGET or by a start, still counts as in use for about
// this long.
const release_delay = 2s

// ## The three measures

// How much of the data's share is left, or none if there's no limit.
fn left_for_data() -> Int? {
  limit = try runtime.read(:memory_limit)
  Share.data.of(limit) - try runtime.read(:memory_long_lived)
}

fn data_fits(bytes: Int) -> Bool { bytes <= (left_for_data() else return true) }

fn is_use_past(share: Share, with_bytes: Int = 0) -> Bool {
  limit = runtime.read(:memory_limit) else return false
  used = runtime.read(:memory) else return false
  used + with_bytes > share.of(limit)
}

// The room is given up at once, or the store couldn't use it.
fn can_spare(bytes: Size) -> Bool { runtime.reserve(bytes, is_lasting: false) is not none }

// If this much isn't free, waits for what has been freed to be released.
fn wait_for_release(bytes: Size) {
  if not can_spare(bytes) { _ = tasks.sleep(release_delay) }
}

// ## Answers and rules
// A new one gets ERR down once the store is full, unless it's an answer that stops a rule.

pub type Fullness = roomy | full | reserve_spent

pub fn fullness(state: State) -> Fullness {
  limit = runtime.read(:memory_limit) else return :roomy
  set_aside =
    state.entries.size() * bytes_per_rule + connections_over_minimum() * bytes_per_connection
  if data_fits(set_aside) { return :roomy }
  if data_fits(set_aside - Share.reserve.of(limit)) { :full } else { :reserve_spent }
}

pub fn is_store_full() -> Bool { fullness(database.state()) is not :roomy }

pub type Grant = ordinary | from_reserve | refused

// A change that adds no row is never refused, since what an approval adds has been set aside for
// its rule. A retraction may always use the reserve, in case the store finds itself full first.
pub table grant_for(store: Fullness, is_retraction: Bool, adds_row: Bool) -> Grant {
  :roomy         | false | _    => :ordinary
  :full          | false | true => :refused
  :reserve_spent | _     | true => :refused
  _              | _     | _    => :from_reserve
}

// ## Customers' connections
// A new one gets ERR busy if it wouldn't fit beside the data.

// Whether there's room for the customer whose connection has just been accepted.
pub fn can_admit(state: State) -> Bool {
  connections_over_minimum() == 0
    or data_fits(state.entries.size() * bytes_per_rule + open_files() * bytes_per_arrival)
}

fn connections_over_minimum() -> Int {
  limit = runtime.read(:memory_limit) else return 0
  max(open_files() - Share.first_customers.of(limit) / bytes_per_arrival, 0)
}

// Nearly all are connections. This counts those that have yet to be served, or are being closed.
fn open_files() -> Int { runtime.read(:handles_open) else 0 }

// ## Questions
// One that would go to her gets ERR busy if there's no memory for it, or for another answer that
// can't be saved and so stays on the desk. The rules go on answering the rest.

const max_unsaved_when_full = 64

// Past this many, a question whose customer leaves takes the place of the oldest such question.
pub const max_abandoned_when_full = 64

// `goes_to_her` is slow, so it's only asked when memory is short.
pub fn check_for_question(unsaved_answers: Int, goes_to_her: nonblocking fn() -> Bool) {
  claim if fails {
    is_store_full returned true or can_spare(bytes_per_question) returned false
  }

  has_too_many_unsaved = unsaved_answers >= max_unsaved_when_full and is_store_full()
  if not has_too_many_unsaved and can_spare(bytes_per_crowd) { return }
  if not goes_to_her() { return }
  if has_too_many_unsaved { fail Refusal.busy }

  wait_for_release(bytes_per_crowd)
  if not can_spare(bytes_per_question) { fail Refusal.busy }
}

// ## The search
// It copies her answers, so it's the first thing to give way. It's tried again later.

// It isn't begun once data takes 70% of the limit. It would only be stopped, and even that takes
// memory that she may need.
pub fn can_begin_search() -> Bool { config.has_memory_for_growth() }

pub fn search_limits() -> tasks.Limits {
  tasks.Limits { memory: max(left_for_data() else return tasks.Limits {}, 0) }
}

// Returns once the search has to give its memory up to customers, or this task is canceled.
pub fn wait_until_search_must_stop() {
  while tasks.sleep(10ms) is :woke and not is_use_past(:stop_search) {}
}

// Slows down a crowd that could use up memory before the search has stopped.
pub fn pace_arrivals() {
  if is_use_past(:slow_arrivals, open_files() * bytes_per_arrival) { _ = tasks.sleep(1ms) }
}

// ## Her commands
// Each may wait for memory, but only a FORGET is refused before it's tried, with ERR down.

pub fn wait_for_command() { wait_for_release(bytes_per_command) }

// The store packs small rows into pages. It takes in a small change bit by bit, but for a large one
// it copies every page that's touched, once the change can no longer be stopped or refused.
const max_small_change = 2_000  // In rows.
const bytes_per_removal = 100
const bytes_per_row = 40
const page_size = 8 << 10
const max_packed_size = 1 << 10

pub fn check_for_forget(pattern: Rule) {
  bytes = bytes_to_forget(database.state(), pattern) else bytes_per_command
  if not can_spare(bytes) {
    Log.line("there's no room for a FORGET that needs {bytes} bytes of memory")
    fail Refusal.down
  }
}

// Returns none for a FORGET that's small enough to try as any other command. Even that can leave
// less memory than it found, if its answers are scattered.
fn bytes_to_forget(state: State, pattern: Rule) -> Size? {
  var struck: Size = 0, copied: Size = 0

  // Of the answers that stay between two that go, up to a page is copied.
  var between: Size = 0
  for row in state.answers.all() {
    answer = row.value()
    if pattern.is_supported_by(answer) {
      struck += 1
      copied += min(between, page_size)
      between = 0
    } else {
      between += size_in_page(answer)
    }
  }

  if struck <= max_small_change { none } else { struck * bytes_per_removal + copied }
}

fn size_in_page(answer: Answer) -> Size {
  size = answer.question.sum(fact => fact.size) + answer.advice.size
  bytes_per_row + if size > max_packed_size { 0 } else { size * 5 / 4 }
}

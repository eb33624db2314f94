// Runs the search in the background after each change, and proposes what it finds.
import cores
import runtime
import tasks
import server/config
import ./changes
import ./desk
import ./room
import ./rule { Rule }
import ./search { Evidence }
import ./state { database, State }
import ./words { Name }

// More than this would only bury the best ones. The rest come as she decides.
const max_open_proposals = 10
const retry_delay = 5s

type Shortage = out_of_memory

pub fn run(min_examples: Int, numbers: [Name]) {
  // The search decides nothing for her.
  claim before changes.save(change) { change is :propose(_, least) and least == min_examples }

  var searched: Int? = none
  while desk.changed.wait_until(forever, () => searched != database.state().revision) {
    searched = tasks.isolated(
      limits: search_limits(),
      () => search_once(min_examples, numbers),
    ) catch e {
      Log.line("the search for rules will be tried again: {e}")
      if tasks.sleep(retry_delay) is not :woke { return }
      continue
    }

    if tasks.is_canceled() { return }
  }
}

// The search copies her answers. Like the store, it has to leave a quarter of memory free, or a
// connection could be stopped in its place.
fn search_limits() -> tasks.Limits {
  limit = runtime.read(:memory_limit) else return tasks.Limits {}
  used = runtime.read(:memory_long_lived) else return tasks.Limits {}
  tasks.Limits { memory: max(limit / 4 * 3 - used, 0) }
}

// Returns the revision that it searched, or none if it was canceled.
fn search_once(min_examples: Int, numbers: [Name]) -> Int? {
  // It would only be stopped, and even that takes memory that she may need.
  if not config.has_memory_for_growth() { fail Shortage.out_of_memory }

  snapshot = database.state()
  revision = snapshot.revision
  found = tasks.cancel_when(
    () => cores.compute(() => candidates(snapshot, min_examples, numbers)),
    room.wait_until_needed,
  ) else {
    if tasks.is_canceled() { return none }
    fail Shortage.out_of_memory
  }

  // Her answers and rules may have changed since the snapshot, so `propose` checks each rule again.
  for rule in found { _ = changes.save(:propose(rule, min_examples)) }

  revision
}

pub fn candidates(state: State, min_examples: Int, numbers: [Name]) -> List<Rule> {
  entries = state.entries.all().values()
  wanted = max_open_proposals - entries.count(entry => entry.status is :proposed)
  if wanted <= 0 { return [] }

  evidence = state.answers.all().map(row => {
    answer = row.value()
    Evidence { is_explained: entries.any(entry => entry.explains(row.key(), answer)), answer }
  })

  search.find_rules(evidence, entries.map(entry => entry.rule), min_examples, wanted, numbers)
}

// Runs the search in the background after each change, and proposes what it finds.
import cores
import tasks
import ./changes
import ./desk
import ./room
import ./rule { Rule }
import ./search { Evidence }
import ./state { database, State }
import ./words { Name }

// More than this would only bury the best ones. The rest come as she decides.
const max_open_proposals = 10
const retry_delay = 5s

type Shortage = out_of_memory

pub fn run(min_examples: Int, numbers: [Name]) {
  // The search decides nothing for her.
  claim before changes.save(change) { change is :propose(_, least) and least == min_examples }

  var searched: Int? = none
  while desk.changed.wait_until(forever, () => searched != database.state().revision) {
    searched = tasks.isolated(
      limits: room.search_limits(),
      () => search_once(min_examples, numbers),
    ) catch e {
      Log.line("the search for rules will be tried again: {e}")
      if tasks.sleep(retry_delay) is not :woke { return }
      continue
    }

    if tasks.is_canceled() { return }
  }
}

// Returns the revision that it searched, or none if it was canceled.
fn search_once(min_examples: Int, numbers: [Name]) -> Int? {
  if not room.can_begin_search() { fail Shortage.out_of_memory }

  snapshot = database.state()
  revision = snapshot.revision
  found = tasks.cancel_when(
    () => cores.compute(() => candidates(snapshot, min_examples, numbers)),
    room.wait_until_search_must_stop,
  ) else {
    if tasks.is_canceled() { return none }
    fail Shortage.out_of_memory
  }

  // Her answers and rules may have changed since the snapshot, so `propose` checks each rule again.
  for rule in found { _ = changes.save(:propose(rule, min_examples)) }

  revision
}

pub fn candidates(state: State, min_examples: Int, numbers: [Name]) -> List<Rule> {
  entries = state.entries.all().values()
  wanted = max_open_proposals - entries.count(entry => entry.status is :proposed)
  if wanted <= 0 { return [] }

  evidence = state.answers.all().map(row => {
    answer = row.value()
    Evidence { is_explained: entries.any(entry => entry.explains(row.key(), answer)), answer }
  })

  search.find_rules(evidence, entries.map(entry => entry.rule), min_examples, wanted, numbers)
}

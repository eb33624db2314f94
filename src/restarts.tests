// A rule's count toward its next check, however the relay ends.
import server/scenarios {
  close, kill, power_loss, send_sigterm, set_disk_fault, start, write_bytes, write_file,
}
import ./scene {
  approve_socks_for_dad, expect_question, expect_rule_answers, get_proposal, quick, reach_check,
  receive, send, settings, sign_in, teach, with_founder,
}

with scenarios

// Starts the relay after it has ended, and signs her in.
fn start_again() {
  close("ann")
  start([])
  _ = sign_in()
}

fn restart() {
  send_sigterm()
  start_again()
}

test "a check that's due is still due after a restart" {
  with_founder(quick, () => {
    approve_socks_for_dad()
    expect_rule_answers(2)
    restart()
    _ = expect_question("ann", "check", "to=dad")
  })
}

test "a rule's count goes on where it was after a restart" {
  with_founder(quick, () => {
    approve_socks_for_dad()
    expect_rule_answers(1)
    restart()
    expect_rule_answers(1)
    _ = expect_question("ann", "check", "to=dad")
  })
}

test "a crash doesn't take a rule's count back to the restart before it" {
  with_founder(quick, () => {
    approve_socks_for_dad()
    expect_rule_answers(1)
    restart()
    expect_rule_answers(1)
    if each(true, false) { kill() } else { power_loss() }
    start_again()
    _ = expect_question("ann", "check", "to=dad")
  })
}

test "whatever fails during a restart, no check is late, even after a power failure" {
  with_founder(quick, () => {
    approve_socks_for_dad()
    expect_rule_answers(1)
    simulate(() => start([]))

    expect send("bo", "ASK to=dad") == "ADVICE socks"
    power_loss()
    start_again()
    _ = expect_question("ann", "check", "to=dad")
  })
}

test "counts that can't be read bring the next check forward" {
  with_founder(quick, () => {
    approve_socks_for_dad()
    send_sigterm()
    write_file("data/counts.json", each("", "\{", `{"streaks":[[1,-5]]}`))
    start([])
    _ = sign_in()
    _ = expect_question("ann", "check", "to=dad")
  })
}

test "a crash brings no check forward for a rule that was only proposed" {
  with_founder(quick, () => {
    get_proposal()
    kill()
    start([])
    _ = sign_in()
    expect send("founder", "APPROVE 1").starts_with("OK")
    _ = reach_check()
  })
}

test "a shutdown doesn't use up a check that she would never see" {
  with_founder(quick, () => {
    approve_socks_for_dad()
    expect_rule_answers(2)

    // Bo's second question is read during the shutdown, which her unfinished line holds open.
    expect send("bo", "ASK to=mum\nASK to=dad") == ""
    _ = write_bytes("founder", "RUL", 1s)
    send_sigterm()
    expect receive("bo") == "ERR closing\nADVICE socks"

    start_again()
    _ = expect_question("ann", "check", "to=dad")
  })
}

// ## Drawn endings
// These end the relay in every way, on a disk that may be full, and count one rule's cases from
// outside.

type Interval = Int where 1 <= it <= 5
type Ending = stop | kill | power_loss

// What happens from one start of the relay to its end.
data Run {
  check_every: Interval,
  is_full_at_start: Bool,
  cases_before_she_signs_in: Few,
  cases: Few,
  is_full_at_end: Bool,
  ending: Ending,
}

type Few = Int where 0 <= it <= 3
type Runs = List<Run> where it.size <= 5

type Tally {
  streak: Int = 0,        // How many cases the rule has really answered since its last check.
  is_known: Bool = true,  // Whether the relay has to know that number.
}

fn options(check_every: Int) -> List<Text> { ["--min-examples=1", "--check-every={check_every}"] }

fn Tally.ask(edit self, customer: Str, check_every: Int) {
  is_due = @streak >= check_every - 1
  if send(customer, "ASK to=dad") == "ADVICE socks" {
    expect not is_due
    @streak += 1
    return
  }

  expect is_due or not @is_known
  expect receive("founder").ends_with(" check to=dad")
  self = Tally {}

  // She leaves the check to its rule, which needs no disk.
  close("founder")
  expect receive(customer) == "ADVICE socks"
  _ = sign_in()
}

fn set_disk(is_full: Bool) {
  set_disk_fault(if is_full { :full } else { :ok }, optional: true)
}

fn Tally.play(edit self, customer: Str, run: Run) {
  set_disk(run.is_full_at_start)
  start(settings(options(run.check_every)))
  for _ in 0..run.cases_before_she_signs_in {
    expect send(customer, "ASK to=dad") == "ADVICE socks"
  }

  @streak += run.cases_before_she_signs_in
  _ = sign_in()
  for _ in 0..run.cases { @ask(customer, run.check_every) }

  set_disk(run.is_full_at_end)
  match run.ending {
    :stop => send_sigterm()
    :kill => kill()
    :power_loss => power_loss()
  }

  if run.ending is not :stop or run.is_full_at_end { @is_known = false }
}

fn play(runs: [Run]) {
  with_founder(options(3), () => {
    expect teach("to=dad", "socks").starts_with("RULE 1 proposed")
    expect send("founder", "APPROVE 1").starts_with("OK")
    send_sigterm()

    var tally = Tally {}
    for i, run in runs { tally.play("customer-{i}", run) }
  })
}

test "however the relay ends, no check is late, and none is early after an orderly stop" (
  runs: Runs,
) {
  set_time_limit(120s)
  play(runs)
}

const quiet: Run = Run {
  check_every: 3,
  is_full_at_start: false,
  cases_before_she_signs_in: 0,
  cases: 0,
  is_full_at_end: false,
  ending: :stop,
}

test "a count isn't used twice, though nothing could be written in between" {
  play([
    Run {
      ..quiet,
      is_full_at_start: true,
      cases: 2,
      is_full_at_end: true,
      ending: each(Ending.all),
    },
    Run { ..quiet, cases: 1 },
  ])
}

test "cases that came while a check was overdue count against a longer interval" {
  play([
    Run { ..quiet, check_every: 2, cases_before_she_signs_in: 3 },
    Run { ..quiet, check_every: 5, cases: 3 },
  ])
}

test "a count that was lost isn't made up by the next orderly stop" {
  play([
    Run { ..quiet, check_every: 5, cases_before_she_signs_in: 3, cases: 1, ending: :kill },
    Run { ..quiet, check_every: 2 },
    Run { ..quiet, check_every: 5, cases: 1 },
  ])
}

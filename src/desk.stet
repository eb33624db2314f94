// The questions that the founder can answer: those whose customers are waiting, the latest of those
// that were abandoned, and those whose answers aren't saved yet. They're kept in memory, so a
// restart drops them all. A panic in one of these methods would end the server.
must only panic explicitly

import tasks
import ./room
import ./routing { Reason }
import ./sampling { Interval, Sampler, Streaks }
import ./state { database, RuleId, Stage, Unsaved }
import ./words { Advice, Answer, Facts }

const max_waiting = 1_000
const max_waiting_per_address = 100
const max_abandoned = 1_000

// The founder's connections and the search wait on `changed`, and customers on `resolved`.
pub const changed = tasks.Notify.new()
pub const resolved = tasks.Notify.new()

// What the founder calls a question. It's random, so that neither a slip of her finger nor an
// answer that she sends again after a restart is likely to reach another customer.
pub type Code = Text

pub data Ticket {
  code: Code,
  question: Facts,
  reason: Reason,
  address: u64,
  checked_rules: List<RuleId> = [],
  is_awaited: Bool = true,  // Its customer is still waiting.
}

// However a save ends, even by a panic, the desk hears of it.
pub unique type Reservation { pub readonly code: Code } cleanup end_save(code)

fn end_save(code: Code) { Desk.end_save(code, database.state().revision) }

pub fn Reservation.new(code: Code) -> Reservation { Reservation { code } }

pub shared port Desk = Tickets {
  change_count,
  pending_codes,
  ticket,
  is_attended,
  sign_in,
  sign_out,
  submit,
  is_check_due,
  sample,
  streaks,
  reply,
  leave,
  unsaved_count,
  unsaved_answers,
  unsaved_codes,
  begin_save,
  begin_retry,
  is_retrying,
  end_save,
  deliver,
}

pub type Tickets {
  open: List<Ticket> = [],             // The oldest is first.
  replies: Map<Code, Advice> = Map(),  // Answers that their customers have yet to pick up.
  // Her answers to open tickets, each with how far it has got. A ticket has none until she answers.
  unsaved: Map<Code, Frozen<Unsaved>> = Map(),
  changes: Int = 0,
  sessions: Int = 0,  // The founder's connections that are signed in.
  sampler: Sampler,
}
  // A code stands for one question, and isn't used again while its customer has yet to hear.
  claim every i in 0..@open.size, j in 0..i { @open[i].code != @open[j].code }
  claim every ticket in @open { not @replies.has(ticket.code) }
  claim every code, given in @unsaved { @question_of(code) == given.answer.question }
  claim every method { keeps_questions(old @open, @open) }

  // Only its own answer or its own customer ends a wait.
  claim every method except [leave, deliver] {
    identical(@replies, old @replies) and every code: Code {
      if (old self).is_awaited(code) { @is_awaited(code) }
    }
  }

  // An answer counts as unsaved until it's delivered, or she answers that question again.
  claim every method except [begin_save, begin_retry, end_save, deliver] {
    identical(@unsaved, old @unsaved)
  }

  // Nothing else puts a check off.
  claim every method except [sample] { identical(@sampler, old @sampler) }
  claim every method except [sign_in, sign_out] { @sessions == old @sessions }

spec fn Tickets.question_of(self, code: Code) -> Facts? {
  @open.first_where(ticket => ticket.code == code)?.question
}

spec fn Tickets.is_awaited(self, code: Code) -> Bool {
  any ticket in @open { ticket.code == code and ticket.is_awaited }
}

spec fn Tickets.is_being_saved(self, code: Code) -> Bool {
  @unsaved.get(code)?.stage is some(:saving | :retrying(_))
}

spec fn Tickets.has_check_waiting(self, rule: RuleId) -> Bool {
  any ticket in @open { ticket.is_awaited and ticket.checked_rules.has(rule) }
}

spec fn keeps_questions(before: [Ticket], after: [Ticket]) -> Bool {
  every was in before, now in after {
    if now.code == was.code { now.question == was.question }
  }
}

pub fn new(interval: Interval, streaks: Streaks) -> Tickets {
  Tickets { sampler: Sampler(interval, streaks) }
}

// This differs whenever there may be news for the founder.
fn Tickets.change_count(self) -> Int { @changes }

fn Tickets.announce(edit self) {
  @changes += 1
  changed.wake_all()
}

// The questions that need her answer. That includes those whose answers have yet to be saved.
fn Tickets.pending_codes(self) -> List<Code> {
  claim every code in result {
    any ticket in @open { ticket.code == code }
  }

  claim every ticket in @open {
    if ticket.is_awaited or @unsaved.has(ticket.code) { result.has(ticket.code) }
  }

  @open.filter_map(ticket => if @is_pending(ticket) { ticket.code } else { none })
}

fn Tickets.ticket(self, code: Code) -> Ticket? {
  claim if result is some(ticket) { ticket.code == code and @open.has(ticket) }

  @open[try @find(code)]
}

fn Tickets.is_pending(self, ticket: Ticket) -> Bool {
  ticket.is_awaited or @unsaved.has(ticket.code)
}

fn Tickets.is_attended(self) -> Bool {
  claim result == (@sessions > 0)

  @sessions > 0
}

fn Tickets.sign_in(edit self) {
  claim @sessions == old @sessions + 1

  @sessions += 1
}

fn Tickets.sign_out(edit self) {
  claim @sessions == old @sessions - 1

  @sessions -= 1
  resolved.wake_all()
}

// ## Customers

// Returns none if too many questions are waiting. Conflicts have room of their own.
fn Tickets.submit(edit self, question: Facts, reason: Reason, address: u64) -> Code? {
  claim @open
    == old @open
      + if result is some(code) { [Ticket { code, question, reason, address }] } else { [] }
  claim (result is none)
    == ((old @open).count(ticket => is_in_line(ticket, reason)) >= 1_000
      or (old @open).count(ticket => is_in_line(ticket, reason) and ticket.address == address)
        >= 100)

  // **The harm.** A conflict is never kept from her, unless she has a hundred others to settle.
  claim if reason is :conflict and result is none {
    @open.count(ticket => ticket.is_awaited and ticket.reason is :conflict) >= 100
  }

  waiting = @open.count(ticket => ticket.competes_with(reason))
  neighbors = @open.count(ticket => ticket.competes_with(reason) and ticket.address == address)
  if waiting >= max_waiting or neighbors >= max_waiting_per_address { return none }

  code = @unused_code()
  @open.push(Ticket { code, question, reason, address })
  @announce()
  code
}

// Whether this ticket takes up room that a question with this reason would need.
fn Ticket.competes_with(self, reason: Reason) -> Bool {
  @is_awaited and (@reason is :conflict) == (reason is :conflict)
}

// The same in a claim's words.
spec fn is_in_line(ticket: Ticket, reason: Reason) -> Bool {
  ticket.is_awaited
    and if reason is :conflict {
      ticket.reason is :conflict
    } else {
      ticket.reason is not :conflict
    }
}

// Takes a question that `rules` can answer, and returns a code if it has to go to her all the same.
// A rule calls for no check while it has one waiting. So a popular one can't swamp her, and checks
// need no limit that a crowd of other questions could use up. While the relay is closing she could
// answer none, so one that's due is left for the next start.
fn Tickets.sample(
  edit self,
  question: Facts,
  rules: [RuleId],
  address: u64,
  is_closing: Bool,
) -> Code? {
  claim if result is some(code) {
    @open
      == old @open + [Ticket { code, question, reason: :check, address, checked_rules: copy rules }]
  } else {
    @open == old @open
  }

  // **Sampling.** It goes to her just when she's there and a check is due, however full the desk
  // is.
  claim (result is not none)
    == (old @sessions > 0 and not is_closing and any rule in rules {
      (old @sampler).allowance(rule) == 0 and not (old self).has_check_waiting(rule)
    })

  claim every rule: RuleId {
    was = (old @sampler).allowance(rule)
    @sampler.allowance(rule)
      == if result is not none and rules.has(rule) {
        (old @sampler).interval - 1
      } else {
        max(was - rules.count(each => each == rule), 0)
      }
  }

  // **The harm.** While she's there, no rule goes on answering with none of its cases before her.
  claim every rule in rules {
    @sessions <= 0
      or is_closing
      or @has_check_waiting(rule)
      or 0 <= @sampler.allowance(rule) < (old @sampler).allowance(rule)
  }

  if not @is_check_due(rules, is_closing) {
    @sampler.count_answer(rules)
    return none
  }

  @sampler.count_check(rules)
  code = @unused_code()
  @open.push(Ticket { code, question, reason: :check, address, checked_rules: copy rules })
  @announce()
  code
}

fn Tickets.is_check_due(self, rules: [RuleId], is_closing: Bool) -> Bool {
  is_there = @sessions > 0 and not is_closing
  is_there and rules.any(rule => @sampler.is_due(rule) and not @is_checking(rule))
}

fn Tickets.streaks(self) -> Streaks { @sampler.streaks }

fn Tickets.is_checking(self, rule: RuleId) -> Bool {
  @open.any(ticket => ticket.is_awaited and ticket.checked_rules.has(rule))
}

fn Tickets.unused_code(self) -> Code {
  claim not @replies.has(result) and every ticket in @open { ticket.code != result }

  loop {
    code = Random.below(1 << 30).to_radix(32, 6)
    if @find(code) is none and not @replies.has(code) { return code }
  }
}

fn Tickets.find(self, code: Str) -> Size? { @open.find_where(ticket => ticket.code == code) }

fn Tickets.reply(self, code: Code) -> Advice? {
  claim result == @replies.get(code)

  @replies.get(code)
}

// The customer has stopped waiting. The ticket stays for a while, since she may be typing an answer
// that's worth learning from. If memory is full, it takes the place of an older one much sooner.
fn Tickets.leave(edit self, code: Code, is_full: Bool = false) {
  claim not @is_awaited(code) and not @replies.has(code)
  claim leaves_others_alone(code, old self, self)

  @replies.swap_remove(code)
  @open[@find(code) else return].is_awaited = false
  @announce()

  most = if is_full { room.max_abandoned_when_full } else { max_abandoned }
  if @open.count(ticket => not @is_pending(ticket)) > most {
    oldest = @open.find_where(ticket => not @is_pending(ticket)) else panic("there are some")
    _ = @open.remove(oldest)
  }
}

spec fn leaves_others_alone(code: Code, before: Tickets, after: Tickets) -> Bool {
  every other: Code {
    if other != code {
      after.is_awaited(other) == before.is_awaited(other)
        and after.replies.get(other) == before.replies.get(other)
        and after.unsaved.get(other) == before.unsaved.get(other)
    }
  }
}

// ## Her answers

fn Tickets.unsaved_count(self) -> Size { @unsaved.size }

// Each question is routed by these, so they're shared and not copied.
fn Tickets.unsaved_answers(self) -> List<Frozen<Unsaved>> {
  claim every _, answer in @unsaved { result.has(answer) }

  @unsaved.values()
}

fn Tickets.unsaved_codes(self) -> List<Code> {
  claim every code, _ in @unsaved { result.has(code) }

  @unsaved.keys()
}

// Reserves a question for one answer. Returns none if it's unknown, or is being answered already.
fn Tickets.begin_save(edit self, code: Code, advice: Advice) -> Answer? {
  claim (result is not none)
    == ((any ticket in old @open { ticket.code == code }) and not (old self).is_being_saved(code))
  claim leaves_others_alone(code, old self, self)

  // What's recorded is her advice, with the question that this code stands for.
  claim if result is some(answer) {
    answer.advice == advice
      and (old self).question_of(code) == answer.question
      and @unsaved.get(code) == Unsaved { answer, stage: :saving }
  } else {
    identical(self, old self)
  }

  ticket = @open[try @find(code)]
  if @stage(code) is some(:saving | :retrying(_)) { return none }
  answer = Answer { question: ticket.question, advice }
  @unsaved[code] = Frozen.of(Unsaved { answer, stage: :saving })
  answer
}

// Reserves a question for the answer that it has, whose save failed. Returns none if it has no such
// answer, or is being answered already.
fn Tickets.begin_retry(edit self, code: Code) -> Unsaved? {
  claim leaves_others_alone(code, old self, self)
  claim if (old @unsaved).get(code) is some(was) and was.stage is :failed(at) {
    result == Unsaved { answer: was.answer, stage: :retrying(at) } and result == @unsaved.get(code)
  } else {
    result is none and identical(self, old self)
  }

  edit unsaved = @unsaved.get(code) else return none
  :failed(failed_at) = unsaved.stage else return none
  unsaved.edit_value(it => it.stage = :retrying(failed_at))
  unsaved.value
}

fn Tickets.stage(self, code: Code) -> Stage? { @unsaved.get(code)?.stage }

fn Tickets.is_retrying(self, code: Code) -> Bool { @stage(code) is some(:retrying(_)) }

// If the answer wasn't delivered, it still counts as unsaved, and can be tried again.
fn Tickets.end_save(edit self, code: Code, state_revision: Int) {
  claim leaves_others_alone(code, old self, self)

  // It dates from her own save that failed, and not from any retry.
  claim if (old @unsaved).get(code) is some(was) {
    @unsaved.get(code)
      == Unsaved { answer: was.answer, stage: :failed(was.failed_at() else state_revision) }
  } else {
    not @unsaved.has(code)
  }

  edit unsaved = @unsaved.get(code) else return
  failed_at = match unsaved.stage {
    :saving => state_revision
    :failed(at) | :retrying(at) => at
  }

  unsaved.edit_value(it => it.stage = :failed(failed_at))
  changed.wake_all()
}

// Passes on an answer that has been saved. Returns false if its customer had stopped waiting.
fn Tickets.deliver(edit self, code: Code, advice: Advice) -> Bool {
  claim result == (old self).is_awaited(code)
  claim @replies.get(code) == if result { advice } else { none }
  claim @question_of(code) is none
  claim leaves_others_alone(code, old self, self)

  ticket = @open.remove(@find(code) else panic("a ticket stays while it's being saved"))
  @unsaved.swap_remove(code)
  if ticket.is_awaited { @replies[code] = advice }
  resolved.wake_all()
  @announce()
  ticket.is_awaited
}

// The questions that are waiting for the founder. They belong to open connections, so they're kept
// in memory. A panic in one of these methods would end the server.
must only panic explicitly

import tasks
import ./words { Advice, Facts }

const max_waiting = 1_000
const max_waiting_per_address = 100

// The founder's connections wait on `changed`, and customers' on `resolved`.
pub const changed = tasks.Notify.new()
pub const resolved = tasks.Notify.new()

// What the founder calls a question. It's random, so that neither a slip of her finger nor an
// answer that she sends again after a restart is likely to reach another customer.
pub type Code = Text

pub data Ticket { code: Code, question: Facts, address: u64 }

pub shared port Desk = Tickets { revision, pending, submit, reply, leave, deliver }

pub type Tickets {
  open: List<Ticket> = [],             // The oldest is first.
  replies: Map<Code, Advice> = Map(),  // Answers that their customers have yet to pick up.
  changes: Int = 0,
}

pub fn new() -> Tickets { Tickets {} }

// This differs whenever there may be news for the founder.
fn Tickets.revision(self) -> Int { @changes }

fn Tickets.announce(edit self) {
  @changes += 1
  changed.wake_all()
}

// The questions that need her answer.
fn Tickets.pending(self) -> List<Ticket> { @open }

// Returns none if too many questions are waiting.
fn Tickets.submit(edit self, question: Facts, address: u64) -> Code? {
  if @open.size >= max_waiting { return none }
  if @open.count(ticket => ticket.address == address) >= max_waiting_per_address { return none }

  code = @unused_code()
  @open.push(Ticket { code, question, address })
  @announce()
  code
}

fn Tickets.unused_code(self) -> Code {
  loop {
    code = Random.below(1 << 30).to_radix(32, 6)
    if @find(code) is none and not @replies.has(code) { return code }
  }
}

fn Tickets.find(self, code: Str) -> Size? { @open.find_where(ticket => ticket.code == code) }

fn Tickets.reply(self, code: Code) -> Advice? { @replies.get(code) }

// The customer has stopped waiting.
fn Tickets.leave(edit self, code: Code) {
  @replies.swap_remove(code)
  @open.retain(ticket => ticket.code != code)
  @announce()
}

// Returns false if there's no such question.
fn Tickets.deliver(edit self, code: Str, advice: Advice) -> Bool {
  ticket = @open.remove(@find(code) else return false)
  @replies[ticket.code] = advice
  resolved.wake_all()
  @announce()
  true
}

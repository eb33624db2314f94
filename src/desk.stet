// The questions that are waiting for the founder. They belong to open connections, so they're kept
// in memory. A panic in one of these methods would end the server.
must only panic explicitly

import ./words { Facts }

const max_waiting = 1_000
const max_waiting_per_address = 100

// What the founder calls a question. It's random, so that neither a slip of her finger nor an
// answer that she sends again after a restart is likely to reach another customer.
pub type Code = Text

pub data Ticket { code: Code, question: Facts, address: u64 }

pub shared port Desk = Tickets { submit, leave }

pub type Tickets {
  open: List<Ticket> = [],  // The oldest is first.
}

pub fn new() -> Tickets { Tickets {} }

// Returns none if too many questions are waiting.
fn Tickets.submit(edit self, question: Facts, address: u64) -> Code? {
  if @open.size >= max_waiting { return none }
  if @open.count(ticket => ticket.address == address) >= max_waiting_per_address { return none }

  code = @unused_code()
  @open.push(Ticket { code, question, address })
  code
}

fn Tickets.unused_code(self) -> Code {
  loop {
    code = Random.below(1 << 30).to_radix(32, 6)
    if not @open.any(ticket => ticket.code == code) { return code }
  }
}

// The customer has stopped waiting.
fn Tickets.leave(edit self, code: Code) { @open.retain(ticket => ticket.code != code) }

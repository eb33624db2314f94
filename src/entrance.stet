// Turns away the customers that there's no memory for. The listener's own limit is fixed, though
// the room shrinks as her history grows, and it takes memory even for those whom it refuses.
import net
import tasks
import ./room
import ./state { database }
import ./wire

// A socket that's closed before its question arrives is reset, and that could lose the refusal. So
// the latest few stay open for a while.
const max_lingering = 8
const linger_time = 500ms

// Returns the next customer that there's room for.
pub fn accept(socket: net.Conn) -> Net.accept {
  var refused = List<net.Conn>()
  loop {
    patience = if refused.is_empty() { forever } else { linger_time }
    match tasks.limit_waits(patience, () => Net.accept(socket)) {
      :ok(customer) => {
        if room.can_admit(database.state()) {
          for other in refused { hang_up(other) }

          room.pace_arrivals()
          return :ok(customer)
        }

        wire.send_goodbye(customer, :full)
        Net.shutdown(customer)
        refused.push(customer)
        if refused.size > max_lingering { hang_up(refused.remove(0)) }
      }
      other => {
        if refused.is_empty() { return other }
        while refused.pop() is some(customer) { hang_up(customer) }
      }
    }
  }
}

fn hang_up(customer: net.Conn) {
  var question = List<u8>()
  _ = Net.read_some(customer, edit question, wire.max_line_size + 2)
  Net.close(customer)
}

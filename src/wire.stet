// What both kinds of connection have in common: a request is one line of words.
import net
import tasks
import server/listener
import ./refusal { Refusal }

pub const max_line_size = 2_048

pub const options: listener.Options = listener.Options {
  idle_timeout: 5m,
  request_read_timeout: 30s,
  shutdown_timeout: 4s,
  files_per_connection: 0,
}

pub fn split_words(line: [u8]) -> List<Str> {
  (line.utf8() else fail Refusal.unknown).words().list()
}

// Whether these bytes are one of the fixed refusals, which hold nobody's data.
pub spec fn is_refusal(bytes: [u8]) -> Bool {
  any refusal: Refusal { bytes == "ERR {refusal.name}\n".bytes }
}

pub fn refuse(edit connection: listener.Connection, refusal: Refusal) {
  claim before listener.Connection.send(_, bytes) { is_refusal(bytes) }

  connection.send("ERR {refusal.name}\n")
}

pub fn send_goodbye(socket: net.Conn, reason: listener.EndReason) {
  match reason {
    :full => _ = Net.write(socket, "ERR busy\n")
    :too_long => _ = Net.write(socket, "ERR bad\n")
    :draining | :idle | :stopped(_) | :closed | :aborted => {}
  }
}

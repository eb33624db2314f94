// Handles one of the founder's connections. She signs in, and is then sent news between the replies
// to her commands.
import server/auth_throttle
import server/config
import server/listener
import ./commands
import ./desk { Desk }
import ./lines
import ./news
import ./refusal { Refusal }
import ./reply { Reply }
import ./state { Disagreement }
import ./wire

pub fn handle_connection(edit connection: listener.Connection, tokens: config.Tokens) {
  // Nobody is shown anything or obeyed without her token.
  claim before serve(_) { auth_throttle.verify_token_text returned :valid(_) }
  claim before commands.run(_) { auth_throttle.verify_token_text returned :valid(_) }
  claim before auth_throttle.verify_token_text(_, _, accepted) { identical(accepted, tokens) }
  claim before listener.Connection.send(_, bytes) {
    wire.is_refusal(bytes) or auth_throttle.verify_token_text returned :valid(_)
  }

  claim never uses network except [
    serve,
    auth_throttle.verify_token_text,
    listener.Connection.read_line,
    listener.Connection.send,
  ]

  sign_in(edit connection, tokens) catch Refusal(refusal) {
    return wire.refuse(edit connection, refusal)
  }

  connection.send("OK\n")
  serve(edit connection)
}

fn sign_in(edit connection: listener.Connection, tokens: config.Tokens) {
  connection.mark_idle()
  line = connection.read_line(wire.max_line_size)
  token = parse_login(line) else fail Refusal.denied
  match auth_throttle.verify_token_text(connection.socket, token, tokens) {
    :valid(_) => {}
    :invalid => fail Refusal.denied
    :try_later => fail Refusal.busy
  }
}

// The token is the rest of the line, since it may have spaces in it.
fn parse_login(line: [u8]) -> Str? {
  text = (try line.utf8()).trim()
  ["LOGIN", _, ..] = text.words().list() else return none
  text.trim_prefix("LOGIN").trim()
}

unique type Session {} cleanup Desk.sign_out()

fn serve(edit connection: listener.Connection) {
  // A command is the line that she has just sent.
  claim before commands.run(line) {
    last listener.Connection.read_line_or returned some(sent) and sent == line
  }

  // She's sent only news and lists, a refusal, or the reply to the line that she has just sent. So
  // an OK comes only from a command that has succeeded.
  claim before listener.Connection.send(_, bytes) {
    wire.is_refusal(bytes)
      or lines.is_list(bytes)
      or (last commands.run returned reply
        and bytes == "{reply.last_line}\n".bytes
        and after listener.Connection.read_line_or(_, _, _, _) returned _ { commands.run called })
  }

  claim never uses network except [
    listener.Connection.read_line_or,
    listener.Connection.send,
    listener.Connection.flush,
  ]

  // She counts as signed in for as long as she's sent news.
  claim before news.Feed.catch_up(_, _) {
    Desk.sign_in.calls.size == 1 and Desk.sign_out never called
  }

  claim if fails { Desk.sign_out.calls.size == 1 }

  Desk.sign_in()
  _session = Session {}
  connection.idle_timeout = forever  // She may only listen. TCP keepalive drops a dead connection.
  var feed = news.Feed()
  loop {
    // allow(lost-edit): the feed's copy of the rules is only there to compare with.
    lines.send(edit connection, add => feed.catch_up(add))
    connection.mark_idle()
    line = connection.read_line_or(wire.max_line_size, desk.changed, () => feed.is_behind())
      else continue

    // She types by hand and has signed in, so a mistyped command doesn't close the connection.
    reply = commands.run(line) catch failure {
      match failure {
        Refusal(refusal) => Reply.refusal(refusal)
        Disagreement(shown) => Reply.refusal(:disagrees, :contradictions(shown))
      }
    }

    reply.send(edit connection)
  }
}

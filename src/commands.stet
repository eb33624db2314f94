// The founder's commands. README.md lists them.
import ./desk { Desk }
import ./refusal { Refusal }
import ./wire
import ./words { Advice }

// Returns the reply.
pub fn run(line: [u8]) -> Text {
  request = wire.split_words(line)
  match request {
    ["ANSWER", code, ..] => answer(code, parse_advice(request[2..]))
    ["ANSWER"] => fail Refusal.bad
    else => fail Refusal.unknown
  }
}

fn parse_advice(text: [Str]) -> Advice { words.parse_advice(text) else fail Refusal.bad }

fn answer(code: Str, advice: Advice) -> Text {
  if not Desk.deliver(code, advice) { fail Refusal.missing }
  "OK"
}

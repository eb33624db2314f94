// Runs the real main on questions with numbers in them.
import server/scenarios
import ./main
import ./scene { send, sign_in, teach }

with scenarios

const settings: List<Text> = [
  "FOUNDER_TOKEN={scene.token}",
  "--listen=127.0.0.1:8090",
  "--founder=127.0.0.1:7001",
  "--min-examples=3",
]

// Signs her in, and answers three budgets alike. Returns the news that comes of the last.
fn teach_chocolate() -> Text {
  expect sign_in() == ""
  for budget in [5, 18] { expect teach("budget={budget}", "chocolate") == "" }

  teach("budget=9", "chocolate")
}

// ## Looking up and striking out

test "HISTORY and FORGET take ranges in place of any of their facts, on any name" {
  scenarios.run(main.main, settings: settings, () => {
    expect teach_chocolate() == ""
    expect teach("budget=9 to=dad zip=10", "socks") == ""
    expect send("founder", "HISTORY zip:1..10 to=dad budget:9..10")
      == "PAST budget=9 to=dad zip=10 => socks\nOK 1"
    expect send("founder", "HISTORY budget:0..9 budget:6..20").ends_with("OK 2")
    expect send("founder", "FORGET budget:6..20 zip:0..99 => chocolate") == "OK 0"
    expect send("founder", "FORGET budget:6..20 => chocolate") == "OK 2"
    expect send("founder", "HISTORY")
      == "PAST budget=9 to=dad zip=10 => socks\nPAST budget=5 => chocolate\nOK 2"
  })
}

test "a malformed range is refused, and so is any from a customer" {
  scenarios.run(main.main, settings: settings, () => {
    expect teach_chocolate() == ""
    for ends in ["9..9", "9..5", "05..9", "5..", "5..1000000000"] {
      expect send("founder", "HISTORY budget:{ends}") == "ERR bad"
      expect send("founder", "FORGET budget:{ends} => chocolate") == "ERR bad"
    }

    expect send("ann", "ASK budget:5..18") == "ERR bad"
  })
}

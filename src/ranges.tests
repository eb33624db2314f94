// Runs the real main on questions with numbers in them.
import tasks
import server/scenarios { checkpoint, close, send_sigterm, start }
import ./main
import ./scene { expect_question, send, settings, sign_in, teach, with_founder, with_relay }

with scenarios

const no_numbers: List<Text> = ["--min-examples=3"]
pub const numbers: List<Text> = no_numbers + ["--numbers=age,budget"]

// Signs her in, and answers three budgets alike. Returns the news that comes of the last.
fn teach_chocolate() -> Text {
  expect sign_in() == ""
  for budget in [5, 18] { expect teach("budget={budget}", "chocolate") == "" }

  teach("budget=9", "chocolate")
}

const first_proposal = """
  RULE 1 proposed budget:5..18 => chocolate
  SUPPORT 1 3
  EXAMPLE 1 budget=5
  EXAMPLE 1 budget=18
  EXAMPLE 1 budget=9
  """

pub fn approve_chocolate() {
  expect teach_chocolate() == first_proposal
  expect send("founder", "APPROVE 1") == "OK\nRULE 1 approved budget:5..18 => chocolate"
}

// Answers these questions alike, and returns the news that comes of the last. The others have none.
fn teach_all(questions: [Text], advice: Str) -> Text {
  for question in questions[..questions.size - 1] { expect teach(question, advice) == "" }

  teach(questions[questions.size - 1], advice)
}

// ## The option

test "--numbers takes one to four different names" {
  for names in ["Age", "age,", "age,age", "a,b,c,d,e", "", ",age", "a=1", "a".repeat(63)] {
    scenarios.run(main.main, autostart: false, settings: settings(no_numbers), () => {
      since = checkpoint()
      start(settings(no_numbers + ["--numbers={names}"]))
      expect since.exit_codes() == [2]
    })
  }

  names = each("budget", "a.b,{"a".repeat(62)},7,budget")
  with_relay(no_numbers + ["--numbers={names}"], () => {
    expect teach_chocolate() == first_proposal
  })
}

test "answers from before the option count toward a range" {
  with_relay(no_numbers, () => {
    expect teach_chocolate() == ""
    expect send("founder", "RULES") == "OK 0"
    send_sigterm()
    start(settings(numbers))
    expect sign_in() == first_proposal
  })
}

// ## Proposals

test "a wider range is a new proposal, which needs enough new answers" {
  with_relay(numbers, () => {
    approve_chocolate()
    expect teach_all(["budget=3", "budget=19", "budget=2"], "chocolate") == """
      RULE 2 proposed budget:2..19 => chocolate
      SUPPORT 2 6
      EXAMPLE 2 budget=2
      EXAMPLE 2 budget=19
      EXAMPLE 2 budget=3
      """
    expect send("founder", "RULES") == """
      RULE 1 approved budget:5..18 => chocolate
      RULE 2 proposed budget:2..19 => chocolate
      OK 2
      """
  })
}

test "a range goes by the answers that meet the other conditions" {
  with_founder(numbers, () => {
    expect teach("budget=30 likes=art", "a book") == ""
    expect teach("budget=90 likes=golf", "a round of golf") == ""
    _ = teach_all([20, 40, 25].map(budget => "budget={budget} likes=golf"), "golf balls")
    expect send("founder", "RULES")
      == "RULE 1 proposed budget:20..40 likes=golf => golf balls\nOK 1"
  })
}

test "a tie goes to no range, an answer counts once, and a postcode isn't an amount" {
  with_founder(numbers, () => {
    _ = teach_all(["age=50 to=dad", "age=60 to=dad", "age=70 to=dad"], "socks")
    expect teach_all(["budget=5 budget=9", "budget=18"], "chocolate") == ""
    expect teach_all(["zip=10", "zip=20", "zip=30"], "tea") == ""
    expect send("founder", "RULES") == "RULE 1 proposed to=dad => socks\nOK 1"
  })
}

// The examples that she's shown for a rule that these answers lead to, once they're all in.
fn examples_after(questions: [Text]) -> List<Text> {
  var news = ""
  with_founder(numbers, () => {
    for question in questions { _ = teach(question, "tea") }

    news = sign_in("phone")
  })

  news.lines().filter_map(line => line.strip_prefix("EXAMPLE 1 ")).map(line => copy line)
}

test "the examples are the latest at each end, then the latest others, and none comes twice" {
  expect examples_after([
    "age=5 n=1", "age=9 n=2", "age=7", "age=9 n=3", "age=5 n=4", "age=6", "age=8",
  ]) == ["age=5 n=4", "age=9 n=3", "age=8"]
  expect examples_after(["age=5 n=1", "age=9", "age=5 n=2"]) == ["age=5 n=2", "age=9", "age=5 n=1"]
  expect examples_after(["age=5", "age=9", "age=5"]) == ["age=5", "age=9"]
  expect examples_after(["age=9", "age=5 age=9", "age=6", "age=7"])
    == ["age=5 age=9", "age=7", "age=6"]
}

// ## Approved ranges

test "a range answers just the numbers inside it, even after a start without the option" {
  with_relay(numbers, () => {
    approve_chocolate()
    for question in ["budget=5", "budget=10", "budget=18 to=dad", "budget=12 budget=90"] {
      expect send("ann", "ASK {question}") == "ADVICE chocolate"
    }

    for value in ["4", "19", "100", "010", "9.99", "5..18"] {
      _ = expect_question("customer-{value}", "new", "budget={value}")
    }

    _ = expect_question("bo", "new", "age=10")
    expect send("ann", "ASK budget:5..18") == "ERR bad"

    close("teacher")
    send_sigterm()
    start(settings(no_numbers))
    expect send("cy", "ASK budget=10") == "ADVICE chocolate"
    _ = sign_in()
    expect teach_all(["age=3", "age=6", "age=9"], "a kite") == ""
  })
}

test "a contradiction stops all of a range, and what's left may be proposed" {
  with_relay(numbers, () => {
    expect teach_chocolate() == first_proposal
    expect teach("budget=7", "chocolate") == ""
    expect teach_all(["age=3", "age=6", "age=9"], "a kite")
      .starts_with("RULE 2 proposed age:3..9 => a kite\n")
    for id in [1, 2] { expect send("founder", "APPROVE {id}").starts_with("OK") }

    code = expect_question("ann", "conflict", "age=4 budget=10")
    expect send("founder", "ANSWER {code} a kite")
      .lines()
      .has("RULE 3 proposed budget:5..9 => chocolate")
    expect send("founder", "RULES") == """
      RULE 1 suspended budget:5..18 => chocolate
      RULE 2 approved age:3..9 => a kite
      RULE 3 proposed budget:5..9 => chocolate
      OK 3
      """
    expect send("founder", "APPROVE 1") == "PAST age=4 budget=10 => a kite\nERR disagrees"
    _ = expect_question("bo", "new", "budget=18")
  })
}

test "a range that she rejected needs new answers before a wider one is proposed" {
  with_relay(numbers, () => {
    expect teach_chocolate() == first_proposal
    expect send("founder", "REJECT 1") == "OK\nRULE 1 rejected budget:5..18 => chocolate"
    expect teach_all(["budget=6", "budget=7", "budget=8"], "chocolate") == ""
    expect teach("budget=20", "chocolate").starts_with("RULE 2 proposed budget:5..20 => chocolate")
  })
}

// ## Looking up and striking out

test "if she strikes out an end as a range is found, no proposal is left that reaches it" {
  with_founder(numbers, () => {
    expect teach_all(["budget=5", "budget=18"], "chocolate") == ""
    code = expect_question("ann", "new", "budget=9")
    _ = sign_in("phone")
    simulate(only: [], () => {
      _ = tasks.all(
        () => send("founder", "ANSWER {code} chocolate"),
        () => send("phone", "FORGET budget:10..20 => chocolate"),
      )
    })

    expect sign_in("laptop") == ""
    expect send("laptop", "HISTORY").ends_with("OK 2")
  })
}

test "striking out a range's end withdraws its proposal" {
  with_relay(numbers, () => {
    expect teach_chocolate() == first_proposal
    expect send("founder", "HISTORY budget:6..100")
      == "PAST budget=9 => chocolate\nPAST budget=18 => chocolate\nOK 2"
    expect send("founder", "FORGET budget:10..20 => chocolate")
      == "OK 1\nRULE 1 withdrawn budget:5..18 => chocolate"
    expect send("founder", "RULES") == "OK 0"
  })
}

test "HISTORY and FORGET take ranges in place of any of their facts, on any name" {
  with_relay(no_numbers, () => {
    expect teach_chocolate() == ""
    expect teach("budget=9 to=dad zip=10", "socks") == ""
    expect send("founder", "HISTORY zip:1..10 to=dad budget:9..10")
      == "PAST budget=9 to=dad zip=10 => socks\nOK 1"
    expect send("founder", "HISTORY budget:0..9 budget:6..20").ends_with("OK 2")
    expect send("founder", "FORGET budget:6..20 zip:0..99 => chocolate") == "OK 0"
    expect send("founder", "FORGET budget:6..20 => chocolate") == "OK 2"
    expect send("founder", "HISTORY")
      == "PAST budget=9 to=dad zip=10 => socks\nPAST budget=5 => chocolate\nOK 2"
  })
}

test "a malformed range is refused, and so is any from a customer" {
  with_relay(no_numbers, () => {
    expect teach_chocolate() == ""
    for ends in ["9..9", "9..5", "05..9", "5..", "5..1000000000"] {
      expect send("founder", "HISTORY budget:{ends}") == "ERR bad"
      expect send("founder", "FORGET budget:{ends} => chocolate") == "ERR bad"
    }

    expect send("ann", "ASK budget:5..18") == "ERR bad"
  })
}

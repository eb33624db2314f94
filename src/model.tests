// Runs generated sessions on the real main and on a plain model, which is written from README.md
// and NOTES.md. The model takes the relay's proposals as they come, and only checks that they fit.
import server/scenarios { close, power_loss, send_sigterm, start }
import ./samples { FactSet, Gift, spell }
import ./scene { receive, send, teach, with_relay }

with scenarios

// A position in a list, which wraps around.
type Pick = Int where 0 <= it <= 5

type Action =
  | ask(FactSet)
  | answer(Pick, Gift)
  | teach(FactSet, Gift)  // A customer asks, and she answers if it comes to her.
  | approve(Pick)
  | reject(Pick)
  | write(Pattern)
  | write_again(Pick)  // She writes a rule that has or had this number.
  | forget(FactSet, Gift)
  | forget_range(Span, Gift)
  | ask_while_away(FactSet)
  | restart
  | lose_power

type Actions = List<Action> where it.size <= 24

// The facts are f=0 to f=3, so these are all the ranges.
table Span    | low: Int | high: Int {
  from_0_to_1 | 0        | 1
  from_0_to_2 | 0        | 2
  from_0_to_3 | 0        | 3
  from_1_to_2 | 1        | 2
  from_1_to_3 | 1        | 3
  from_2_to_3 | 2        | 3
}

type Scope = all_of(FactSet) | range(Span)
data Pattern { scope: Scope, gift: Gift }
data Said { set: FactSet, gift: Gift }
type Standing = proposed | approved | suspended | rejected | withdrawn
data Known { rule: Pattern, standing: Standing }

// `checks` has the positions of the rules that it's a sample of.
data Waiting { customer: Text, set: FactSet, why: Text, checks: List<Int> }

type Model {
  answers: List<Said> = [],
  rules: List<Known> = [],  // Rule n is at n - 1.
  due: Set<Int> = Set(),    // The rules whose next case is a check, since every second one is.
  waiting: List<Waiting> = [],
  is_signed_in: Bool = false,
  has_numbers: Bool,
  customers: Int = 0,

  // What the news has told her.
  shown_rules: Map<Int, Text> = Map(),
  shown_questions: List<(Text, Text)> = [],
}

fn has_number(set: FactSet, number: Int) -> Bool { ((set >> number) & 1) == 1 }

fn covers(rule: Pattern, set: FactSet) -> Bool {
  match rule.scope {
    :all_of(facts) => (set & facts) == facts
    :range(span) => [0, 1, 2, 3].any(n => has_number(set, n) and span.low <= n <= span.high)
  }
}

fn contradicts(answer: Said, rule: Pattern) -> Bool {
  covers(rule, answer.set) and answer.gift != rule.gift
}

fn gives(rule: Pattern, answer: Said) -> Bool {
  covers(rule, answer.set) and answer.gift == rule.gift
}

fn written(rule: Pattern) -> Text {
  match rule.scope {
    :all_of(facts) => "{spell(facts)} => {rule.gift.name}"
    :range(span) => "f:{span.low}..{span.high} => {rule.gift.name}"
  }
}

fn every_pattern() -> List<Pattern> {
  scopes = List.filled_by(15, i => Scope.all_of(i + 1)) + Span.all.map(span => Scope.range(span))
  scopes.flat_map(scope => Gift.all.map(gift => Pattern { scope, gift }))
}

fn Model.in_force(self, set: FactSet) -> List<Int> {
  List
    .filled_by(@rules.size, i => i)
    .filter(i => @rules[i].standing is :approved and covers(@rules[i].rule, set))
}

fn Model.advice(self, set: FactSet) -> Gift? {
  gifts = @in_force(set).map(i => @rules[i].rule.gift)
  first = try gifts.first()
  if gifts.all(gift => gift == first) { first } else { none }
}

fn Model.stop(edit self, is_outdated: fn(Pattern) -> Bool) {
  for edit known in @rules {
    if not is_outdated(known.rule) { continue }
    if known.standing is :proposed { known.standing = :withdrawn }
    if known.standing is :approved { known.standing = :suspended }
  }
}

// ## What she sees

fn past_lines(answers: [Said]) -> Text {
  latest = answers.reversed().first_items(20)
  latest.map(answer => "PAST {spell(answer.set)} => {answer.gift.name}\n").join("")
}

fn Model.disagreement(self, rule: Pattern) -> Text {
  "{past_lines(@answers.filter(answer => contradicts(answer, rule)))}ERR disagrees"
}

// Takes in the news among these lines, and returns the others.
fn Model.hear(edit self, text: Str) -> Text {
  var reply = List<Text>()
  for line in text.lines() {
    parts = line.words().list()
    match parts {
      ["QUESTION", code, ..] => @shown_questions.push((code, parts[2..].join(" ")))
      ["CLOSED", code] => @shown_questions.retain(shown => shown.0 != code)
      ["RULE", number, ..] =>
        @shown_rules[number.to_int() else panic("no number")] = parts[2..].join(" ")
      ["SUPPORT" | "EXAMPLE", ..] => {}
      else => reply.push(line)
    }
  }

  reply.join("\n")
}

fn Model.command(edit self, line: Str) -> Text { @hear(send("founder", line)) }

fn Model.sign_in(edit self) {
  @shown_rules.retain((_, shown) => shown.starts_with("withdrawn"))
  @shown_questions = []
  @is_signed_in = true
  expect @hear(scene.sign_in()) == ""
}

// Adds the rules that have just been proposed, which have to agree with all of her answers.
fn Model.adopt_proposals(edit self) {
  while @shown_rules.get(@rules.size + 1) is some(shown) {
    rule = every_pattern().first_where(each => shown == "proposed {written(each)}")
      else panic("it isn't a proposal")
    expect @answers.any(answer => gives(rule, answer))
    expect not @answers.any(answer => contradicts(answer, rule))
    expect @has_numbers or rule.scope is :all_of(_)
    @rules.push(Known { rule, standing: :proposed })
  }
}

// ## Actions

// Returns whether the question went to her.
fn Model.ask(edit self, set: FactSet) -> Bool {
  @customers += 1
  customer = "customer-{@customers}"
  reply = send(customer, "ASK {spell(set)}")
  rules = @in_force(set)
  if @advice(set) is some(gift) {
    is_check = @is_signed_in
      and rules.any(i => @due.has(i) and not @waiting.any(other => other.checks.has(i)))
    if not is_check {
      expect reply == "ADVICE {gift.name}"
      @due.extend(rules)
      return false
    }

    @due.retain(i => not rules.has(i))
    @waiting.push(Waiting { customer, set, why: "check", checks: rules })
  } else {
    why = if rules.is_empty() { "new" } else { "conflict" }
    @waiting.push(Waiting { customer, set, why, checks: [] })
  }

  expect reply == ""
  if @is_signed_in { expect @hear(receive("founder")) == "" }
  true
}

fn Model.answer(edit self, position: Int, gift: Gift) {
  asker = @waiting.remove(position)
  expect @command("ANSWER {@shown_questions[position].0} {gift.name}") == "OK"
  expect receive(asker.customer) == "ADVICE {gift.name}"

  answer = Said { set: asker.set, gift }
  @answers.push(answer)
  @stop(rule => contradicts(answer, rule))
}

fn Model.decide(edit self, position: Int, standing: Standing) {
  verb = if standing is :approved { "APPROVE" } else { "REJECT" }
  reply = @command("{verb} {position + 1}")
  if position == @rules.size or @rules[position].standing is :withdrawn {
    expect reply == "ERR missing"
  } else if standing is :approved and @answers.any(a => contradicts(a, @rules[position].rule)) {
    expect reply == @disagreement(@rules[position].rule)
  } else {
    expect reply == "OK"
    @rules[position].standing = standing
  }
}

fn Model.write(edit self, rule: Pattern) {
  reply = @command("WRITE {written(rule)}")
  listed = @rules.find_where(known => known.rule == rule and known.standing is not :withdrawn)
  if @answers.any(answer => contradicts(answer, rule)) {
    expect reply == @disagreement(rule)
  } else if listed is some(position) {
    expect reply == "OK {position + 1}"
    @rules[position].standing = :approved
  } else {
    @rules.push(Known { rule, standing: :approved })
    expect reply == "OK {@rules.size}"
  }
}

fn Model.forget(edit self, pattern: Pattern) {
  outdated = @answers.filter(answer => gives(pattern, answer))
  expect @command("FORGET {written(pattern)}") == "OK {outdated.size}"
  @answers.retain(answer => not gives(pattern, answer))
  @stop(rule => outdated.any(answer => gives(rule, answer)))
}

// The rules take over each waiting question that they can, apart from checks while she's there.
fn Model.settle(edit self) {
  for asker in replace(edit @waiting, []) {
    if @advice(asker.set) is some(gift) and not (asker.why == "check" and @is_signed_in) {
      expect receive(asker.customer) == "ADVICE {gift.name}"
    } else {
      expect receive(asker.customer) == ""
      @waiting.push(asker)
    }
  }
}

fn Model.start_again(edit self) {
  start([])
  @waiting = []
  @sign_in()
}

fn Model.act(edit self, action: Action) {
  match action {
    :ask(set) => _ = @ask(set)
    :answer(pick, gift) => if not @waiting.is_empty() { @answer(pick % @waiting.size, gift) }
    :teach(set, gift) => if @ask(set) { @answer(@waiting.size - 1, gift) }
    :approve(pick) => @decide(pick % (@rules.size + 1), :approved)
    :reject(pick) => @decide(pick % (@rules.size + 1), :rejected)
    :write(rule) => @write(rule)
    :write_again(pick) => @write(@rules[pick % @rules.size].rule)
    :forget(set, gift) => @forget(Pattern { scope: :all_of(set), gift })
    :forget_range(span, gift) => @forget(Pattern { scope: :range(span), gift })
    :ask_while_away(set) => {
      close("founder")
      @is_signed_in = false
      @settle()
      _ = @ask(set)
      @sign_in()
    }
    :restart => {
      send_sigterm()
      @start_again()
    }
    :lose_power => {
      power_loss()
      @start_again()
      for i, known in @rules {
        if known.standing is not :proposed { @due.add(i) }
      }
    }
  }

  @settle()
  @compare()
}

fn Model.compare(edit self) {
  expect @command("HISTORY") == "{past_lines(@answers)}OK {@answers.size}"

  @adopt_proposals()
  expect @shown_rules.size == @rules.size
  for i, known in @rules {
    expect @shown_rules.get(i + 1) == "{known.standing.name} {written(known.rule)}"
    if known.standing is :proposed and known.rule.scope is :range(span) {
      for end in [span.low, span.high] {
        expect @answers.any(answer => has_number(answer.set, end))
      }
    }
  }

  expect @shown_questions.map(shown => shown.1)
    == @waiting.map(asker => "{asker.why} {spell(asker.set)}")
}

// Approves "f=0 => socks" and "f=1 => tea", so that checks and conflicts come early.
const opening: List<Action> = [:teach(1, :socks), :teach(2, :tea), :approve(0), :approve(1)]

// The same with "f:0..1 => socks" and "f:2..3 => tea". Here a proposal needs two examples, or each
// number would get a rule of its own first.
const opening_with_ranges: List<Action> = [
  :teach(1, :socks),
  :teach(2, :socks),
  :teach(4, :tea),
  :teach(8, :tea),
  :approve(0),
  :approve(1),
]

fn play(actions: [Action], has_numbers: Bool = false) {
  options: List<Text> = ["--wait=1h", "--check-every=2"]
  learning: List<Text> = if has_numbers {
    ["--min-examples=2", "--numbers=f"]
  } else {
    ["--min-examples=1"]
  }

  first = if has_numbers { opening_with_ranges } else { opening }
  with_relay(options + learning, () => {
    var model = Model { has_numbers }
    model.sign_in()
    for action in first + actions { model.act(action) }
  })
}

test "the relay agrees with a plain model" (actions: Actions) {
  set_time_limit(120s)
  play(actions)
}

test "the relay agrees with a plain model when its rules have ranges" (actions: Actions) {
  set_time_limit(120s)
  play(actions, has_numbers: true)
}

test "the relay agrees with the model through a conflict, a check and a change of mind" {
  play([
    :ask(3),
    :ask(1),
    :ask(1),
    :ask(1),
    :ask(5),
    :ask_while_away(1),
    :ask(1),
    :answer(1, :tea),
    :approve(0),
    :reject(0),
    :forget(1, :tea),
    :approve(0),
    :ask(3),
    :lose_power,
    :teach(3, :socks),
    :forget(1, :socks),
    :ask(1),
    :approve(1),
  ])
}

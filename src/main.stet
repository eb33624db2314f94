// curtain --listen HOST:PORT --founder HOST:PORT [--data DIR]
//
// Relays customers' questions to the founder. README.md has the protocol. Her token comes from
// FOUNDER_TOKEN.
import cli
import net
import serving
import system
import tasks
import server/config
import server/listener
import server/saved_state
import ./changes
import ./commands
import ./counts
import ./customer
import ./desk { Desk }
import ./entrance
import ./founder
import ./learning
import ./retries
import ./sampling
import ./state { database }
import ./wire
import ./words { Name }

// What's saved changes only by her commands, the retries of her answers and the search's proposals.
claim never uses saved_state.Database.change except [changes.save]
claim never uses changes.save except [commands.run, retries.retry, learning.run]
claim never uses commands.run except [founder.handle_connection]

// The claims on these three functions cover every way that a question is filed or answered.
claim never uses Desk.submit except [customer.ask]
claim never uses Desk.sample except [customer.ask]
claim never uses Desk.leave except [customer.ask]
claim never uses Desk.begin_save except [commands.answer]
claim never uses Desk.begin_retry except [retries.retry]
claim never uses Desk.deliver except [commands.answer, retries.retry]

type Count = Int where it >= 1
type Patience = Duration where it > 0s

type Names = Text
  where parse_names(it) is not none, "must be one to four different names, such as age,budget"

const max_names = 4

fn parse_names(text: Str) -> List<Name>? {
  var names = List<Name>()
  for word in text.split(',') {
    name = try Name.of(word)
    if names.has(name) or names.size == max_names { return none }
    names.push(name)
  }

  names
}

data Options is cli.Cli {
  listen: net.Address,                  // where customers connect
  founder: net.Address,                 // where the founder connects
  data: cli.File?,                      // the folder that holds what was learned (data by default)
  min_examples: Count = 5,              // how many answers a proposal needs
  numbers: Names?,                      // the facts that get ranges, such as age,budget
  check_every: sampling.Interval = 10,  // one in this many of a rule's cases goes to her
  wait: Patience = 2m,                  // how long a customer waits for the founder
}

// The exit code is 2 for a bad setting, 3 if the data is in use, 4 if it's damaged, and 1 for any
// other failure.
fn main() {
  system.private_file_modes()
  options = cli.read<Options>("curtain")
  tokens = config.token_from_env("FOUNDER_TOKEN", "founder")
  data: Path = options.data?.path() else "data"
  with saved_state.Store = database.open_in(data, saved_state.Options {}),
      Desk = desk.new(options.check_every, counts.resume(data, database.state())) {
    database.upkeep().run(() => {
      _ = tasks.all(() => serve_customers(options), () => serve_founder(options, tokens))
      retries.save_contradictions()
      counts.save(data, Desk.streaks())
    })
  }
}

fn serve_customers(options: Options) {
  policy = customer.Policy { patience: options.wait }
  _serving = serving.begin()
  socket = net.listen(options.listen.host, options.listen.port) catch e {
    Log.line("{e}")
    tasks.quit(1)
  }

  port = LocalPort.of_conn(socket) else options.listen.port.number()
  Console.line("customers connect to {options.listen.line_with_port(port)}")
  listener.serve_on(
    socket,
    wire.options,
    () => entrance.accept(socket),
    connection => customer.handle_connection(edit connection, policy),
    wire.send_goodbye,
    background: retries.run,
  )
}

// She has a port of her own, so that it can be kept off the public network, and so that a crowd of
// customers can't lock her out.
fn serve_founder(options: Options, tokens: config.Tokens) {
  numbers = if options.numbers is some(names) {
    parse_names(names) else panic("they were checked")
  } else {
    []
  }

  has_listened = listener.serve(
    options.founder.host,
    options.founder.port,
    wire.options,
    port => Console.line("the founder connects to {options.founder.line_with_port(port)}"),
    connection => founder.handle_connection(edit connection, tokens),
    wire.send_goodbye,
    background: () => learning.run(options.min_examples, numbers),
  )
  if not has_listened { tasks.quit(1) }
}

// curtain --listen HOST:PORT
//
// Relays customers' questions to the founder. README.md has the protocol.
import cli
import net
import system
import tasks
import server/listener
import ./customer
import ./desk { Desk }
import ./wire

type Patience = Duration where it > 0s

data Options is cli.Cli {
  listen: net.Address,  // where customers connect
  wait: Patience = 2m,  // how long a customer waits for the founder
}

// The exit code is 2 for a bad option, and 1 for any other failure.
fn main() {
  system.private_file_modes()
  options = cli.read<Options>("curtain")
  with Desk = desk.new() { serve_customers(options) }
}

fn serve_customers(options: Options) {
  policy = customer.Policy { patience: options.wait }
  has_listened = listener.serve(
    options.listen.host,
    options.listen.port,
    wire.options,
    port => Console.line("customers connect to {options.listen.line_with_port(port)}"),
    connection => customer.handle_connection(edit connection, policy),
    wire.send_goodbye,
  )
  if not has_listened { tasks.quit(1) }
}

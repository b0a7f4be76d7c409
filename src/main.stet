// workbench --listen HOST:PORT
//
// A quantum simulator that hands out qubits as remote handles. README.md describes its protocol.

import cli
import net
import tasks
import server/listener
import ./lab { Shared }
import ./memory
import ./talk
import ./workers

data Options is cli.Cli {
  listen: net.Address,  // where clients connect
}

// The exit code is 2 for a bad option, and 1 for any other failure.
fn main() {
  Options { listen: address } = cli.read<Options>("workbench")
  with Shared = lab.new(),
      memory.Turnstile = memory.new_turnstile(),
      memory.Ledger = memory.new_ledger() {
    has_listened = listener.serve(
      address.host,
      address.port,
      talk.options,
      port => Console.line("listening on {address.line_with_port(port)}"),
      connection => talk.handle_connection(edit connection),
      talk.send_goodbye,
      background: workers.serve,
    )
    if not has_listened { tasks.quit(1) }
  }
}

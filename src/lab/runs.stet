// What only runs do: they stream their tallies, and can be stopped.
part of lab

const tally_interval = 100ms

fn Lab.stream_tally(edit self, edit tx: Tx, ticket: Ticket, run: Run) {
  call = @calls.at(ticket)
  now = Clock.monotonic()
  has_news = call.operation is :trials(before) and before.tally.completed < run.tally.completed
  is_due = has_news and now >= call.next_tally_at

  // Tallies are cumulative, so a client that's behind with its reading loses nothing by a skip.
  if is_due and call.caller is some(caller) and not @has_replies(caller.client) {
    @tell(edit tx, caller, :tally(run.tally, :running))
    @calls.at_to_edit(ticket).next_tally_at = now + tally_interval
  }
}

// A stop is for every run that touches a group as it arrives, whoever sent it and whether or not it
// has begun.
pub data Stop { qubits: List<Uuid>, up_to: Ticket }

pub fn Lab.stop_for(self, handle: Uuid) -> Stop? {
  Stop { qubits: (try @qubits.get(handle)).group.qubits, up_to: @last_issued }
}

// Ends the earliest of the stop's runs, up to `most` of them, and returns how many.
pub fn Lab.stop_runs(edit self, edit tx: Tx, stop: Stop, most: Size = part_size) -> Size {
  for stopped in 0..most {
    earliest = stop.qubits.filter_map(qubit => @run_lines.first(qubit)).min() else return stopped
    if earliest > stop.up_to { return stopped }
    :trials(run) = @calls.at(earliest).operation else panic("that call isn't a run")
    @finish(edit tx, earliest, :unchanged(:tally(run.tally, :stopped)))
  }

  most
}

import ./one_table { Wire, handle, qubit_count }

type Step = enter(List<Wire>) | exit(choice: u8)

// Returns the calls that name any of these qubits, earliest first.
fn Lines.all(self, qubits: [Uuid]) -> List<Ticket> {
  var tickets = Set<Ticket>()
  for qubit in qubits {
    var next = @first(qubit)
    while next is some(ticket) {
      tickets.add(ticket)
      next = @places.at((qubit, ticket)).behind
    }
  }

  tickets.keys().sorted()
}

test "the lines agree with a plain list of calls, and leave nothing behind" (
  steps: List<Step>,
  asked: List<Wire>,
) {
  var lines = Lines(), calls = List<(Ticket, List<Uuid>)>()
  qubits = asked.map(wire => handle(wire))
  for at, step in steps {
    match step {
      :enter(wires) => {
        named = wires.map(wire => handle(wire))
        lines.enter(Ticket(at + 1), named)
        calls.push((Ticket(at + 1), named))
      }
      :exit(choice) => if not calls.is_empty() {
        (ticket, named) = calls.remove(Int(choice) % calls.size)
        lines.exit(ticket, named)
      }
    }

    expected = calls.filter(call => call.1.any(qubit => qubits.has(qubit))).map(call => call.0)
    expect lines.all(qubits) == expected
  }

  for (ticket, named) in calls { lines.exit(ticket, named) }
  expect lines.ends.is_empty() and lines.places.is_empty()
}

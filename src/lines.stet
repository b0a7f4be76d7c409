// The order of unfinished calls. Each call stands in a line for every qubit that it names.
//
// The lines belong to qubits and not to groups, because groups merge and split while calls wait.
import shared_state { KeyQueue, Table, Visitor }
import uuid { Uuid }

// A call's place in the order of arrival.
pub type Ticket = distinct Int

pub type Lines { by_qubit: Table<Uuid, KeyQueue<Ticket>> = Table(), issued: Int = 0 }

pub fn Lines.new() -> Lines { Lines {} }

pub fn Lines.visit_tables(edit self, edit visitor: Visitor) {
  @by_qubit.visit_with_rows(edit visitor, visit_line)
}

fn visit_line(edit line: KeyQueue<Ticket>, edit visitor: Visitor) { line.visit(edit visitor) }

pub fn Lines.enter(edit self, qubits: [Uuid]) -> Ticket {
  @issued += 1
  for qubit in qubits {
    @by_qubit.get_or_insert(qubit, KeyQueue()).push_back(Ticket(@issued))
  }

  Ticket(@issued)
}

pub fn Lines.exit(edit self, ticket: Ticket, qubits: [Uuid]) {
  for qubit in qubits {
    edit line = @by_qubit.at_to_edit(qubit)
    line.remove(ticket)
    if line.is_empty() { @by_qubit.remove(qubit) }
  }
}

// Returns the earliest call that names this qubit.
pub fn Lines.first(self, qubit: Uuid) -> Ticket? { (try @by_qubit.get(qubit)).first() }

// Returns the calls that name any of these qubits, earliest first.
pub fn Lines.all(self, qubits: [Uuid]) -> List<Ticket> {
  Set.of(qubits.flat_map(qubit => @by_qubit.get(qubit)?.keys() else [])).keys().sorted()
}

// Whether an earlier call names any of these qubits.
pub fn Lines.is_behind(self, ticket: Ticket, qubits: [Uuid]) -> Bool {
  qubits.any(qubit => @first(qubit) is some(first) and first < ticket)
}

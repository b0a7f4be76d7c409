// The state that all connections share. A change runs on a draft, so if it fails or panics, the
// state stays as it was and the other connections carry on.
import shared_state { SharedState, Table, Visitor }
import uuid { Uuid }
import ./group { Group }
import ./job { Job }
import ./limits { max_qubits_per_client }
import ./register { Register }
import ./reply { Answer, Refusal }
import ./request { Operation }

pub shared port Shared = SharedState<Lab>

pub type ClientId = distinct Int

type Client { qubit_count: Size = 0 }

// All the qubits of a group point to the same table.
type Qubit { owner: ClientId, group: Frozen<Group> }

pub type Lab {
  clients: Table<ClientId, Client> = Table(),
  qubits: Table<Uuid, Qubit> = Table(),
  clients_seen: Int = 0,
}

fn Lab.visit_tables(edit self, edit visitor: Visitor) {
  @clients.visit(edit visitor)
  @qubits.visit(edit visitor)
}

pub fn new() -> SharedState<Lab> { shared_state.new(Lab {}, Lab.visit_tables) }

pub fn Lab.join(edit self) -> ClientId {
  @clients_seen += 1
  @clients.put(ClientId(@clients_seen), Client {})
  ClientId(@clients_seen)
}

pub fn Lab.leave(edit self, client: ClientId) {
  for handle in @qubits.keys_where((_, qubit) => qubit.owner == client) {
    _ = @operate(:free(handle), Random.bytes(8).load_le64(0))
  }

  @clients.remove(client)
}

// Makes a qubit for each handle, or none if they don't all fit in the client's quota.
pub fn Lab.create(edit self, owner: ClientId, handles: [Uuid]) -> Answer {
  edit client = @clients.at_to_edit(owner)
  if client.qubit_count + handles.size > max_qubits_per_client { return :refused(:too_many_qubits) }
  client.qubit_count += handles.size
  for handle in handles {
    @qubits.put(handle, Qubit { owner, group: Frozen.of(Group.certain(handle, false)) })
  }

  :created(copy handles)
}

pub fn Lab.operate(edit self, operation: Operation, seed: u64) -> Answer {
  register = @gather(operation.qubits()) catch refusal { return :refused(refusal) }
  outcome = Job { operation, register, seed }.run()
  for group in outcome.changed {
    for handle in group.qubits { @qubits.at_to_edit(handle).group = group }
  }

  if operation is :free(handle) {
    @clients.at_to_edit(@qubits.at(handle).owner).qubit_count -= 1
    @qubits.remove(handle)
  }

  outcome.answer
}

// Returns a working copy of the groups that these qubits are in.
fn Lab.gather(self, handles: [Uuid]) -> Register fails Refusal {
  var groups = List<Frozen<Group>>(), seen = Set<Uuid>()
  for handle in handles {
    if seen.has(handle) { continue }
    qubit = @qubits.get(handle) else fail Refusal.unknown_qubit(handle)
    seen.extend(qubit.group.qubits)
    groups.push(qubit.group)
  }

  Register(groups) catch e { fail Refusal.too_large(e.qubit_count) }
}

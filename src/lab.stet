// The state that all connections share. A change runs on a draft, so if it fails or panics, the
// state stays as it was and the other connections carry on.
import shared_state { SharedState, Table, Visitor }
import uuid { Uuid }
import ./limits { max_qubits_per_client }
import ./reply { Answer }

pub shared port Shared = SharedState<Lab>

pub type ClientId = distinct Int

type Client { qubit_count: Size = 0 }
type Qubit { owner: ClientId }

pub type Lab {
  clients: Table<ClientId, Client> = Table(),
  qubits: Table<Uuid, Qubit> = Table(),
  clients_seen: Int = 0,
}

fn Lab.visit_tables(edit self, edit visitor: Visitor) {
  @clients.visit(edit visitor)
  @qubits.visit(edit visitor)
}

pub fn new() -> SharedState<Lab> { shared_state.new(Lab {}, Lab.visit_tables) }

pub fn Lab.join(edit self) -> ClientId {
  @clients_seen += 1
  @clients.put(ClientId(@clients_seen), Client {})
  ClientId(@clients_seen)
}

pub fn Lab.leave(edit self, client: ClientId) {
  @clients.remove(client)
  @qubits.retain((_, qubit) => qubit.owner != client)
}

// Makes a qubit for each handle, or none if they don't all fit in the client's quota.
pub fn Lab.create(edit self, owner: ClientId, handles: [Uuid]) -> Answer {
  edit client = @clients.at_to_edit(owner)
  if client.qubit_count + handles.size > max_qubits_per_client { return :refused(:too_many_qubits) }
  client.qubit_count += handles.size
  for handle in handles { @qubits.put(handle, Qubit { owner }) }
  :created(copy handles)
}

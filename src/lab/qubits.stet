// The store of qubits, and of the tables that their groups share.
part of lab

// Makes a qubit for each handle, or none if they don't all fit in the client's quota.
pub fn Lab.create(edit self, owner: ClientId, handles: [Uuid]) -> Answer {
  require every handle in handles { not @qubits.has(handle) }

  edit client = @clients.at_to_edit(owner)
  if client.qubit_count + handles.size > max_qubits_per_client { return :refused(:too_many_qubits) }
  client.qubit_count += handles.size
  for handle in handles {
    @qubits.put(handle, Qubit { owner, group: Frozen.of(Group.certain(handle, false)) })
  }

  :created(copy handles)
}

// Whether each qubit of these groups is now in one of them, and every other qubit is as it was.
spec fn Lab.has_stored(self, before: Lab, groups: [Frozen<Group>], freed: Uuid?) -> Bool {
  every handle: Uuid {
    if freed == handle {
      not @qubits.has(handle)
    } else if any group in groups { group.qubits.has(handle) } {
      @qubits.get(handle) is some(qubit)
        and any group in groups { group.qubits.has(handle) and identical(qubit.group, group) }
    } else {
      identical(@qubits.get(handle), before.qubits.get(handle))
    }
  }
}

fn Lab.store(edit self, groups: [Frozen<Group>], freed: Uuid?) {
  claim @has_stored(old self, groups, freed)

  for at, group in groups {
    invariant @has_stored(old self, groups[..at], none)

    @store_group(group)
  }

  if freed is some(handle) {
    if edit @clients.get_to_edit(@qubits.at(handle).owner) is some(owner) { owner.qubit_count -= 1 }
    @qubits.remove(handle)
  }
}

fn Lab.store_group(edit self, group: Frozen<Group>) {
  // Changing a qubit that a call with its turn names could put that call behind an earlier one.
  require every handle in group.qubits {
    not (@lines.first(handle) is some(first) and @calls.at(first).has_turn)
  }

  require every handle in group.qubits {
    not (@run_lines.first(handle) is some(first) and @calls.at(first).has_turn)
  }

  require every handle in group.qubits { group.version > @qubits.at(handle).group.version }

  claim every handle in group.qubits {
    @qubits.get(handle) is some(it) and identical(it.group, group)
  }

  claim every other: Uuid {
    group.qubits.has(other) or identical(@qubits.get(other), (old @qubits).get(other))
  }

  for at, handle in group.qubits {
    invariant every done in group.qubits[..at] {
      @qubits.get(done) is some(it) and identical(it.group, group)
    }

    invariant every other: Uuid {
      group.qubits.has(other) or identical(@qubits.get(other), (old @qubits).get(other))
    }

    @qubits.at_to_edit(handle).group = group
  }
}

// Returns these qubits, and all that share a group with one of them.
fn Lab.reach(self, handles: [Uuid]) -> List<Uuid> {
  claim every other: Uuid {
    result.has(other) == any mine in handles { is_grouped_with(@qubits, mine, other) }
  }

  var reached = Set<Uuid>()
  for at, handle in handles {
    invariant every other: Uuid {
      reached.has(other) == any mine in handles[..at] { is_grouped_with(@qubits, mine, other) }
    }

    reached.add(handle)
    if @qubits.get(handle) is some(qubit) { reached.extend(qubit.group.qubits) }
  }

  reached.keys()
}

// Returns the groups that these qubits are in.
fn Lab.gather(self, handles: [Uuid]) -> List<Frozen<Group>> fails Refusal {
  claim if handles.size == 1 and @qubits.get(handles[0]) is some(qubit) {
    succeeds and result.size == 1 and identical(result[0], qubit.group)
  }

  var groups = List<Frozen<Group>>(), seen = Set<Uuid>()
  for handle in handles {
    if seen.has(handle) { continue }
    qubit = @qubits.get(handle) else fail Refusal.unknown_qubit(handle)
    seen.extend(qubit.group.qubits)
    groups.push(qubit.group)
  }

  groups
}

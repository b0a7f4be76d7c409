// Sorts groups into those that a list of gates would join, without doing any of the gates.
import uuid { Uuid }
import ./gate { Gate }
import ./group { Group }
import ./register { Oversized, Register }

// Doing `steps` leaves `register` with one group, which isn't entangled with any other cluster's.
pub data Cluster { register: Register, steps: List<Gate> }

// Fails if the steps would make a group that's too large. Their qubits have to be in these groups.
pub fn split(groups: [Frozen<Group>], steps: [Gate]) -> List<Cluster> fails Oversized {
  var joins = Joins(groups)
  for step in steps {
    for control in step.controls { joins.join(control, step.target) }
  }

  var members = Map<Int, List<Frozen<Group>>>(), gates = Map<Int, List<Gate>>()
  for group in groups {
    members.get_or_insert(joins.leader(group.qubits[0]), []).push(group)
  }

  for step in steps {
    gates.get_or_insert(joins.leader(step.target), []).push(step)
  }

  var clusters = List<Cluster>()
  for leader, joined in members {
    clusters.push(Cluster { register: Register(joined), steps: gates.swap_remove(leader) else [] })
  }

  clusters
}

// A union-find over the groups' positions. A cluster's leader is the group that is its own parent.
type Joins { positions: Map<Uuid, Int>, parents: List<Int> }

fn Joins.new(groups: [Frozen<Group>]) -> Joins {
  var positions = Map<Uuid, Int>()
  for at, group in groups {
    for qubit in group.qubits { positions[qubit] = at }
  }

  Joins { positions, parents: List.filled_by(groups.size, at => Int(at)) }
}

fn Joins.leader(edit self, qubit: Uuid) -> Int {
  var at = @positions.get(qubit) else panic("the qubit isn't in any of the groups")
  while @parents[at] != at {
    @parents[at] = @parents[@parents[at]]
    at = @parents[at]
  }

  at
}

fn Joins.join(edit self, one: Uuid, other: Uuid) {
  (first, second) = (@leader(one), @leader(other))
  @parents[first] = second
}

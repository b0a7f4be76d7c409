// A working copy of the groups that one call touches. It merges them when a gate spans several,
// and splits off each qubit that's measured. Copies share a table until one of them changes it.
import uuid { Uuid }
import ./gate { Gate }
import ./group { Group }
import ./limits { max_group_size }

pub type Register { pub readonly groups: List<Frozen<Group>> }

pub data Oversized { qubit_count: Int }

// Groups only get into a register if they could all be merged, so no gate can fail halfway.
pub fn Register.new(take groups: List<Frozen<Group>>) -> Register fails Oversized {
  // The limit is written out, as README.md promises it.
  claim fails == (groups.sum(group => group.qubits.size) > 20)
  claim if succeeds { identical(result.groups, groups) }

  check_size(groups)
  Register { groups }
}

pub fn check_size(groups: [Frozen<Group>]) fails Oversized {
  claim fails == (groups.sum(group => group.qubits.size) > 20)

  qubit_count = groups.sum(group => group.qubits.size)
  if qubit_count > max_group_size { fail Oversized { qubit_count } }
}

spec fn Register.has(self, qubit: Uuid) -> Bool {
  any group in @groups { group.qubits.has(qubit) }
}

// Whether each qubit of the later groups has a table that it had, or one with a higher version.
pub spec fn leads_to(earlier: [Frozen<Group>], later: [Frozen<Group>]) -> Bool {
  every now in later {
    every qubit in now.qubits {
      any was in earlier { was.qubits.has(qubit) and now.is_same_or_newer(was) }
    }
  }
}

pub fn Register.apply(edit self, gate: Gate) {
  claim every qubit: Uuid {
    if @has(qubit) { (old self).has(qubit) }
  }

  claim leads_to(old @groups, @groups)

  var joined = @groups.remove(@position_of(gate.target))
  for control in gate.controls {
    invariant every qubit: Uuid {
      if @has(qubit) or joined.qubits.has(qubit) { (old self).has(qubit) }
    }

    invariant leads_to(old @groups, @groups) and leads_to(old @groups, [joined])

    if joined.qubits.has(control) { continue }
    joined = Frozen.of(@groups.remove(@position_of(control)).merged_with(joined))
  }

  joined.edit_value(group => group.apply(gate))
  @groups.push(joined)
}

// Whether the qubit is as a measurement leaves it.
pub spec fn Register.is_settled(self, qubit: Uuid, is_one: Bool) -> Bool {
  @groups.size > 0 and @groups[0].is_settled(qubit, is_one)
}

// Returns true for the outcome 1. `draw` is uniformly random, from 0 up to but not including 1.
pub fn Register.measure(edit self, qubit: Uuid, draw: F64) -> Bool {
  require 0.0 <= draw < 1.0

  claim @is_settled(qubit, result)
  claim if (old self).is_settled(qubit, true) { result }
  claim if (old self).is_settled(qubit, false) { not result }
  claim leads_to(old @groups, @groups)

  is_one = draw < @chance_of_one(qubit)
  @collapse(qubit, is_one)
  is_one
}

pub fn Register.chance_of_one(self, qubit: Uuid) -> F64 { @group_of(qubit).chance_of_one(qubit) }

pub fn Register.group_of(self, qubit: Uuid) -> read Frozen<Group> { @groups[@position_of(qubit)] }

// Makes a possible outcome certain, and moves the qubit into a group of its own.
pub fn Register.collapse(edit self, qubit: Uuid, is_one: Bool) {
  group = @groups.remove(@position_of(qubit))
  if group.qubits.size > 1 { @groups.push(Frozen.of(group.without(qubit, is_one))) }
  @groups.insert(0, Frozen.of(Group.certain(qubit, is_one, group.version + 1)))
}

fn Register.position_of(self, qubit: Uuid) -> Size {
  @groups.find_where(group => group.qubits.has(qubit)) else panic("the qubit isn't in the register")
}

// Measuring a qubit twice in a row gives the same result, whatever the state and the two draws.
pub fn measurement_repeats(take register: Register, qubit: Uuid, first: F64, second: F64) -> Bool {
  claim result

  register.measure(qubit, first) == register.measure(qubit, second)
}

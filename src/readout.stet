// The sums over one group's table that predictions need.
//
// Each is about a list of qubits, of which the group may have only some. The rest are left to other
// groups, and the right answer is the product of all the groups' factors. Every sum is divided by
// the table's total chance, since the rounding that a table may have would add up over many groups.
import uuid { Uuid }
import ./complex { Complex, one }
import ./group { Group }

// Returns this group's factor in the chance of each outcome of `qubits`.
pub fn chances(group: Group, qubits: [Uuid]) -> List<Complex> {
  masks = masks_in(group, qubits)
  var sums = List.filled(1 << qubits.size, 0.0)
  for index, amplitude in group.amplitudes {
    sums[outcome_at(index, masks)] += amplitude.squared_length()
  }

  total = sums.sum()
  own_digits = outcome_at(group.amplitudes.size - 1, masks)
  List.filled_by(sums.size, outcome => one * (sums[outcome & own_digits] / total))
}

// Returns each qubit's bit in an amplitude's index, or 0 if it's in some other group.
fn masks_in(group: Group, qubits: [Uuid]) -> List<Int> {
  qubits.map(qubit => if group.qubits.has(qubit) { group.mask(qubit) } else { 0 })
}

// Picks these bits out of an amplitude's index, the first as the highest digit.
fn outcome_at(index: Int, masks: [Int]) -> Int {
  var outcome = 0
  for mask in masks { outcome = 2 * outcome + Int((index & mask) != 0) }
  outcome
}

expect outcome_at(0b110, [0b001, 0b100, 0, 0b010]) == 0b0101

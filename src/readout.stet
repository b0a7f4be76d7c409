// The sums over one group's table that predictions need.
//
// Each is about a list of qubits, of which the group may have only some. The rest are left to other
// groups, and the right answer is the product of all the groups' factors. Every sum is divided by
// the table's total chance, since the rounding that a table may have would add up over many groups.
import uuid { Uuid }
import ./complex { Complex, one, zero }
import ./group { Group }

pub type Pauli = i | x | y | z

// Returns this group's factor in the chance of each outcome of `qubits`.
pub fn chances(group: Group, qubits: [Uuid]) -> List<Complex> {
  masks = masks_in(group, qubits)
  var sums = List.filled(1 << qubits.size, 0.0)
  for index, amplitude in group.amplitudes {
    sums[outcome_at(index, masks)] += amplitude.squared_length()
  }

  total = sums.sum()
  own_digits = outcome_at(group.amplitudes.size - 1, masks)
  List.filled_by(sums.size, outcome => one * (sums[outcome & own_digits] / total))
}

// Adding up 2^20 numbers in one go can be off by 5e-11, which is too much for each of 64 groups.
const block_size = 1024

// Returns this group's factor in the expectation value of a Pauli matrix on each of `qubits`.
pub fn expectation(group: Group, qubits: [Uuid], paulis: [Pauli]) -> F64 {
  // X flips a bit, Z negates the amplitudes in which it's 1, and Y is i times X times Z.
  var flipped = 0, negated = 0, phase = one
  for at, mask in masks_in(group, qubits) {
    if paulis[at] is :x | :y { flipped |= mask }
    if paulis[at] is :y | :z { negated |= mask }
    if paulis[at] is :y and mask != 0 { phase = phase * Complex { re: 0.0, im: 1.0 } }
  }

  if flipped == 0 and negated == 0 { return 1.0 }

  amplitudes = group.amplitudes
  var sum = zero, total = 0.0
  for start in 0..amplitudes.size by block_size {
    var block_sum = zero, block_total = 0.0
    for index in start..min(start + block_size, amplitudes.size) {
      sign = F64(1 - 2 * ((index & negated).count_ones() & 1))
      block_sum = block_sum + amplitudes[index ^ flipped].conjugate() * amplitudes[index] * sign
      block_total += amplitudes[index].squared_length()
    }

    sum = sum + block_sum
    total += block_total
  }

  (phase * sum).re / total
}

// Returns this group's factor in each entry of the density matrix of `qubits`, row after row.
pub fn density(group: Group, qubits: [Uuid]) -> List<Complex> {
  (masks, side) = (masks_in(group, qubits), 1 << qubits.size)

  // These are all the ways to set the chosen bits of an index, and the last sets all of them.
  var settings: List<Int> = [0]
  for mask in masks.filter(it => it != 0) { settings += settings.map(bits => bits | mask) }
  columns = settings.map(bits => outcome_at(bits, masks))
  chosen = settings[settings.size - 1]

  var sums = List.filled(side * side, zero)
  for index, amplitude in group.amplitudes {
    row = outcome_at(index, masks)
    for at, bits in settings {
      edit sum = sums[row * side + columns[at]]
      sum = sum + amplitude * group.amplitudes[(index & ~chosen) | bits].conjugate()
    }
  }

  total = columns.sum(column => sums[column * side + column].re)
  own_digits = outcome_at(chosen, masks)
  List.filled_by(sums.size, entry => sums[entry & (own_digits * side + own_digits)] / total)
}

// Returns each qubit's bit in an amplitude's index, or 0 if it's in some other group.
fn masks_in(group: Group, qubits: [Uuid]) -> List<Int> {
  qubits.map(qubit => if group.qubits.has(qubit) { group.mask(qubit) } else { 0 })
}

// Picks these bits out of an amplitude's index, the first as the highest digit.
fn outcome_at(index: Int, masks: [Int]) -> Int {
  var outcome = 0
  for mask in masks { outcome = 2 * outcome + Int((index & mask) != 0) }
  outcome
}

expect outcome_at(0b110, [0b001, 0b100, 0, 0b010]) == 0b0101

// A slow, plain model for tests: one table for all the qubits, which never merges or splits.
import uuid { Uuid }
import ./complex { Complex, one, zero }
import ./gate { Fixed, Gate, Rotation }
import ./group { Group, Page }
import ./question { Forecast, Question, Term }
import ./readout { Pauli }

pub const qubit_count = 5

pub type Wire = Int where 0 <= it < qubit_count
pub type Angle = F64 where it.is_finite()  // as in JSON

// Most generated floats are tiny or huge, so everyday angles have a case of their own.
pub type Kind = fixed(Fixed) | rotation(Rotation, tenths: i8) | any_rotation(Rotation, Angle)

// A gate that a test can generate.
pub data Move { kind: Kind, target: Wire, controls: List<Wire> }

pub fn handle(wire: Int) -> Uuid { Uuid { high: 0, low: u64(wire) } }

pub fn fresh_groups(count: Int = qubit_count) -> List<Frozen<Group>> {
  List.filled_by(count, wire => Frozen.of(Group.certain(handle(wire), false)))
}

pub fn controlled_x(control: Int, target: Int) -> Gate {
  Gate { matrix: Fixed.x.matrix(), target: handle(target), controls: [handle(control)] }
}

pub fn Move.gate(self) -> Gate {
  matrix = match @kind {
    :fixed(gate) => gate.matrix()
    :rotation(gate, tenths) => gate.matrix(F64(tenths) / 10.0)
    :any_rotation(gate, angle) => gate.matrix(angle)
  }

  controls = @controls.first_items(2).filter(wire => wire != @target).map(wire => handle(wire))
  Gate { matrix, target: handle(@target), controls }
}

pub data OneTable {
  amplitudes: List<Complex> =
    List.filled_by(1 << qubit_count, at => if at == 0 { one } else { zero }),
}

fn digit(outcome: Int, qubit: Uuid) -> Int { (outcome >> Int(qubit.low)) & 1 }

pub fn OneTable.apply(edit self, gate: Gate) {
  var next = List.filled(@amplitudes.size, zero)
  for outcome, amplitude in @amplitudes {
    if gate.controls.any(control => digit(outcome, control) == 0) {
      next[outcome] = amplitude
      continue
    }

    was = digit(outcome, gate.target)
    for now in 0..2 {
      to = outcome + (now - was) * (1 << Int(gate.target.low))
      next[to] = next[to] + gate.matrix[now][was] * amplitude
    }
  }

  @amplitudes = next
}

pub fn OneTable.chance(self, qubit: Uuid, is_one: Bool) -> F64 {
  var chance = 0.0
  for outcome, amplitude in @amplitudes {
    if digit(outcome, qubit) == Int(is_one) { chance += amplitude.squared_length() }
  }

  chance
}

pub fn OneTable.collapse(edit self, qubit: Uuid, is_one: Bool) {
  length = @chance(qubit, is_one).sqrt()
  for outcome, edit amplitude in @amplitudes {
    amplitude = if digit(outcome, qubit) == Int(is_one) { amplitude / length } else { zero }
  }
}

// Whether the groups, multiplied out, are this state. An overall phase has no physical meaning.
pub fn OneTable.matches(self, groups: [Frozen<Group>]) -> Bool {
  var overlap = zero, length = 0.0
  for outcome, expected in @amplitudes {
    var product = one
    for group in groups {
      product = product * group.amplitudes[index_in(group.qubits, outcome)]
    }

    overlap = overlap + Complex { re: expected.re, im: -expected.im } * product
    length += product.squared_length()
  }

  (overlap.squared_length() - 1.0).abs() < 1e-9 and (length - 1.0).abs() < 1e-9
}

// Whether this state is the page's, times some state of the other qubits.
pub fn OneTable.has_factor(self, page: Page) -> Bool {
  others = List.filled_by(qubit_count, wire => handle(wire)).filter(it => not page.qubits.has(it))
  listed = Map.of_pairs(page.amplitudes)
  var rest = List.filled(1 << others.size, zero)
  for outcome, amplitude in @amplitudes {
    at = index_in(others, outcome)
    rest[at] =
      rest[at] + (listed.get(index_in(page.qubits, outcome)) else zero).conjugate() * amplitude
  }

  [rest, listed.values()].all(part => (part.sum(it => it.squared_length()) - 1.0).abs() < 1e-9)
}

// Returns where an outcome is in a table of just these qubits.
fn index_in(qubits: [Uuid], outcome: Int) -> Int {
  var index = 0
  for qubit in qubits { index = 2 * index + digit(outcome, qubit) }
  index
}

// Whether the forecast answers the question about these qubits of this state.
pub fn OneTable.allows(self, question: Question, qubits: [Uuid], forecast: Forecast) -> Bool {
  match (question, forecast) {
    (:chances, :chances(digits, chances)) =>
      digits == qubits.size and are_close(chances.map(it => F64(it)), @chances(qubits))
    (:expectation(terms), :expectation(values, weighted_sum)) => {
      expected = terms.sum(term => term.weight * @expectation(qubits, term))
      are_close(values.map(it => F64(it)), terms.map(term => @expectation(qubits, term)))
        and (weighted_sum - expected).abs() <= 1e-9 * terms.sum(term => term.weight.abs())
    }
    (:density, :density(rows, purity, bloch)) => {
      expected = @density(qubits)
      axes = if qubits.size == 1 { Pauli.all[1..] } else { [] }
      rows.size == expected.size
        and rows.size.all_below(at => are_close(parts_of(rows[at]), parts_of(expected[at])))
        and are_close([purity], [trace_of_square(expected)])
        and are_close(
          bloch.map(vector => vector.map(it => F64(it))) else [],
          axes.map(axis => @expectation(qubits, Term { paulis: [axis], weight: 1.0 })),
        )
    }
    else => false
  }
}

pub fn are_close(found: [F64], expected: [F64]) -> Bool {
  found.size == expected.size
    and found.size.all_below(at => (found[at] - expected[at]).abs() < 1e-9)
}

fn OneTable.chances(self, qubits: [Uuid]) -> List<F64> {
  var chances = List.filled(1 << qubits.size, 0.0)
  for outcome, amplitude in @amplitudes {
    chances[index_in(qubits, outcome)] += amplitude.squared_length()
  }

  chances
}

// Does the term's matrices as gates, and returns the overlap with the state as it was.
fn OneTable.expectation(self, qubits: [Uuid], term: Term) -> F64 {
  var after = copy self
  for at, target in qubits {
    if Fixed.from_name(term.paulis[at].name) is some(gate) {
      after.apply(Gate { matrix: gate.matrix(), target })
    }
  }

  var overlap = zero
  for outcome, amplitude in @amplitudes {
    overlap = overlap + amplitude.conjugate() * after.amplitudes[outcome]
  }

  overlap.re
}

// Adds up the pairs of outcomes in which all the other qubits agree.
fn OneTable.density(self, qubits: [Uuid]) -> List<List<Complex>> {
  others = List.filled_by(qubit_count, wire => handle(wire)).filter(it => not qubits.has(it))
  var rows = List.filled(1 << qubits.size, List.filled(1 << qubits.size, zero))
  for left, ket in @amplitudes {
    for right, bra in @amplitudes {
      if index_in(others, left) != index_in(others, right) { continue }
      edit entry = rows[index_in(qubits, left)][index_in(qubits, right)]
      entry = entry + ket * bra.conjugate()
    }
  }

  rows
}

fn trace_of_square(rows: [List<Complex>]) -> F64 {
  var sum = zero
  for down, row in rows {
    for across, entry in row { sum = sum + entry * rows[across][down] }
  }

  sum.re
}

fn parts_of(row: [Complex]) -> List<F64> { row.map(it => it.re) + row.map(it => it.im) }

// A question that a test can generate.
pub data Asking { kind: AskingKind, first: Wire, others: List<Wire> }
pub type AskingKind = chances | expectation(first: DrawnTerm, others: List<DrawnTerm>) | density
pub data DrawnTerm { paulis: [Pauli; qubit_count], tenths: i16 }

pub fn Asking.qubits(self) -> List<Uuid> {
  wires = Set.of([@first] + @others).keys()
  wires.first_items(if @kind is :density { 4 } else { qubit_count }).map(wire => handle(wire))
}

pub fn Asking.question(self) -> Question {
  match @kind {
    :chances => :chances
    :density => :density
    :expectation(first, others) => :expectation(([first] + others.first_items(4)).map(it => {
      Term { paulis: copy it.paulis[..@qubits().size], weight: F64(it.tenths) / 10.0 }
    }))
  }
}

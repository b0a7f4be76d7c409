import math { pi }
import ./complex { zero }
import ./gate { Fixed, Rotation }
import ./group { Group }
import ./one_table { Asking, Move, OneTable, Wire, are_close, fresh_groups, handle }
import ./question { Term }
import ./readout { Pauli }
import ./register { Register }

fn finished(take prediction: Prediction, groups: [Frozen<Group>], budget: Size = 0) -> Forecast {
  loop {
    _ = prediction.advance(groups, budget)
    if prediction.forecast() is some(forecast) { return forecast }
  }
}

// Gives every qubit a state of its own, so that a mix-up of qubits, or of x and y, shows.
fn spreading_moves() -> List<Move> {
  [Rotation.ry, :rz].flat_map(gate => List.filled_by(one_table.qubit_count, wire => {
    Move { kind: :rotation(gate, i8(5 + 4 * wire)), target: wire, controls: [] }
  }))
}

// Few moves come first, or they would nearly always leave just one group.
test "a prediction is what one big table gives, however its qubits are grouped" (
  before: List<Move>,
  asking: Asking,
  moves: List<Move>,
  is_spread: Bool,
  budget: u8,
) {
  var register = Register(fresh_groups()), model = OneTable {}
  if is_spread {
    for move in spreading_moves() {
      register.apply(move.gate())
      model.apply(move.gate())
    }
  }

  for move in before.first_items(each(1, 3, 20)) {
    register.apply(move.gate())
    model.apply(move.gate())
  }

  steps = moves.first_items(each(0, 2, 20)).map(move => move.gate())
  for step in steps { model.apply(step) }
  prediction = Prediction(asking.question(), asking.qubits(), steps)
  forecast = finished(prediction, register.groups, budget)
  expect model.allows(asking.question(), asking.qubits(), forecast)
  expect forecast == finished(prediction, register.groups, job_budget)
}

fn handles(count: Int) -> List<Uuid> { List.filled_by(count, wire => handle(wire)) }

// Returns the expectation value of the same matrix on each of the first qubits.
fn expectation_of(pauli: Pauli, count: Int, steps: List<Gate>, groups: [Frozen<Group>]) -> F64 {
  term = Term { paulis: List.filled(count, pauli), weight: 1.0 }
  :expectation(_, value) = finished(Prediction(:expectation([term]), handles(count), steps), groups)
    else panic("that's another forecast")
  value
}

// Each is certain to be 0, but rounding has moved its total chance by almost 1e-10.
fn drifted_groups(count: Int, sign: F64) -> List<Frozen<Group>> {
  handles(count).map(target => {
    var group = Group.certain(target, false)
    gate = Gate { matrix: [[one * (1.0 + sign * 4.5e-15), zero], [zero, one]], target }
    for _ in 0..10_000 { group.apply(gate) }
    expect (group.amplitudes[0].squared_length() - 1.0).abs() > 8e-11
    Frozen.of(group)
  })
}

test "the rounding in many tables doesn't add up" {
  groups = drifted_groups(64, each(1.0, -1.0))
  expect finished(Prediction(:chances, handles(16), []), groups) is :chances(_, chances)
    and chances[0] == 1.0
  expect expectation_of(:z, 64, [], groups) == 1.0
  expect finished(Prediction(:density, handles(4), []), groups) is :density(rows, purity, none)
    and rows[0][0] == one
    and purity == 1.0
}

test "a chance under 1e-24 counts as none, even if its factors are larger" {
  steps = handles(2).map(target => Gate { matrix: Rotation.ry.matrix(2e-10), target })
  :chances(_, chances) = finished(Prediction(:chances, handles(2), steps), fresh_groups(2))
    else panic("that's another forecast")
  expect chances.map(chance => chance > 0.0) == [true, true, true, false]
}

// The first amplitude is nearly 1, and each of half a million others is too small to add to it.
test "the smallest amplitudes of the largest table still count" {
  (first, others) = (handle(0), copy handles(20)[1..])
  tilt = Gate { matrix: Rotation.ry.matrix(1e-5), target: first }
  spread = others.map(target => Gate { matrix: Fixed.h.matrix(), target, controls: [first] })
  expect (expectation_of(:z, 1, [tilt] + spread, fresh_groups(20)) - F64(1e-5).cos()).abs() < 1e-12
}

// A number that's out of its range would panic. These states are pure, and lie along an axis, so
// their numbers are at the very ends of those ranges.
test "rounding takes no number out of its range" {
  (angle, axis) = (F64(each(1..100)) / 7.0, each(Rotation.rx, :ry))
  turns = [angle, each(0.0, pi / 2.0, pi) - angle]
  steps = handles(2).flat_map(target => turns.map(it => Gate { matrix: axis.matrix(it), target }))
  terms = Pauli.all.map(pauli => Term { paulis: [pauli, pauli], weight: 1.0 })
  for question in [Question.chances, :expectation(terms), :density] {
    _ = finished(Prediction(question, handles(2), steps), fresh_groups(2))
  }

  expect finished(Prediction(:density, handles(1), steps), fresh_groups(2))
      is :density(_, purity, some(bloch))
    and are_close([purity, bloch.sum(it => it * it)], [1.0, 1.0])
}

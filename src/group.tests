import sim
import tasks
import ./gate { Fixed, Rotation }

const a = Uuid { high: 0, low: 1 }
const b = Uuid { high: 0, low: 2 }

fn Group.is_close_to(self, reals: [F64]) -> Bool {
  List
    .filled_by(reals.size, at => @amplitudes[at] - one * reals[at])
    .all(error => error.squared_length() < 1e-24)
}

// Returns 0.6 |00> + 0.8 |11>.
fn entangled() -> Group {
  var group = Group.certain(a, false).merged_with(Group.certain(b, false))
  group.apply(Gate { matrix: Rotation.ry.matrix(2.0 * F64(0.6).acos()), target: a })
  group.apply(Gate { matrix: Fixed.x.matrix(), target: b, controls: [a] })
  group
}

test "a merge lists the first group's qubits first" {
  merged = Group.certain(a, true).merged_with(Group.certain(b, false))
  expect merged.qubits == [a, b]
  expect merged.amplitudes == [zero, zero, one, zero]
}

test "a controlled gate entangles two qubits" {
  expect entangled().is_close_to([0.6, 0.0, 0.0, 0.8])
  expect (entangled().chance_of_one(each(a, b)) - 0.64).abs() < 1e-12
}

test "measuring one of an entangled pair settles the other" {
  expect entangled().without(a, true).qubits == [b]
  expect entangled().without(a, true).is_close_to([0.0, 1.0])
  expect entangled().without(b, false).is_close_to([1.0, 0.0])
}

test "a gate doesn't leave a table whose chances are far from adding up to 1" {
  sim.allow_panics(1)
  amplitudes: List<Complex> = [one * each(0.0, 0.999, F64.nan(), F64.infinity()), zero]
  expect tasks.isolated(() => {
    var group = Group { qubits: [a], amplitudes }
    group.apply(Gate { matrix: Fixed.x.matrix(), target: a })
  }) fails tasks.StopReport { .. }
}

test "a gate takes out the rounding that earlier ones have built up" {
  var group = Group { qubits: [a], amplitudes: [one * (1.0 + each(1e-9, -1e-9)), zero] }
  group.apply(Gate { matrix: Fixed.x.matrix(), target: a })
  expect group.is_close_to([0.0, 1.0])
}

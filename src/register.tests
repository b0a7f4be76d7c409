import ./one_table { Move, OneTable, Wire, controlled_x, fresh_groups, handle }

type Action = apply(Move) | measure(Wire, draw: u8)

fn Register.group_sizes(self) -> List<Int> { @groups.map(group => Int(group.qubits.size)).sorted() }

test "separate groups give what one big table would" (actions: List<Action>) {
  var register = Register(fresh_groups()), model = OneTable {}
  for wire in 0..one_table.qubit_count {
    spread = Gate { matrix: gate.Rotation.rx.matrix(F64(wire)), target: handle(wire) }
    register.apply(spread)
    model.apply(spread)
  }

  for action in actions {
    match action {
      :apply(move) => {
        register.apply(move.gate())
        model.apply(move.gate())
      }
      :measure(wire, draw) => {
        qubit = handle(wire)
        expect (register.chance_of_one(qubit) - model.chance(qubit, true)).abs() < 1e-9
        model.collapse(qubit, register.measure(qubit, (F64(draw) + 0.5) / 256.0))
      }
    }

    expect model.matches(register.groups)
  }
}

test "a second measurement agrees, even with the most extreme draws" (
  moves: List<Move>,
  wire: Wire,
) {
  var register = Register(fresh_groups())
  for move in moves { register.apply(move.gate()) }
  highest = 1.0 - F64.epsilon() / 2.0
  first = register.measure(handle(wire), each(0.0, 0.5, highest))
  expect register.measure(handle(wire), 0.0) == first
  expect register.measure(handle(wire), highest) == first
  expect register.groups.all(group => group.amplitudes.all(it => it.squared_length() < 1.001))
}

test "groups merge when they interact, and a measured qubit splits off" {
  var register = Register(fresh_groups())
  register.apply(controlled_x(0, 1))
  register.apply(controlled_x(2, 3))
  expect register.group_sizes() == [1, 2, 2]
  register.apply(controlled_x(1, 2))
  expect register.group_sizes() == [1, 4]
  _ = register.measure(handle(2), 0.5)
  expect register.group_sizes() == [1, 1, 3]
}

test "a register holds 20 qubits at most" {
  expect Register(fresh_groups(20)).groups.size == 20
  expect Register(fresh_groups(21)) fails Oversized { qubit_count: 21 }
}

test "an outcome too unlikely for a float to hold its chance doesn't come up" {
  var register = Register(fresh_groups(2))
  register.apply(Gate { matrix: gate.Rotation.ry.matrix(1e-161), target: handle(0) })
  register.apply(controlled_x(0, 1))
  _ = register.measure(handle(0), 0.0)
  expect register.groups.all(group => {
    (group.amplitudes.sum(it => it.squared_length()) - 1.0).abs() < 1e-12
  })
}

import ./one_table { Move, controlled_x, fresh_groups }

test "each cluster's steps make one of the groups that ordinary gates would" (
  before: List<Move>,
  moves: List<Move>,
) {
  var register = Register(fresh_groups())
  for move in before.first_items(2) { register.apply(move.gate()) }
  steps = moves.map(move => move.gate())
  clusters = split(register.groups, steps)

  for step in steps { register.apply(step) }
  expect clusters.size == register.groups.size
  for cluster in clusters {
    var part = copy cluster.register
    for step in cluster.steps { part.apply(step) }
    expect part.groups.size == 1 and register.groups.has(part.groups[0])
  }
}

// Joins the qubits from `first` to `last`.
fn chain(first: Int, last: Int) -> List<Gate> {
  List.filled_by(last - first, at => controlled_x(first + at, first + at + 1))
}

test "there may be any number of qubits, but the steps may join only 20" {
  groups = fresh_groups(60)
  expect split(groups, []).size == 60
  expect split(groups, chain(0, 19) + chain(20, 39) + chain(0, 19)).size == 22
  expect split(groups, chain(30, 50)) fails Oversized { qubit_count: 21 }
  expect split(groups, chain(0, 10) + chain(11, 21) + [controlled_x(3, 15)]) fails Oversized {
    qubit_count: 22,
  }
}

import ./one_table { Move, Wire, fresh_groups, handle }

fn groups_after(
  operation: Operation,
  groups: List<Frozen<Group>>,
  seed: u64 = 0,
) -> List<Frozen<Group>> {
  job = Job(Frozen.of(operation), groups, seed)
  :changed(_, after, _) = job.run() else panic("nothing changed")
  after
}

// A NaN or an infinity among the amplitudes makes this false.
fn adds_up_to_one(groups: [Frozen<Group>]) -> Bool {
  groups.all(it => (it.amplitudes.sum(amplitude => amplitude.squared_length()) - 1.0).abs() < 1e-9)
}

type Action = apply(Move) | measure(Wire, seed: u64) | free(Wire, seed: u64)

test "every call leaves finite amplitudes, whose chances add up to 1" (actions: List<Action>) {
  var groups = fresh_groups()
  for action in actions {
    groups = match action {
      :apply(move) => groups_after(:gate(move.gate()), groups)
      :measure(wire, seed) => groups_after(:measure(handle(wire)), groups, seed)
      :free(wire, seed) => groups_after(:free(handle(wire)), groups, seed)
    }

    expect adds_up_to_one(groups)
  }
}

import ../one_table { handle, qubit_count }

test "a client that leaves mid-job holds nobody up, and leaves nothing behind" (
  orders: List<Order>,
) {
  var bench = Bench()
  guest = bench.lab.join()
  for order in orders { bench.submit(order.operation()) }
  bench.submit(:measure(handle(0)), guest)
  bench.start_all()
  bench.leave()
  expect bench.lab.has_right_turns()

  bench.finish_all()
  expect bench.replies(guest).map(reply => reply.answer) == [:measured(false)]
  expect bench.lab.qubits.is_empty() and bench.lab.calls.is_empty()
  expect every wire in 0..qubit_count {
    bench.lab.heads([handle(wire)], with_runs: true).is_empty()
  }
}

fn Bench.run_out_of_memory(edit self, choice: Int) {
  if @running.is_empty() { return }
  (ticket, _) = @running.remove(choice % @running.size)
  @lab.finish(edit @tx, ticket, :unchanged(:refused(:out_of_memory)))
}

test "a client's qubits are freed even if memory runs out as it leaves" {
  var bench = Bench()
  bench.leave()
  bench.start_all()
  bench.run_out_of_memory(0)
  bench.finish_all()
  expect bench.lab.qubits.is_empty()
}

type Trouble = submit(Order) | finish(choice: u8) | out_of_memory(choice: u8)

fn Bench.endure(edit self, troubles: [Trouble], sender: ClientId) {
  for trouble in troubles {
    @start_all()
    match trouble {
      :submit(order) => @submit(order.operation(), sender)
      :finish(choice) => @finish(choice)
      :out_of_memory(choice) => @run_out_of_memory(choice)
    }

    expect @lab.has_right_turns()
  }
}

test "whichever jobs run out of memory, no call is lost and nothing is left behind" (
  before: List<Trouble>,
  after: List<Trouble>,
) {
  var bench = Bench()
  guest = bench.lab.join()
  bench.endure(before, guest)
  bench.leave()
  bench.endure(after, guest)

  bench.finish_all()
  last_replies = bench.replies(guest).filter(it => it.answer is not :tally(_, :running))
  expect last_replies.size == bench.sent and bench.lab.load(guest) == :idle
  expect bench.lab.qubits.is_empty() and bench.lab.calls.is_empty()
}

import random
import sim
import ./trials
import ./one_table { Move, OneTable, Wire, handle, qubit_count }

type Order = apply(Move) | measure(Wire) | free(Wire) | trials(Move, count: u8)

// What a client or a worker does next. Jobs finish in any order.
type Event = submit(Order) | start | finish(choice: u8)

fn Order.operation(self) -> Operation {
  match self {
    :apply(move) => :gate(move.gate())
    :measure(wire) => :measure(handle(wire))
    :free(wire) => :free(handle(wire))
    :trials(move, count) =>
      run_of([:gate(move.gate()), :measure(handle(move.target))], Int(count) + 1)
  }
}

fn run_of(steps: List<trials.Step>, count: Int) -> Operation {
  :trials(Run.of(steps, count) else panic("there are no measurements"))
}

// A lab with one client, in which the test plays the workers.
type Bench {
  lab: Lab,
  client: ClientId,
  tx: Tx = Tx.for_test(),
  sent: Int = 0,
  running: List<(Ticket, Job)> = [],
}

fn Bench.new() -> Bench {
  var lab = Lab {}
  client = lab.join()
  _ = lab.create(client, List.filled_by(qubit_count, wire => handle(wire)))
  Bench { lab, client }
}

// A request's id is its position, and so is its seed.
fn Bench.submit(edit self, operation: Operation, client: ClientId? = none) {
  caller = Caller { client: client else @client, id: RequestId(@sent) }
  @lab.submit(edit @tx, caller, operation, u64(@sent))
  @sent += 1
}

fn Bench.start_all(edit self) {
  while Lane.all.first_where(lane => not @lab.ready[Int(lane)].is_empty()) is some(lane) {
    if @lab.start(edit @tx, lane) is some(started) { @running.push(started) }
  }
}

fn Bench.finish(edit self, choice: Int) {
  if @running.is_empty() { return }
  (ticket, job) = @running.remove(choice % @running.size)
  @lab.finish(edit @tx, ticket, job.run(budget: 0))  // one batch of a run
}

fn Bench.finish_all(edit self) {
  @start_all()
  while not @running.is_empty() {
    @finish(@running.size - 1)
    @start_all()
  }
}

// The rule for turns, from the spec's words.
fn Lab.has_right_turns(self) -> Bool {
  not @calls.any((ticket, call) => {
    is_held_up = @calls.any((other, earlier) => other < ticket and @share_a_group(call, earlier))
    call.has_turn == is_held_up
  })
}

fn Lab.share_a_group(self, a: Call, b: Call) -> Bool {
  a.operation.qubits().any(mine => b.operation.qubits().any(theirs => {
    mine == theirs or (@qubits.get(mine) is some(qubit) and qubit.group.qubits.has(theirs))
  }))
}

// Does each operation at once, on one big table. A freed qubit stays there, with its last value.
type Serial {
  state: OneTable = OneTable {},
  freed: Map<Uuid, Bool> = Map(),
  answers: List<Answer> = [],
}

fn Serial.perform(edit self, operation: Operation) {
  @answers.push(@answer(operation, random.new(@answers.size).float()))
}

fn Serial.answer(edit self, operation: Operation, draw: F64) -> Answer {
  if operation.qubits().first_where(qubit => @freed.has(qubit)) is some(qubit) {
    return :refused(:unknown_qubit(qubit))
  }

  if operation is :trials(_) { return :done }  // They change nothing.
  if operation is :gate(gate) {
    @state.apply(gate)
    return :done
  }

  qubit = operation.qubits()[0]
  is_one = draw < @state.chance(qubit, true)
  @state.collapse(qubit, is_one)
  if operation is :measure(_) { return :measured(is_one) }
  @freed[qubit] = is_one
  :done
}

test "however jobs overtake, the results are those of the order sent" (events: List<Event>) {
  var bench = Bench(), serial = Serial {}
  spread = List.filled_by(qubit_count, wire => Event.submit(:apply(Move {
    kind: :rotation(:ry, 11),
    target: wire,
    controls: [],
  })))

  for event in spread + events {
    match event {
      :submit(order) => {
        bench.submit(order.operation())
        serial.perform(order.operation())
      }
      :start => bench.start_all()
      :finish(choice) => bench.finish(choice)
    }

    expect bench.lab.has_right_turns()
  }

  bench.finish_all()
  expect bench.lab.backlog(bench.client) == 0
  replies =
    bench.lab.take_replies(bench.client).sorted_by(reply => reply.id.map(id => Int(id)) else -1)
  last_answers = replies.filter_map(reply => match reply.answer {
    :tally(_, :running) => none
    :tally(_, :finished) => Answer.done
    else => reply.answer
  })

  expect last_answers == serial.answers

  var groups = serial.freed.map((qubit, is_one) => Frozen.of(Group.certain(qubit, is_one)))
  bench.lab.qubits.each((handle, qubit) => if qubit.group.qubits[0] == handle {
    groups.push(qubit.group)
  })

  expect serial.state.matches(groups)
}

test "a call waits for a merge that is itself still waiting" {
  var bench = Bench()
  bench.submit(:measure(handle(0)))
  bench.submit(Order.apply(Move { kind: :fixed(:x), target: 1, controls: [0] }).operation())
  bench.submit(:measure(handle(1)))
  bench.submit(:measure(handle(2)))
  bench.start_all()
  expect bench.running.map(((ticket, _)) => Int(ticket)) == [1, 4]
}

test "a client that leaves mid-job holds nobody up, and leaves nothing behind" (
  orders: List<Order>,
) {
  var bench = Bench()
  guest = bench.lab.join()
  for order in orders { bench.submit(order.operation()) }
  bench.submit(:measure(handle(0)), guest)
  bench.start_all()
  bench.lab.leave(edit bench.tx, bench.client)
  expect bench.lab.has_right_turns()

  bench.finish_all()
  expect bench.lab.take_replies(guest).map(reply => reply.answer) == [:measured(false)]
  expect bench.lab.qubits.is_empty() and bench.lab.calls.is_empty()
  expect every wire in 0..qubit_count { bench.lab.lines.first(handle(wire)) is none }
}

// Does one batch of each run, and returns the count of trials in each tally that's then waiting.
fn Bench.batch_after(
  edit self,
  pause: Duration,
  reads: Bool = true,
) -> List<(Int, reply.RunStatus)> {
  _ = tasks.sleep(pause)
  @start_all()
  while not @running.is_empty() { @finish(0) }
  if not reads { return [] }
  @lab.take_replies(@client).filter_map(it => {
    if it.answer is :tally(tally, status) { (Int(tally.completed), status) } else { none }
  })
}

test "tallies stream ten times a second at most, and don't pile up for a slow reader" {
  sim.set_max_delay(0ms)
  var bench = Bench()
  bench.submit(run_of([:measure(handle(0))], 100))
  expect bench.batch_after(60ms) == []
  expect bench.batch_after(60ms) == [(3, :running)]
  expect bench.batch_after(60ms) == []
  _ = bench.batch_after(1s, reads: false)
  _ = bench.batch_after(1s, reads: false)
  expect bench.batch_after(1s) == [(15, :running)]
  expect bench.batch_after(0ms) == [(100, :finished)]
}

test "a stop ends waiting runs too, and a batch that was under way isn't counted" {
  var bench = Bench()
  for wire in [0, 0, 1] { bench.submit(run_of([:measure(handle(wire))], 3)) }
  expect bench.batch_after(0ms) == []
  bench.start_all()
  expect bench.lab.stop_runs(edit bench.tx, handle(0)) == :stopped(2)
  expect bench.batch_after(0ms) == [(1, :stopped), (0, :stopped), (3, :finished)]
}

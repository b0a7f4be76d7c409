import sim
import ../one_table { Asking, Move, Wire, controlled_x, handle, qubit_count }
import ../prediction { Prediction }
import ../serial { Expected, Serial }

// What a client, a worker or the clock does next. Jobs start and finish in any order.
type Event =
  | submit(Order)
  | stop(Wire)
  | start_all
  | start(Lane)
  | finish(choice: u8)
  | finish_after_one_step(choice: u8)
  | pause

// A bench beside the model, which checks each reply as it comes.
type Comparison {
  bench: Bench,
  serial: Serial = Serial(),
  unanswered: Map<RequestId, (Operation, Expected)> = Map(),
  // For each qubit, the replies to `state` so far, with the model's count of changes.
  pages: Map<Uuid, List<(group.Page, Int)>> = Map(),
}

fn Comparison.new(has_ballast: Bool) -> Comparison {
  var comparison = Comparison { bench: Bench() }
  for ballast in Ballast.all {
    for at in 1..ballast.size {
      comparison.submit(:gate(controlled_x(ballast.first, ballast.first + at)))
    }
  }

  comparison.bench.finish_all()
  for wire in 0..qubit_count {
    comparison.play(:submit(:apply(Move { kind: :rotation(:ry, 11), target: wire, controls: [] })))
  }

  if has_ballast {
    comparison.play(:submit(:load(0, :left)))
    comparison.play(:submit(:load(1, :right)))
  }

  comparison
}

fn Comparison.submit(edit self, operation: Operation) {
  @unanswered[RequestId(@bench.sent)] = (operation, @serial.perform(operation, u64(@bench.sent)))
  @bench.submit(operation)
}

fn Comparison.play(edit self, event: Event) {
  match event {
    :submit(order) => @submit(order.operation())
    :stop(wire) => @stop(handle(wire))
    :start_all => @bench.start_all()
    :start(lane) => @bench.start(lane)
    :finish(choice) => @bench.finish(choice)
    :finish_after_one_step(choice) => @bench.finish(choice, is_one_step: true)
    :pause => _ = tasks.sleep(tally_interval)
  }

  @check_replies()
  expect @bench.lab.has_right_turns()
}

// A stop doesn't wait for its turn, so it goes by the groups as they are now.
fn Comparison.stop(edit self, qubit: Uuid) {
  runs = @unanswered.filter_map((id, (operation, _)) => {
    if operation is :trials(_) and @bench.lab.touches(operation, qubit) { id } else { none }
  })

  answer = @bench.stop(qubit)
  if not @bench.lab.qubits.has(qubit) {
    expect answer == :refused(:unknown_qubit(qubit))
    return
  }

  replies = @bench.replies(@bench.client)
  expect answer == :stopped(runs.size)
  expect Set.of(replies.filter_map(reply => reply.id)) == Set.of(runs) and replies.size == runs.size
  for reply in replies {
    (_, expected) = @unanswered.swap_remove(reply.id else panic("no id")) else panic("no such call")
    expect reply.answer is :tally(tally, :stopped) and expected.allows_stop_at(tally)
  }
}

fn Comparison.check_replies(edit self) {
  for reply in @bench.replies(@bench.client) {
    id = reply.id else panic("no id")
    (operation, expected) = @unanswered.get(id) else panic("a call was answered twice")
    expect expected.allows(reply.answer)
    if (operation, expected, reply.answer)
        is (:state(qubit, _), :state(_, _, changes), :state(page)) {
      @check_version(qubit, page, changes)
    }

    if reply.answer is not :tally(_, :running) { _ = @unanswered.swap_remove(id) }
  }
}

// Every table here fits on one page.
fn Comparison.check_version(edit self, qubit: Uuid, page: group.Page, changes: Int) {
  edit seen = @pages.get_or_insert(qubit, [])
  for (earlier, changes_then) in seen {
    if earlier.version == page.version { expect earlier == page }
    if changes_then == changes { expect earlier.version == page.version }
  }

  seen.push((page, changes))
}

fn Comparison.ask_every_state(edit self) {
  for wire in 0..qubit_count { @play(:submit(:state(wire))) }
}

fn Comparison.check_the_end(edit self) {
  @bench.finish_all()
  @check_replies()
  expect @unanswered.is_empty() and @bench.lab.load(@bench.client) == :idle

  var groups = List<Frozen<Group>>()
  @bench.lab.qubits.each((handle, qubit) => {
    expect qubit.group.qubits.all(other => @bench.lab.qubits.at(other).group == qubit.group)
    if qubit.group.qubits[0] == handle { groups.push(qubit.group) }
  })

  expect @serial.matches(groups)
}

test "however jobs overtake, the results are those of the order sent" (
  events: List<Event>,
  has_ballast: Bool,
) {
  var comparison = Comparison(has_ballast)
  for event in events { comparison.play(event) }
  comparison.check_the_end()
}

test "a version stands for one table, and only a change to its group moves it" (
  events: List<Event>,
  has_ballast: Bool,
) {
  var comparison = Comparison(has_ballast)
  comparison.ask_every_state()
  for event in events {
    comparison.play(event)
    if event is :submit(_) { comparison.ask_every_state() }
  }

  comparison.check_the_end()
}

// Generated events seldom line up like this, with calls in three lanes and a refusal between them.
test "a refused merge and a large gate keep their places in the order" (events: List<Event>) {
  var comparison = Comparison(has_ballast: true)
  comparison.bench.finish_all()
  flip = Move { kind: :fixed(:x), target: 2, controls: [0] }
  orders: List<Order> = [
    :apply(flip),
    :trials(Move { kind: :fixed(:h), target: 3, controls: [] }, 3, 20),
    :state(1),
    :apply(Move { kind: :fixed(:x), target: 1, controls: [2] }),
    :trials(flip, 0, 20),
    :state(2),
    :measure(1),
    :apply(Move { kind: :fixed(:x), target: 1, controls: [2] }),
  ]

  for order in orders { comparison.play(:submit(order)) }
  expect comparison.bench.lab.ready.map(queue => Int(queue.size())) == [1, 1, 1, 0]
  expect comparison.unanswered.count((_, (_, it)) => it == :exactly(:refused(:too_large(23)))) == 1
  for event in events { comparison.play(event) }
  comparison.check_the_end()
}

test "a stop on one qubit ends a run on its partner, after any number of batches" {
  var comparison = Comparison(has_ballast: false)
  comparison.play(:submit(:apply(Move { kind: :fixed(:x), target: 1, controls: [0] })))
  comparison.bench.finish_all()
  comparison.play(:submit(:trials(Move { kind: :fixed(:h), target: 1, controls: [] }, 1, 255)))
  for _ in 0..each(0, 1, 5) {
    for event in [Event.pause, :start_all, :finish(0)] { comparison.play(event) }
  }

  comparison.play(:stop(0))
  expect comparison.unanswered.is_empty()
  comparison.check_the_end()
}

test "a call waits for a merge that is itself still waiting" {
  var bench = Bench()
  bench.submit(:measure(handle(0)))
  bench.submit(Order.apply(Move { kind: :fixed(:x), target: 1, controls: [0] }).operation())
  bench.submit(:measure(handle(1)))
  bench.submit(:measure(handle(2)))
  bench.start_all()
  expect bench.running.map(((ticket, _)) => Int(ticket)) == [1, 4]
}

test "an outcome isn't stored out of turn, over another call's group, or with an old version" {
  sim.allow_panics(1)
  (number, wire, version) = each((2, 0, 1), (1, 1, 1), (1, 0, 0))
  expect tasks.isolated(() => {
    var bench = Bench()
    for named in [0, 0, 1] { bench.submit(:measure(handle(named))) }
    flipped = Frozen.of(Group.certain(handle(wire), true, version))
    bench.lab.finish(edit bench.tx, Ticket(number), :changed(:done, [flipped], freed: none))
  }) fails tasks.StopReport { .. }
}

// Predictions

test "a prediction on over 20 qubits is only too large if its steps join them" (
  events: List<Event>,
) {
  var comparison = Comparison(has_ballast: true)
  for steps in [flips(2, 1, [handle(0)]), flips(1, 1, [handle(0)]), []] {
    comparison.submit(chances_of(3, steps))
  }

  expect comparison.unanswered.count((_, (_, it)) => it is :forecast(_, _)) == 2
  expect comparison.unanswered.count((_, (_, it)) => it == :exactly(:refused(:too_large(22)))) == 1
  for event in events { comparison.play(event) }
  comparison.check_the_end()
}

test "a paused prediction holds up the groups that its steps name, and a stop leaves it" {
  var bench = Bench()
  bench.submit(chances_of(1, flips(1, 2) + flips(0, 1, [handle(1)])))
  bench.submit(:gate(flips(1, 1)[0]))
  for _ in 0..3 {
    bench.start_all()
    bench.finish(0, is_one_step: true)
    expect bench.stop(handle(each(0, 1))) == :stopped(0)
    expect bench.answers() == []
  }

  bench.finish_all()
  expect bench.answers() == [:predicted(:chances(1, Frozen.of([1.0, 0.0]))), :done]
}

test "only light predictions share a lane with other calls" {
  var bench = Bench()
  for at in 1..14 { bench.submit(:gate(controlled_x(0, at))) }
  bench.finish_all()
  (wire, steps, lane) = each((14, 10, Lane.quick), (0, 10, :large), (0, 1000, :predictions))
  bench.submit(:predict(Prediction(:chances, [handle(wire)], flips(wire, steps))))
  expect bench.lab.ready[Int(lane)].size() == 1
}

// Looks

test "a look passes runs that have begun or are waiting, whoever sent them" {
  var bench = Bench()
  sender = each(bench.client, bench.lab.join())
  bench.submit(wide_endless_run(0), sender)
  bench.submit(run_of([:measure(handle(0)), :measure(handle(1))], 5), sender)
  bench.submit(:state(handle(1), 0))
  bench.submit(chances_of(1, flips(0, 1)))
  bench.finish_all_but_runs()
  expect bench.answers() == [zero_on(1), :predicted(:chances(1, Frozen.of([0.0, 1.0])))]
  expect bench.stop(handle(0)) == :stopped(2)
}

test "a look waits for a change that waits for a run, and then passes later runs" {
  var bench = Bench()
  bench.submit(run_of([:measure(handle(0))], 1))
  bench.submit(:gate(flips(0, 1)[0]))
  bench.submit(wide_endless_run(0))
  bench.submit(chances_of(1))
  bench.finish_all_but_runs()
  expect bench.answers() == []

  bench.start(:batches)
  bench.finish(0)
  bench.finish_all_but_runs()
  expect bench.answers()[1..] == [:done, :predicted(:chances(1, Frozen.of([0.0, 1.0])))]
}

test "a gate waits for a look that has passed a run, even once the run has ended" {
  var bench = Bench()
  bench.submit(wide_endless_run(0))
  bench.submit(:state(handle(0), 0))
  bench.submit(:gate(flips(0, 1)[0]))
  expect bench.stop(handle(0)) == :stopped(1)
  bench.start_all()
  expect bench.running.map(((ticket, _)) => Int(ticket)) == [2]
  bench.finish_all()
  expect bench.answers()[1..] == [zero_on(0), :done]
}

type Look = state(Wire) | predict(Asking, moves: List<Move>)

// The model's tallies come from the run's seed and the qubits alone, so a look can't show in them.
test "looks between a run's steps are answered, and leave its tallies as they would be" (
  preparation: List<Move>,
  step: Move,
  looks: List<Look>,
) {
  var comparison = Comparison(has_ballast: true)
  for move in preparation { comparison.play(:submit(:apply(move))) }
  comparison.bench.finish_all()
  comparison.play(:submit(:trials(step, step.target, 255)))
  for look in looks {
    comparison.play(:submit(match look {
      :state(wire) => :state(wire)
      :predict(asking, moves) => :predict(asking, moves)
    }))

    comparison.bench.finish_all_but_runs()
    for event in [Event.pause, :start(:batches), :finish_after_one_step(0)] {
      comparison.play(event)
    }

    expect comparison.unanswered.all((_, (operation, _)) => operation is :trials(_))
  }

  comparison.check_the_end()
}

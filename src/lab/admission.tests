import sim
import ../limits
import ../one_table { controlled_x, handle, qubit_count }
import ../prediction { Prediction }
import ../serial { ballast_count }
import ../trials

// Its reply would take a 32nd of a full backlog. It repeats one wire, so as to hold up no other.
fn bulky_look(wire: Int) -> Operation {
  :predict(Prediction(:chances, List.filled(16, handle(wire)), []))
}

// Returns a bench whose client's backlog is full of calls that wait for a run on wire 0.
fn Bench.full() -> Bench {
  sim.set_max_delay(0ms)
  var bench = Bench()
  _ = tasks.sleep(1h)  // Time that the client spends idle doesn't count as being stuck.
  bench.submit(wide_endless_run(0))
  bench.submit(:measure(handle(0)))
  for _ in 0..32 {
    expect bench.lab.unfinished_bytes(bench.client) < max_backlog
    bench.submit(bulky_look(0))
  }

  expect bench.lab.unfinished_bytes(bench.client) >= max_backlog
  bench
}

// Whether the client's next request can be read, at once or after one pause of this length.
fn Bench.reads_after(edit self, pause: Duration) -> Bool {
  if @lab.load(@client) is not :overflowing { return true }
  if @lab.pause_or_refuse(edit @tx, @client) is :goes_on { return true }
  _ = tasks.sleep(pause)
  @lab.end_pause(@client, pause)
  @lab.pause_or_refuse(edit @tx, @client) is :goes_on
}

fn Lab.unfinished_bytes(self, client: ClientId) -> Size {
  @clients.at(client).backlog.bytes + @clients.at(client).run_bytes
}

test "a client is busy until its last call or run is answered, and overflows one call past full" {
  var bench = Bench()
  expect bench.lab.load(bench.client) == :idle
  bench.submit(each(Operation.measure(handle(0)), run_of([:measure(handle(0))], 1)))
  expect bench.lab.load(bench.client) == :busy
  bench.finish_all()
  expect bench.lab.load(bench.client) == :idle

  bench = Bench.full()
  expect bench.lab.load(bench.client) == :busy
  bench.submit(:measure(handle(1)))
  expect bench.lab.load(bench.client) == :overflowing
  bench.finish_all_but_runs()
  expect bench.lab.load(bench.client) == :busy
}

test "with a full backlog, no call waits for a run that it doesn't share a group with" (
  before: List<Order>,
  after: List<Order>,
) {
  var bench = Bench.full()
  guest = bench.lab.join()
  for order in before { bench.submit(order.operation(), guest) }
  for order in after {
    expect bench.reads_after(0s)
    bench.submit(order.operation())
    bench.finish_all_but_runs()
    expect bench.reads_after(1s)
    expect bench.answers().size == Int(order is not :trials(_, _, _))
    expect bench.lab.has_right_turns()
  }

  unrelated = handle(qubit_count + ballast_count)
  _ = bench.lab.create(bench.client, [unrelated])
  bench.submit(:measure(unrelated))
  bench.finish_all_but_runs()
  expect bench.answers() == [:measured(false)]
}

test "a call that finds the backlog stuck behind a run is refused after a second" {
  var bench = Bench.full()
  guest = bench.lab.join()
  bench.submit(:gate(controlled_x(0, 1)), guest)
  full = bench.lab.unfinished_bytes(bench.client)

  // These are behind a run, behind a call that's behind one, and a prediction that's behind
  // gates.
  bench.submit(each(Operation.measure(handle(0)), :measure(handle(1)), chances_of(1)))

  expect not bench.reads_after(999ms)
  expect bench.reads_after(1ms)

  // The next one doesn't take another second, even after a call that got through.
  bench.submit(:measure(handle(3)))
  bench.finish_all_but_runs()
  bench.submit(:measure(handle(0)))
  expect bench.reads_after(0s)
  refused = Answer.refused(:too_many_calls)
  expect bench.answers() == [refused, :measured(false), refused]
  expect bench.lab.unfinished_bytes(bench.client) == full
}

test "pauses for runs add up, and are forgotten after a second without one" {
  var bench = Bench.full()
  guest = bench.lab.join()
  bench.submit(wide_endless_run(1), guest)
  bench.submit(:measure(handle(1)))
  expect not bench.reads_after(600ms)
  _ = bench.stop(handle(1))
  bench.finish_all_but_runs()
  expect bench.reads_after(0s)

  (gap, left) = each((1s, 400ms), (1001ms, 1s))
  _ = tasks.sleep(gap)
  bench.submit(:measure(handle(0)))
  expect not bench.reads_after(left - 1ms) and bench.reads_after(1ms)
}

test "a pause for other work leaves a run its whole second" {
  var bench = Bench.full()
  bench.submit(:measure(handle(1)))
  expect not bench.reads_after(900ms)
  bench.finish_all_but_runs()
  bench.submit(:measure(handle(0)))
  expect not bench.reads_after(999ms) and bench.reads_after(1ms)
}

test "a call that waits for other work is held back, and isn't refused" {
  var bench = Bench.full()
  guest = bench.lab.join()
  bench.submit(:measure(handle(1)), guest)
  bench.submit(:measure(handle(1)))
  expect not bench.reads_after(1h)
  bench.finish_all_but_runs()
  expect bench.reads_after(0s) and bench.answers() == [:measured(false)]
}

test "in low memory a backlog is full sooner, and other groups still get through" {
  sim.set_max_delay(0ms)
  var bench = Bench()
  bench.has_memory = false
  for operation in [wide_endless_run(0), :measure(handle(0)), bulky_look(0)] {
    bench.submit(operation)
    expect bench.reads_after(0s)
  }

  bench.submit(:measure(handle(0)))
  expect not bench.reads_after(999ms)
  expect bench.reads_after(1ms)
  bench.submit(:measure(handle(0)))
  expect bench.reads_after(0s)
  bench.submit(:measure(handle(1)))
  bench.finish_all_but_runs()
  refused = Answer.refused(:too_many_calls)
  expect bench.answers() == [refused, refused, :measured(false)]

  bench.has_memory = true
  bench.submit(:measure(handle(0)))
  expect bench.reads_after(0s) and bench.answers() == []
}

test "replies to predictions fill a backlog, which holds the next back without refusing it" {
  var bench = Bench()
  for _ in 0..32 { bench.submit(chances_of(16)) }
  expect bench.lab.unfinished_bytes(bench.client) >= max_backlog
  bench.submit(chances_of(16))
  expect not bench.reads_after(1h) and bench.answers() == []
}

test "with a full backlog, runs get no look refused, however long the look waits" {
  var bench = Bench.full()
  for _ in 0..32 { bench.submit(wide_endless_run(1)) }
  if each(false, true) { bench.submit(:state(handle(1), 0), bench.lab.join()) }
  bench.submit(:state(handle(1), 0))
  expect not bench.reads_after(1h)
  bench.finish_all_but_runs()
  expect bench.reads_after(0s) and bench.answers() == [zero_on(1)]
}

test "a run that finds the backlog full of looks at other groups streams on" {
  var bench = Bench()
  for _ in 0..32 { bench.submit(chances_of(16)) }
  bench.submit(run_of([:measure(handle(20))], limits.max_trials))
  for _ in 0..3 {
    bench.start(:batches)
    bench.finish(0)
    _ = bench.reads_after(1s)
  }

  expect bench.stop(handle(20)) == :stopped(1)
}

test "a sweep of short runs is read at once, and none is refused" {
  var bench = Bench()
  for _ in 0..300 {
    bench.submit(run_of(List.filled(16, trials.Step.measure(handle(0))), 1))
    expect bench.reads_after(0s)
  }

  bench.finish_all()
  expect bench.answers().count(answer => answer is :tally(_, :finished)) == 300
}

test "a run past its connection's limit is refused as it arrives, and nothing else is" {
  (has_memory, step_count, most) = each((true, 1100, 421), (false, 0, 57))
  var bench = Bench { ..Bench(), has_memory }
  steps = flips(0, step_count).map(gate => trials.Step.gate(gate)) + [:measure(handle(0))]
  run = run_of(steps, limits.max_trials)
  for _ in 0..=most { bench.submit(run) }
  expect bench.answers() == [:refused(:too_many_calls)] and bench.reads_after(0s)

  bench.submit(run, bench.lab.join())
  bench.submit(:state(handle(0), 0))
  bench.finish_all_but_runs()
  expect bench.answers() == [zero_on(0)]
  expect bench.stop(handle(0)) == :stopped(most + 1)
  bench.submit(run)
  expect bench.stop(handle(0)) == :stopped(1)
}

// Does the work that needs no run to end, and then ends the runs whose turn it is.
fn Bench.end_runs(edit self) {
  @finish_all_but_runs()
  while @lab.start(edit @tx, :batches) is some(started) { @running.push(started) }
  for (ticket, job) in replace(edit @running, []) {
    :trials(run) = job.operation else panic("that job isn't a run")
    @lab.finish(edit @tx, ticket, :unchanged(:tally(run.tally, :finished)))
  }
}

// The clock ticks every 100 ms, and only runs take any time.
test "whatever a sweep has between its runs, and however fast they end, it's read within a second" (
  between: List<Order>,
  ticks_per_run: u8,
  has_memory: Bool,
) {
  sim.set_max_delay(0ms)
  var bench = Bench(), ticks = 0
  bench.has_memory = has_memory
  round = [wide_endless_run(0)] + between.first_items(4).map(order => order.operation())
  for operation in List.filled(50, round).flatten() {
    bench.submit(operation)
    bench.finish_all_but_runs()
    while not bench.reads_after(100ms) {
      ticks += 1
      if ticks % (1 + Int(ticks_per_run)) == 0 { bench.end_runs() }
      bench.finish_all_but_runs()
    }
  }

  expect ticks <= 10
}

import sim
import ../one_table { handle }
import ../reply

// Does one batch of each run, and returns the count of trials in each tally that's then waiting.
fn Bench.batch_after(
  edit self,
  pause: Duration,
  reads: Bool = true,
) -> List<(Int, reply.RunStatus)> {
  _ = tasks.sleep(pause)
  @start_all()
  while not @running.is_empty() { @finish(0) }
  if not reads { return [] }
  @replies(@client).filter_map(it => {
    if it.answer is :tally(tally, status) { (Int(tally.completed), status) } else { none }
  })
}

test "tallies stream ten times a second at most, and don't pile up for a slow reader" {
  sim.set_max_delay(0ms)
  var bench = Bench()
  bench.submit(run_of([:measure(handle(0))], 100))
  expect bench.batch_after(60ms) == []
  expect bench.batch_after(60ms) == [(3, :running)]
  expect bench.batch_after(60ms) == []
  _ = bench.batch_after(1s, reads: false)
  _ = bench.batch_after(1s, reads: false)
  expect bench.batch_after(1s) == [(15, :running)]
  expect bench.batch_after(0ms) == [(100, :finished)]
}

test "a job that ends in the middle of a batch sends no tally" {
  var bench = Bench()
  bench.submit(run_of([:measure(handle(0))], 100))
  expect bench.batch_after(1s) == [(1, :running)]
  _ = tasks.sleep(1s)
  bench.start_all()
  bench.finish(0, is_one_step: true)
  expect bench.answers() == []
  expect bench.batch_after(0s) == [(3, :running)]
}

test "a stop ends waiting runs too, and a batch that was under way isn't counted" {
  var bench = Bench()
  for wire in [0, 0, 1] { bench.submit(run_of([:measure(handle(wire))], 3)) }
  expect bench.batch_after(0ms) == []
  bench.start_all()
  expect bench.stop(handle(0)) == :stopped(2)
  expect bench.batch_after(0ms) == [(1, :stopped), (0, :stopped), (3, :finished)]
}

test "a stop that's done in parts leaves the runs that came after it" {
  var bench = Bench()
  for _ in 0..3 { bench.submit(wide_endless_run(0)) }
  stop = bench.lab.stop_for(handle(0)) else panic("there's no such qubit")
  expect bench.lab.stop_runs(edit bench.tx, stop, most: 2) == 2
  bench.submit(wide_endless_run(0))
  expect bench.lab.stop_runs(edit bench.tx, stop, most: 2) == 1
  expect bench.lab.calls.keys() == [Ticket(4)]
}

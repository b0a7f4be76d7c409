import ../one_table { handle }

test "a look is under way from its turn until its answer has been sent" {
  var bench = Bench()
  bench.submit(wide_endless_run(0))
  bench.submit(:measure(handle(0)))
  bench.submit(each(Operation.state(handle(0), 0), chances_of(1)))
  expect not bench.lab.has_looks_under_way()  // A run that waited for this look would never go on.

  _ = bench.stop(handle(0))
  bench.start(:quick)
  bench.finish(0)
  expect bench.lab.has_looks_under_way()
  bench.finish_all()
  expect bench.answers().size == 3 and bench.lab.has_looks_under_way()
  bench.lab.mark_looks_sent(bench.client, 1)
  expect not bench.lab.has_looks_under_way()
}

test "memory is kept for the largest run that has begun, until it ends" {
  var bench = Bench()
  for wire in 0..3 { bench.submit(wide_endless_run(wire)) }
  _ = bench.stop(handle(2))
  for number in 1..=3 { bench.lab.keep_memory_for_run(Ticket(number), 100 * number) }
  expect bench.lab.memory_kept_for_runs() == 200
  _ = bench.stop(handle(1))
  expect bench.lab.memory_kept_for_runs() == 100
  bench.leave()
  expect bench.lab.memory_kept_for_runs() == 0
}

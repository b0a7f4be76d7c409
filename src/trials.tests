import ./gate { Fixed }
import ./one_table { Move, OneTable, Wire, fresh_groups, handle }

type Stage { moves: List<Move>, measured: Wire }
type Stages = List<Stage> where 1 <= it.size <= 4

fn steps_of(stages: [Stage]) -> List<Step> {
  stages.flat_map(stage => {
    stage.moves.first_items(6).map(move => Step.gate(move.gate()))
      + [Step.measure(handle(stage.measured))]
  })
}

// Runs to the end, and checks every tally on the way.
fn finished(steps: List<Step>, wanted: TrialCount, budget: Size = 0) -> Tally {
  var run = Run.of(steps, wanted) else panic("there are no measurements")
  while not run.is_done() {
    before = run.tally.completed
    _ = run.advance(Register(fresh_groups()), seed: 7, budget: budget)
    expect before <= run.tally.completed <= wanted
    expect before < run.tally.completed or run.batch is not none
    expect run.tally.rows().sum(row => row.count) == run.tally.completed
  }

  run.tally.value
}

// The chance of this outcome, by the Born rule on one big table.
fn chance_of(steps: [Step], outcome: Text) -> F64 {
  var state = OneTable {}, chance = 1.0, measured = 0
  for step in steps {
    match step {
      :gate(gate) => state.apply(gate)
      :measure(qubit) => {
        is_one = outcome[measured] == '1'
        measured += 1
        chance *= state.chance(qubit, is_one)
        if chance < 1e-20 { return 0.0 }
        state.collapse(qubit, is_one)
      }
    }
  }

  chance
}

test "tallies follow the Born rule" (stages: Stages) {
  steps = steps_of(stages)
  rows = finished(steps, 2000).rows()
  for outcome in 0..(1 << stages.size) {
    expected = 2000.0 * chance_of(steps, outcome.to_radix(2, stages.size))
    count = rows.first_where(row => row.outcome == outcome)?.count else 0
    allowed = if expected == 0.0 { 0.0 } else { 6.0 * expected.sqrt() + 6.0 }  // six deviations
    expect (F64(count) - expected).abs() <= allowed
  }
}

test "where a run is paused makes no difference to its tally" (stages: Stages, budget: u16) {
  steps = steps_of(stages)
  expect finished(steps, 100, budget) == finished(steps, 100, batch_cost)
}

// What the tallies and the waiting branches hold, apart from qubits that are by themselves.
fn Run.held_bytes(self) -> Int {
  batch = @batch else return 0
  tables = batch.branches.flat_map(branch => branch.register.groups.map(it => it.amplitudes.size))
  16 * tables.filter(size => size > 2).sum() + (8 << batch.tally.digits) + (8 << @tally.digits)
}

test "a run never holds more than the memory that it asks for" (
  stages: Stages,
  before: List<Move>,
) {
  var register = Register(fresh_groups())
  for move in before { register.apply(move.gate()) }
  spread = List.filled_by(one_table.qubit_count, wire => {
    Step.gate(Gate { matrix: Fixed.h.matrix(), target: handle(wire) })
  })

  var run = Run.of(spread + steps_of(stages), 50) else panic("there are no measurements")
  while not run.is_done() {
    _ = run.advance(register, seed: 7, budget: 0)
    expect run.held_bytes() <= run.working_memory(register.groups)
  }
}

test "a run on separate qubits asks for little memory, however many it names" {
  steps =
    List.filled_by(20, wire => Step.gate(Gate { matrix: Fixed.h.matrix(), target: handle(wire) }))
  run = Run.of(steps + [Step.measure(handle(0))], 1) else panic("there are no measurements")
  expect run.working_memory(fresh_groups(20)) < 1000
}

test "trials that are too many to draw in one step all get their draws" {
  spread = Step.gate(Gate { matrix: Fixed.h.matrix(), target: handle(0) })
  wanted = batch_cost + batch_cost / 4
  start = Run.of([spread, :measure(handle(0))], wanted) else panic("there are no measurements")
  var run = Run { ..start, batch_size: wanted }
  while not run.is_done() {
    _ = run.advance(Register(fresh_groups()), seed: 7, budget: 0)
  }

  expect run.tally.rows().map(row => (row.count - wanted / 2).abs() < 20_000) == [true, true]
}

test "exactly the wanted trials are run, and a repeated measurement agrees in each" {
  wanted = each(1, 2, 3, 7, 8, 1000)
  spread = Step.gate(Gate { matrix: Fixed.h.matrix(), target: handle(0) })
  tally = finished([spread, :measure(handle(0)), :measure(handle(0))], wanted)
  expect tally.completed == wanted
  expect tally.rows().all(row => row.outcome is 0b00 | 0b11)
}

test "a trial has from 1 to 16 measurements" {
  count = each(0, 1, 16, 17)
  expect (Run.of(List.filled(count, Step.measure(handle(0))), 1) is none) == (count is 0 | 17)
}

test "a short run finishes within one job's budget" {
  var run = Run.of([:measure(handle(0))], 100_000) else panic("there are no measurements")
  _ = run.advance(Register(fresh_groups()), seed: 7, budget: batch_cost)
  expect run.is_done()
}

// What the tests in lab/ share: operations to send, and a lab in which they play the workers.
import ./limits
import ./trials
import ./gate { Fixed, Gate }
import ./prediction { Prediction }
import ./one_table { Asking, Move, Wire, controlled_x, handle, qubit_count }
import ./serial { ballast_count, named_by }

// The ballast forms two groups. With one wire, a merge of both has 21 qubits. With two wires, the
// left one is past the quick lane.
table Ballast | first: Int       | size: Int {
  left        | qubit_count      | 11
  right       | qubit_count + 11 | 9
}

type Order =
  | apply(Move)
  | measure(Wire)
  | free(Wire)
  | state(Wire)
  | trials(Move, also_measured: Wire, count: u8)
  // This joins the two groups, and changes no amplitude, since its control is 0.
  | load(Wire, Ballast)
  | predict(Asking, moves: List<Move>)

fn Order.operation(self) -> Operation {
  match self {
    :apply(move) => :gate(move.gate())
    :measure(wire) => :measure(handle(wire))
    :free(wire) => :free(handle(wire))
    :state(wire) => :state(handle(wire), 0)
    :trials(move, also_measured, count) => run_of(
      [:gate(move.gate()), :measure(handle(move.target)), :measure(handle(also_measured))],
      Int(count) + 1,
    )
    :load(wire, ballast) => :gate(controlled_x(ballast.first, wire))
    :predict(asking, moves) => :predict(
      Prediction(asking.question(), asking.qubits(), moves.first_items(3).map(move => move.gate()))
    )
  }
}

fn run_of(steps: List<trials.Step>, count: Int) -> Operation {
  :trials(Run.of(steps, count) else panic("there are no measurements"))
}

fn wide_endless_run(wire: Int) -> Operation {
  run_of(List.filled(16, trials.Step.measure(handle(wire))), limits.max_trials)
}

// Asks for the chances of the first wires.
fn chances_of(wires: Int, steps: List<Gate> = []) -> Operation {
  :predict(Prediction(:chances, List.filled_by(wires, wire => handle(wire)), steps))
}

fn flips(wire: Int, count: Int, controls: List<Uuid> = []) -> List<Gate> {
  List.filled(count, Gate { matrix: Fixed.x.matrix(), target: handle(wire), controls })
}

fn zero_on(wire: Int) -> Answer { :state(Group.certain(handle(wire), false).page(0)) }

// A lab with one client, in which the test plays the workers.
type Bench {
  lab: Lab,
  client: ClientId,
  tx: Tx = Tx.for_test(),
  has_memory: Bool = true,
  sent: Int = 0,
  running: List<(Ticket, Job)> = [],
}

fn Bench.new() -> Bench {
  var lab = Lab {}
  client = lab.join()
  _ = lab.create(client, List.filled_by(qubit_count + ballast_count, wire => handle(wire)))
  Bench { lab, client }
}

// A request's id is its position, and so is its seed.
fn Bench.submit(edit self, operation: Operation, client: ClientId? = none) {
  caller = Caller { client: client else @client, id: RequestId(@sent) }
  @lab.receive(edit @tx, caller, operation, u64(@sent), @has_memory)
  @sent += 1
}

// A part has just two runs here, so that generated stops have several.
fn Bench.stop(edit self, qubit: Uuid) -> Answer {
  stop = @lab.stop_for(qubit) else return :refused(:unknown_qubit(qubit))
  var stopped = 0
  loop {
    part = @lab.stop_runs(edit @tx, stop, most: 2)
    stopped += part
    if part < 2 { return :stopped(stopped) }
  }
}

fn Bench.replies(edit self, client: ClientId) -> List<Reply> {
  var replies = List<Reply>()
  while @lab.has_replies(client) { replies.append(@lab.take_replies(client)) }
  replies
}

fn Bench.answers(edit self) -> List<Answer> { @replies(@client).map(it => it.answer) }

fn Bench.leave(edit self) {
  @lab.drop_calls(edit @tx, @lab.calls_of(@client))
  @lab.leave(edit @tx, @client)
}

fn Bench.start_all(edit self) {
  while Lane.all.first_where(lane => not @lab.ready[Int(lane)].is_empty()) is some(lane) {
    @start(lane)
  }
}

fn Bench.start(edit self, lane: Lane) {
  if @lab.start(edit @tx, lane) is some(started) { @running.push(started) }
}

// A run's job goes on to the end of a batch, and a prediction's to its end, unless `is_one_step` is
// set.
fn Bench.finish(edit self, choice: Int, is_one_step: Bool = false) {
  if @running.is_empty() { return }
  (ticket, job) = @running.remove(choice % @running.size)
  @lab.finish(edit @tx, ticket, if is_one_step { job.run(budget: 0) } else { one_batch_of(job) })
}

fn one_batch_of(take job: Job) -> Outcome {
  if job.operation is :predict(_) { return job.run() }
  loop {
    outcome = job.run(budget: 0)
    :unfinished(:trials(run)) = outcome else return outcome
    if job.operation is :trials(before) and before.tally != run.tally { return outcome }
    job.operation = Frozen.of(Operation.trials(run))
  }
}

fn Bench.finish_all(edit self) {
  @start_all()
  while not @running.is_empty() {
    @finish(@running.size - 1)
    @start_all()
  }
}

// Does all the work that doesn't need a run to end.
fn Bench.finish_all_but_runs(edit self) {
  while [Lane.quick, :large, :predictions].first_where(it => not @lab.ready[Int(it)].is_empty())
      is some(lane) {
    @start(lane)
    @finish(0)
  }
}

// The rule for turns, from the spec's words.
fn Lab.has_right_turns(self) -> Bool {
  not @calls.any((ticket, call) => {
    is_held_up = @calls.any((other, earlier) => {
      passes = call.operation is :state(_, _) | :predict(_) and earlier.operation is :trials(_)
      other < ticket and @share_a_group(call, earlier) and not passes
    })

    call.has_turn == is_held_up
  })
}

fn Lab.share_a_group(self, a: Call, b: Call) -> Bool {
  named_by(a.operation).any(mine => @touches(b.operation, mine))
}

fn Lab.touches(self, operation: Operation, mine: Uuid) -> Bool {
  named_by(operation).any(theirs => {
    mine == theirs or (@qubits.get(mine) is some(qubit) and qubit.group.qubits.has(theirs))
  })
}

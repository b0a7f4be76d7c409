// Repeated trials of an experiment, each on a fresh copy of the qubits, done a batch at a time.
import random { Rng }
import uuid { Uuid }
import ./estimates { handle_bytes, job_budget, step_bytes, step_overhead }
import ./gate { Gate }
import ./group { Group, table_bytes }
import ./limits { max_trials }
import ./register { Register }
import ./tally { Digits, Tally }

pub type Step = gate(Gate) | measure(Uuid)
pub type TrialCount = Int where 1 <= it <= max_trials

// Batches double in size until one costs as much as a job may. That's enough to follow every
// outcome of the largest table at once, so its trials needn't be done a few at a time.
const batch_cost = job_budget

pub type Run {
  pub readonly steps: Frozen<List<Step>>,
  pub readonly wanted: TrialCount,
  pub readonly tally: Frozen<Tally>,  // Replies share it, so a stop copies no counts.
  batch: Batch? = none,
  batch_size: TrialCount = 1,
  first_trial_cost: Int = 0,
}
  claim @tally.completed <= @wanted
  claim if @batch is some(batch) { batch.goal == min(@tally.completed + @batch_size, @wanted) }

// Returns none if the steps have no measurement, or too many.
pub fn Run.of(take steps: List<Step>, wanted: TrialCount) -> Run? {
  digits = try Digits.of(steps.count(step => step is :measure(_)))
  Run { steps: Frozen.of(steps), wanted, tally: Frozen.of(Tally(digits)) }
}

pub fn Run.has_begun(self) -> Bool { @batch is not none or @tally.completed > 0 }
pub fn Run.is_done(self) -> Bool { @tally.completed == @wanted }

// Returns the qubits that its steps name, each as often as it's named.
pub fn Run.mentions(self) -> List<Uuid> {
  @steps.flat_map(step => match step {
    :gate(gate) => gate.qubits()
    :measure(qubit) => [qubit]
  })
}

// Estimates the bytes that its steps take.
pub fn Run.request_size(self) -> Size { step_bytes * @steps.size + handle_bytes * @mentions().size }

// The most bytes that it holds at once: its own tally and its batch's, a waiting branch for each
// measurement, and the tables that a step reads and makes. Outcomes don't affect which qubits may
// share a table.
pub fn Run.working_memory(self, groups: [Frozen<Group>]) -> Int {
  var joined = Set<Uuid>()
  for group in groups {
    if group.qubits.size > 1 { joined.extend(group.qubits) }
  }

  var waiting = 0, most_joined = joined.size
  for step in @steps {
    match step {
      :gate(gate) => if not gate.controls.is_empty() { joined.extend(gate.qubits()) }
      :measure(qubit) => {
        _ = joined.swap_remove(qubit)
        waiting += table_bytes(joined.size)
      }
    }

    most_joined = max(most_joined, joined.size)
  }

  2 * (8 << @tally.digits) + waiting + 2 * table_bytes(most_joined)
}

// Does one step, and then more until they have cost `budget`, and returns the cost. It may stop in
// the middle of a trial, and the next call goes on from there.
pub fn Run.advance(edit self, register: Register, seed: u64, budget: Size) -> Int {
  // No run, whatever its steps, keeps a worker from other runs, a stop or a shutdown for long.
  claim result <= budget + 2 * batch_cost

  claim @wanted == old @wanted
  claim @tally.completed >= old @tally.completed

  var spent = @do_step(register, seed)
  while spent < budget and not @is_done() { spent += @do_step(register, seed) }
  spent
}

// Returns what the step cost.
fn Run.do_step(edit self, register: Register, seed: u64) -> Int {
  claim result <= 2 * batch_cost
  claim @wanted == old @wanted
  claim @tally.completed
    == if @batch is none {
      min(old @tally.completed + old @batch_size, @wanted)
    } else {
      old @tally.completed
    }

  var batch = @batch.take() else @new_batch(register, seed)
  cost = batch.do_step(@steps)
  if not batch.branches.is_empty() {
    @batch = batch
    return cost
  }

  if @tally.completed == 0 { @first_trial_cost = batch.cost }
  @tally = Frozen.of(take batch.tally)

  // Trials share their work, so even if one alone is costly, many together may cost little more.
  if batch.cost < batch_cost + 2 * @first_trial_cost { @batch_size = min(2 * @batch_size, @wanted) }
  cost
}

fn Run.new_batch(self, register: Register, seed: u64) -> Batch {
  trials = min(@batch_size, @wanted - @tally.completed)
  Batch {
    goal: @tally.completed + trials,
    tally: @tally.value,
    branches: [Branch { register, trials }],
    rng: random.stream(seed, @tally.completed),
  }
}

// Trials that are under way together. They end in the order of their outcomes, so this tally is
// lopsided until all have, and only then becomes the run's.
type Batch { goal: Size, tally: Tally, branches: List<Branch>, rng: Rng, cost: Int = 0 }
  // No trial is lost or counted twice.
  claim @tally.completed + @branches.sum(branch => branch.trials) == @goal

// Trials whose measurements so far all gave `outcome`, so that they share one register.
data Branch { register: Register, trials: Size, outcome: Int = 0, steps_done: Size = 0 }

// Takes the newest branch through its next step, and returns the cost.
fn Batch.do_step(edit self, steps: [Step]) -> Int {
  claim result <= 2 * batch_cost
  claim @goal == old @goal

  var branch = @branches.pop() else panic("the batch has ended")
  if branch.steps_done == steps.size {
    @tally.record(branch.outcome, branch.trials)
    return 0
  }

  var cost = step_overhead
  match steps[branch.steps_done] {
    :gate(gate) => {
      branch.register.apply(gate)
      branch.steps_done += 1
      cost += branch.register.group_of(gate.target).amplitudes.size
      @branches.push(branch)
    }
    :measure(qubit) => {
      // Each trial makes its own draw, and they part ways. Too many for one step take several.
      drawn = min(branch.trials, batch_cost)
      ones = count_ones(edit @rng, branch.register.chance_of_one(qubit), drawn)
      cost += branch.register.group_of(qubit).amplitudes.size + drawn
      if drawn < branch.trials {
        @branches.push(Branch { ..branch, trials: branch.trials - drawn })
      }

      if ones > 0 { @branches.push(branch.measured(qubit, true, ones)) }
      if ones < drawn { @branches.push(branch.measured(qubit, false, drawn - ones)) }
    }
  }

  @cost += cost
  cost
}

// Returns the branch for those of these trials in which the qubit was measured as `is_one` says.
fn Branch.measured(take self, qubit: Uuid, is_one: Bool, trials: Size) -> Branch {
  var register = @register
  register.collapse(qubit, is_one)
  Branch { register, trials, outcome: 2 * @outcome + Int(is_one), steps_done: @steps_done + 1 }
}

fn count_ones(edit rng: Rng, chance_of_one: F64, trials: Size) -> Size {
  claim result <= trials

  var ones = 0
  for _ in 0..trials { ones += Int(rng.float() < chance_of_one) }
  ones
}

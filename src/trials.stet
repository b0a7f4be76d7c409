// Repeated trials of an experiment, each on a fresh copy of the qubits, done a batch at a time.
import random { Rng }
import uuid { Uuid }
import ./gate { Gate }
import ./limits { max_trials }
import ./register { Register }
import ./tally { Digits, Tally }

pub type Step = gate(Gate) | measure(Uuid)
pub type TrialCount = Int where 1 <= it <= max_trials

// A batch's cost is about the number of amplitudes that it visits. Batches double in size until
// one costs this much, which takes about a tenth of a second. That's enough to follow every outcome
// of the largest table at once, so its trials needn't be done a few at a time.
pub const batch_cost = 1 << 25
const step_overhead = 64

pub type Run {
  pub readonly steps: Frozen<List<Step>>,
  pub readonly wanted: TrialCount,
  pub readonly tally: Tally,
  batch_size: TrialCount = 1,
  first_trial_cost: Int = 0,
}
  claim @tally.completed <= @wanted

// Returns none if the steps have no measurement, or too many.
pub fn Run.of(take steps: List<Step>, wanted: TrialCount) -> Run? {
  digits = try Digits.of(steps.count(step => step is :measure(_)))
  Run { steps: Frozen.of(steps), wanted, tally: Tally(digits) }
}

pub fn Run.is_done(self) -> Bool { @tally.completed == @wanted }

pub fn Run.qubits(self) -> List<Uuid> {
  @steps.flat_map(step => match step {
    :gate(gate) => gate.qubits()
    :measure(qubit) => [qubit]
  })
}

// Does one batch, and then more until they have cost `budget`. So a short run needs only one job,
// and doesn't wait behind the long runs again for each of its small batches. Returns the cost.
pub fn Run.advance(edit self, register: Register, seed: u64, budget: Size) -> Int {
  // No run, whatever its steps, keeps a worker from other runs, a stop or a shutdown for long.
  claim result <= budget + 2 * batch_cost

  claim @wanted == old @wanted
  claim @is_done() or @tally.completed > old @tally.completed

  var spent = @do_batch(register, seed)
  while spent < budget and not @is_done() { spent += @do_batch(register, seed) }
  spent
}

// Returns what the batch cost.
fn Run.do_batch(edit self, register: Register, seed: u64) -> Int {
  claim @wanted == old @wanted
  claim @tally.completed == min(old @tally.completed + old @batch_size, @wanted)

  var batch = Batch { tally: @tally, rng: random.stream(seed, @tally.completed) }
  batch.follow(@steps, register, 0, min(@batch_size, @wanted - @tally.completed))
  if @tally.completed == 0 { @first_trial_cost = batch.cost }
  @tally = batch.tally

  // Trials share their work, so even if one alone is costly, many together may cost little more.
  if batch.cost < batch_cost + 2 * @first_trial_cost { @batch_size = min(2 * @batch_size, @wanted) }
  batch.cost
}

type Batch { tally: Tally, rng: Rng, cost: Int = 0 }

// Takes some trials through the remaining steps. Their measurements so far all gave `outcome`, so
// they share one register. At the next measurement each makes its own draw, and they part ways.
// allow(deep-input): It goes one level deeper for each measurement, and a trial has 16 at most.
fn Batch.follow(edit self, steps: [Step], take register: Register, outcome: Int, trials: Size) {
  claim @tally.completed == old @tally.completed + trials
  decreases steps.size

  for at, step in steps {
    match step {
      :gate(gate) => {
        register.apply(gate)
        @cost += step_overhead + register.group_of(gate.target).amplitudes.size
      }
      :measure(qubit) => {
        @cost += step_overhead + register.group_of(qubit).amplitudes.size + trials
        ones = count_ones(edit @rng, register.chance_of_one(qubit), trials)
        rest = steps[at + 1..]
        if ones < trials {
          @follow(rest, collapsed(copy register, qubit, false), 2 * outcome, trials - ones)
        }

        if ones > 0 {
          @follow(rest, collapsed(register, qubit, true), 2 * outcome + 1, ones)
        }

        return
      }
    }
  }

  @tally.record(outcome, trials)
}

fn count_ones(edit rng: Rng, chance_of_one: F64, trials: Size) -> Size {
  claim result <= trials

  var ones = 0
  for _ in 0..trials { ones += Int(rng.float() < chance_of_one) }
  ones
}

fn collapsed(take register: Register, qubit: Uuid, is_one: Bool) -> Register {
  register.collapse(qubit, is_one)
  register
}

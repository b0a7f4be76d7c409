// The arithmetic for one call. A job has its own copy of all that it needs, and changes nothing
// else, so it can be dropped halfway.
import random
import uuid { Uuid }
import ./estimates { job_budget, page_row_bytes }
import ./group { Group }
import ./limits { max_amplitudes_per_reply, max_group_size }
import ./prediction { Prediction }
import ./register { Oversized, Register, check_size, leads_to }
import ./reply { Answer }
import ./request { Operation }

pub data Job {
  operation: Frozen<Operation>,
  groups: List<Frozen<Group>>,  // all that the call touches
  working_memory: Int,          // the most bytes that it holds at once, beyond those
  seed: u64,
}

pub fn Job.new(
  take operation: Frozen<Operation>,
  take groups: List<Frozen<Group>>,
  seed: u64,
) -> Job fails Oversized {
  // Only a prediction may touch more than 20 qubits.
  claim if operation is not :predict(_) { fails == (groups.sum(group => group.qubits.size) > 20) }

  if operation is not :predict(_) { check_size(groups) }
  working_memory = match operation {
    :gate(_) | :measure(_) | :free(_) => 2 * group.table_bytes(groups.sum(it => it.qubits.size))
    :state(_, _) =>
      page_row_bytes * min(max_amplitudes_per_reply, groups.sum(it => it.amplitudes.size))
    :trials(run) => run.working_memory(groups)
    :predict(prediction) => prediction.working_memory(groups)
  }

  Job { operation, groups, working_memory, seed }
}

// Returns a working copy of the groups, for any call but a prediction.
fn Job.register(self) -> Register {
  claim identical(result.groups, @groups)

  Register(@groups) catch _ { panic("the job has too many qubits") }
}

pub fn new_seed() -> u64 { Random.bytes(8).load_le64(0) }

pub type Outcome =
  // `groups` replace the ones that their qubits were in.
  | changed(Answer, groups: List<Frozen<Group>>, freed: Uuid?)
  | unchanged(Answer)
  // A run or a prediction has used up its budget, and needs another job to go on from here.
  | unfinished(Operation)

// Each lane has its own workers, so a short job never waits behind a long one. Quick jobs run on
// the server's own thread, and the rest on helper threads.
pub table Lane | workers: Int {
  quick        | 1
  large        | 4
  batches      | 8
  predictions  | 4
}

const max_quick_reach = 12  // A gate on this many qubits takes some microseconds.

// `reach` counts the qubits in all the groups that the call touches.
pub fn lane_for(operation: Operation, reach: Int) -> Lane {
  match operation {
    :gate(_) | :measure(_) | :state(_, _) | :free(_) => if reach <= max_quick_reach {
      :quick
    } else {
      :large
    }
    :trials(_) => :batches
    :predict(prediction) => lane_for_prediction(prediction, reach)
  }
}

// A prediction only shares a lane with gates if it takes no longer than a few of them may.
fn lane_for_prediction(prediction: Prediction, reach: Int) -> Lane {
  if reach > max_group_size { return :predictions }
  cost = prediction.estimated_cost(reach)
  if cost <= 8 << max_quick_reach { return :quick }
  if cost <= 8 << max_group_size { :large } else { :predictions }
}

// Whether the qubit is in just one of these groups, alone, and certain to give this outcome.
pub spec fn leaves_settled(groups: [Frozen<Group>], qubit: Uuid, is_one: Bool) -> Bool {
  groups.size > 0
    and groups[0].is_settled(qubit, is_one)
    and every at in 1..groups.size { not groups[at].qubits.has(qubit) }
}

// `budget` is how much of a run or a prediction to do.
pub fn Job.run(self, budget: Size = job_budget) -> Outcome {
  claim if @operation is :trials(_) | :state(_, _) | :predict(_) { result is not :changed(_, _, _) }
  claim if @operation is :trials(run) and result is :unchanged(:tally(tally, _)) {
    tally.completed == run.wanted
  }

  // A paused call goes on as the same kind of call, so its later jobs change nothing either.
  claim if result is :unfinished(next) {
    (@operation is :trials(_) and next is :trials(_))
      or (@operation is :predict(_) and next is :predict(_))
  }

  // A job can't change a qubit of some other group.
  claim if result is :changed(_, groups, _) {
    every group in groups {
      every qubit in group.qubits {
        any given in @groups { given.qubits.has(qubit) }
      }
    }
  }

  // A measurement reports the outcome that it leaves, and a settled qubit's is the one that it had.
  claim if @operation is :measure(qubit) and @groups.size == 1 {
    result is :changed(:measured(is_one), groups, none)
      and leaves_settled(groups, qubit, is_one)
      and not @groups[0].is_settled(qubit, not is_one)
  }

  // A table that a job changes gets a higher version, and a page has the version of its table.
  claim if result is :changed(_, groups, _) { leads_to(@groups, groups) }
  claim if @operation is :state(_, _) and @groups.size == 1 {
    result is :unchanged(:state(page)) and page.is_of(@groups[0])
  }

  match @operation {
    :gate(gate) => {
      var register = @register()
      register.apply(gate)
      :changed(:done, register.groups, freed: none)
    }
    :measure(qubit) => {
      var register = @register(), rng = random.new(@seed)
      is_one = register.measure(qubit, rng.float())
      :changed(:measured(is_one), register.groups, freed: none)
    }
    :free(qubit) => {
      // To the rest of its group, losing a qubit is the same as an unseen measurement of it.
      var register = @register(), rng = random.new(@seed)
      _ = register.measure(qubit, rng.float())
      :changed(:done, register.groups, freed: qubit)
    }
    :state(qubit, from) => :unchanged(:state(@register().group_of(qubit).page(from)))
    :trials(run) => {
      var next = run
      _ = next.advance(@register(), @seed, budget)
      if next.is_done() {
        :unchanged(:tally(next.tally, :finished))
      } else {
        :unfinished(:trials(next))
      }
    }
    :predict(prediction) => {
      var next = prediction
      _ = next.advance(@groups, budget)
      forecast = next.forecast() else return :unfinished(:predict(next))
      :unchanged(:predicted(forecast))
    }
  }
}

// A slow, plain model of the lab for tests. It does each call at once, on one big table.
import random
import uuid { Uuid }
import ./group { Group, Page }
import ./one_table { OneTable, fresh_groups, handle, qubit_count }
import ./prediction { Prediction }
import ./register { Register }
import ./reply { Answer }
import ./request { Operation }
import ./tally { Tally }
import ./trials { Run }

// The qubits after the wires are ballast. They stay 0, so they make groups large without needing
// room in the model's table.
pub const ballast_count = 20

pub type Expected =
  | exactly(Answer)
  // `changes` counts the gates, measurements and frees that the qubit's groups have had.
  | state(group: Set<Uuid>, OneTable, changes: Int)
  // A run's tally before its first batch, and after each.
  | tallies(List<Frozen<Tally>>)
  // The table is as the prediction's steps would leave it.
  | forecast(Prediction, OneTable)

// Whether this may be the call's reply, if nobody stops it.
pub fn Expected.allows(self, answer: Answer) -> Bool {
  match self {
    :exactly(it) => answer == it
    :state(group, table, _) =>
      answer is :state(page) and Set.of(page.qubits) == group and table.has_factor(page)
    :tallies(all) => match answer {
      :tally(tally, :finished) => all.last() == tally
      :tally(tally, :running) => all[1..all.size - 1].has(tally)
      else => false
    }
    :forecast(asked, table) =>
      answer is :predicted(forecast) and table.allows(asked.question, asked.qubits, forecast)
  }
}

// Whether a stop may leave a run with this tally. One that would be refused never begins.
pub fn Expected.allows_stop_at(self, tally: Frozen<Tally>) -> Bool {
  if self is :tallies(all) { all[..all.size - 1].has(tally) } else { tally.completed == 0 }
}

pub type Serial {
  // A freed qubit stays in the table, with its last value.
  state: OneTable = OneTable {},
  freed: Map<Uuid, Bool> = Map(),
  groups: List<List<Uuid>> = List.filled_by(qubit_count + ballast_count, at => [handle(at)]),
  changes: Map<Uuid, Int> = Map(),
  // The wires again, for runs to draw from. trials.tests compares those draws with the Born rule.
  wires: Register,
}

pub fn Serial.new() -> Serial { Serial { wires: Register(fresh_groups()) } }

pub fn Serial.perform(edit self, operation: Operation, seed: u64) -> Expected {
  named = named_by(operation)
  if named.first_where(qubit => @freed.has(qubit)) is some(qubit) {
    return :exactly(:refused(:unknown_qubit(qubit)))
  }

  touched = @groups.filter(group => named.any(qubit => group.has(qubit))).flatten()
  if touched.size > 20 and operation is not :predict(_) {
    return :exactly(:refused(:too_large(touched.size)))
  }

  if operation is :gate(_) | :measure(_) | :free(_) {
    for qubit in touched { @changes.increment(qubit) }
  }

  match operation {
    :gate(gate) => {
      @state.apply(gate)
      if named.all(qubit => qubit.low < qubit_count) { @wires.apply(gate) }
      @groups.retain(group => not touched.has(group[0]))
      @groups.push(touched)
      :exactly(:done)
    }
    :measure(qubit) => :exactly(:measured(@measure(qubit, seed)))
    :free(qubit) => {
      is_one = @measure(qubit, seed)
      @freed[qubit] = is_one
      :exactly(:done)
    }
    :state(qubit, _) => :state(Set.of(touched), @state, @changes.get(qubit) else 0)
    :trials(run) => :tallies(@tallies(run, seed))
    :predict(prediction) => @predict(prediction)
  }
}

// Does the steps as ordinary gates, on copies. Only one group can be too large, as there are 25
// qubits in all.
fn Serial.predict(self, prediction: Prediction) -> Expected {
  var table = @state, groups = copy @groups
  for gate in prediction.steps {
    table.apply(gate)
    touched = groups.filter(group => named_by(:gate(gate)).any(qubit => group.has(qubit))).flatten()
    groups.retain(group => not touched.has(group[0]))
    groups.push(touched)
  }

  oversized = groups.first_where(group => group.size > 20) else return :forecast(prediction, table)
  :exactly(:refused(:too_large(oversized.size)))
}

// This doesn't use `Operation.qubits`, so a qubit that's missing there shows.
pub fn named_by(operation: Operation) -> List<Uuid> {
  match operation {
    :gate(gate) => gate.controls + [gate.target]
    :measure(qubit) | :free(qubit) | :state(qubit, _) => [qubit]
    :trials(run) => run.steps.flat_map(step => match step {
      :gate(gate) => gate.controls + [gate.target]
      :measure(qubit) => [qubit]
    })
    :predict(prediction) =>
      prediction.qubits + prediction.steps.flat_map(gate => gate.controls + [gate.target])
  }
}

fn Serial.measure(edit self, qubit: Uuid, seed: u64) -> Bool {
  is_one = random.new(seed).float() < @state.chance(qubit, true)
  @state.collapse(qubit, is_one)
  @wires.collapse(qubit, is_one)
  for edit group in @groups { group.retain(other => other != qubit) }
  @groups.retain(group => not group.is_empty())
  @groups.push([qubit])
  is_one
}

fn Serial.tallies(self, take run: Run, seed: u64) -> List<Frozen<Tally>> {
  var tallies: List<Frozen<Tally>> = [run.tally]
  while not run.is_done() {
    _ = run.advance(@wires, seed, budget: 0)
    tallies.push_unique(run.tally)
  }

  tallies
}

// Whether these are the groups of all the qubits that are left, with the right amplitudes.
pub fn Serial.matches(self, groups: List<Frozen<Group>>) -> Bool {
  all = groups + @freed.map((qubit, is_one) => Frozen.of(Group.certain(qubit, is_one)))
  all.size == @groups.size
    and all.all(group => @groups.any(mine => Set.of(mine) == Set.of(group.qubits)))
    and @state.matches(all)
}

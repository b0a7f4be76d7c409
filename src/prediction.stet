// An exact answer about some qubits, as they would be after some gates, worked out a step at a
// time.
//
// It takes one cluster at a time: it does that cluster's gates on a copy, reads the table that they
// leave, and drops it. So however many groups it touches, it only holds a copy of one.
import uuid { Uuid }
import ./cluster { Cluster }
import ./complex { Complex, one }
import ./estimates { job_budget, product_bytes, step_bytes, step_overhead }
import ./gate { Gate }
import ./group { Group, table_bytes }
import ./limits { max_group_size }
import ./question { Forecast, Question }
import ./register { Oversized }

pub type Prediction {
  pub readonly question: Question,
  pub readonly qubits: List<Uuid>,
  pub readonly steps: Frozen<List<Gate>>,
  progress: Progress? = none,
}

// The last of the clusters is under way. `steps_done` counts its gates, and then the passes over
// it.
type Progress { clusters: List<Cluster>, products: List<Complex>, steps_done: Size = 0 }

pub fn Prediction.new(
  take question: Question,
  take qubits: List<Uuid>,
  take steps: List<Gate>,
) -> Prediction {
  Prediction { question, qubits, steps: Frozen.of(steps) }
}

// Returns the qubits that it asks about, and then those that its steps name, with any repeats.
pub fn Prediction.mentions(self) -> List<Uuid> { @qubits + @steps.flat_map(step => step.qubits()) }

// These two estimate the bytes that the server holds for it. Each mention counts as a whole step.
pub fn Prediction.request_size(self) -> Size { step_bytes * @mentions().size + @question.size() }
pub fn Prediction.reply_size(self) -> Size { @question.reply_size(@qubits.size) }

// The most bytes that `advance` holds at once: the steps, the tables that a gate reads and makes,
// and the products, a group's factors and the forecast. Fails if its steps would make a group
// that's too large.
pub fn Prediction.working_memory(self, groups: [Frozen<Group>]) -> Int fails Oversized {
  // Without steps, it joins and copies nothing.
  clusters: List<Cluster> = if @steps.is_empty() { [] } else { cluster.split(groups, @steps) }
  copied = clusters.filter(cluster => not cluster.steps.is_empty() and @depends_on(cluster))
  largest = copied.map(cluster => cluster.register.groups.sum(group => group.qubits.size)).max()
  @request_size()
    + 2 * table_bytes(largest else 0)
    + product_bytes * @question.product_count(@qubits.size)
}

// Estimates the cost of all its steps, if its groups have `reach` qubits in all. It's never far too
// low, but is high if they stay apart.
pub fn Prediction.estimated_cost(self, reach: Int) -> Int {
  require 0 <= reach <= max_group_size

  reading = @question.passes() * @question.cost_per_amplitude(@qubits.size)
  (@steps.size + reading) * (step_overhead + (1 << reach))
}

// Returns the forecast, or none if there's still work to do.
pub fn Prediction.forecast(self) -> Forecast? {
  progress = try @progress
  if not progress.clusters.is_empty() { return none }
  @question.forecast(@qubits.size, progress.products)
}

// Does one step, and then more until they have cost `budget`, and returns the cost. The next call
// goes on from there, and has to be given the same groups, which `working_memory` has accepted.
pub fn Prediction.advance(edit self, groups: [Frozen<Group>], budget: Size) -> Int {
  // No prediction keeps a worker from other calls for long.
  claim result <= budget + job_budget

  var progress = @progress.take() else @begin(groups)
  var spent = progress.do_step(@question, @qubits)
  while spent < budget and not progress.clusters.is_empty() {
    spent += progress.do_step(@question, @qubits)
  }

  @progress = progress
  spent
}

fn Prediction.begin(self, groups: [Frozen<Group>]) -> Progress {
  var clusters = cluster.split(groups, @steps) catch _ { panic("the steps join too many qubits") }
  clusters.retain(it => @depends_on(it))
  Progress { clusters, products: List.filled(@question.product_count(@qubits.size), one) }
}

fn Prediction.depends_on(self, cluster: Cluster) -> Bool {
  cluster.register.groups.any(group => @qubits.any(qubit => group.qubits.has(qubit)))
}

// Does the next gate, or else the next pass over the table that the gates have left, and returns
// the cost.
fn Progress.do_step(edit self, question: Question, qubits: [Uuid]) -> Int {
  claim result <= job_budget

  edit cluster = @clusters.last() else panic("the prediction has ended")
  if cluster.steps.get(@steps_done) is some(gate) {
    cluster.register.apply(gate)
    @steps_done += 1
    return step_overhead + cluster.register.group_of(gate.target).amplitudes.size
  }

  [group] = cluster.register.groups else panic("the steps haven't joined their cluster")
  pass = @steps_done - cluster.steps.size
  cost = question.read(pass, group, qubits, edit @products)
  @steps_done += 1
  if pass + 1 == question.passes() {
    _ = @clusters.pop()
    @steps_done = 0
  }

  step_overhead + cost
}

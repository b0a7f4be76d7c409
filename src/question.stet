// What a prediction can ask about its qubits, and what it's told.
//
// Groups aren't entangled with each other. So each of a question's numbers is a product, with one
// factor from each group, and no table has to be merged to find it.
import uuid { Uuid }
import ./complex { Complex, zero }
import ./group { Group, least_chance }
import ./limits { max_qubits_in_density, max_weight }
import ./readout { Pauli }

pub type Question = chances | expectation(List<Term>) | density

// It has a Pauli matrix for each of the question's qubits.
pub data Term { paulis: List<Pauli>, weight: Weight }
pub type Weight = F64 where -max_weight <= it <= max_weight

pub type Chance = F64 where 0.0 <= it <= 1.0
pub type Mean = F64 where -1.0 <= it <= 1.0

pub type Forecast =
  // There's one for each outcome, in binary order. It's 0 if the outcome is too unlikely to list.
  // Being Frozen, the list counts as long-lived memory until it's sent, so jobs leave room for it.
  | chances(digits: Size, Frozen<List<Chance>>)
  | expectation(values: List<Mean>, weighted_sum: F64)
  | density(rows: List<List<Complex>>, purity: Chance, bloch: [Mean; 3]?)

// How many numbers the question has to work out.
pub fn Question.product_count(self, qubit_count: Size) -> Size {
  match self {
    :chances => 1 << qubit_count
    :expectation(terms) => terms.size
    :density => 1 << (2 * qubit_count)
  }
}

// Estimates the bytes that its terms take.
pub fn Question.size(self) -> Size {
  if self is :expectation(terms) { terms.sum(term => 64 + term.paulis.size) } else { 0 }
}

pub fn Question.reply_size(self, qubit_count: Size) -> Size {
  @product_count(qubit_count) * if self is :density { 16 } else { 8 }
}

// How many times it reads each table.
pub fn Question.passes(self) -> Size {
  if self is :expectation(terms) { terms.size } else { 1 }
}

// Does one pass over a group's table, multiplies the products by the factors that it finds, and
// returns the cost.
pub fn Question.read(
  self,
  pass: Size,
  group: Group,
  qubits: [Uuid],
  edit products: [Complex],
) -> Int {
  match self {
    :chances => multiply(edit products, readout.chances(group, qubits))
    :expectation(terms) =>
      products[pass] = products[pass] * readout.expectation(group, qubits, terms[pass].paulis)
    :density => multiply(edit products, readout.density(group, qubits))
  }

  @cost_per_amplitude(qubits.size) * group.amplitudes.size
}

fn multiply(edit products: [Complex], factors: [Complex]) {
  for at, edit product in products { product = product * factors[at] }
}

// What a pass over a table costs, where a gate on it costs 1.
pub fn Question.cost_per_amplitude(self, qubit_count: Size) -> Int {
  require self is not :density or qubit_count <= max_qubits_in_density
  claim 1 <= result <= 16

  match self {
    :chances => 4
    :expectation(_) => 1
    :density => 1 << qubit_count
  }
}

// The products have to have the factors of all the groups.
pub fn Question.forecast(self, qubit_count: Size, products: [Complex]) -> Forecast {
  match self {
    :chances => :chances(qubit_count, Frozen.of(products.map(product => listed_chance(product.re))))
    :expectation(terms) => {
      values = products.map(product => mean(product.re))
      var weighted_sum = 0.0
      for at, term in terms { weighted_sum += term.weight * values[at] }
      :expectation(values, weighted_sum)
    }
    :density => :density(
      // Adding 0 turns -0 into 0.
      products.chunks(1 << qubit_count).map(row => row.map(it => it + zero)),
      purity(products),
      if qubit_count == 1 { bloch_vector(products) } else { none },
    )
  }
}

// The matrix is Hermitian, so this is the trace of its square. Rounding may take that just past 1.
fn purity(entries: [Complex]) -> Chance { min(entries.sum(entry => entry.squared_length()), 1.0) }

fn bloch_vector(entries: [Complex]) -> [Mean; 3] {
  [top, _, below, bottom] = entries else panic("the matrix isn't of one qubit")
  [mean(2.0 * below.re), mean(2.0 * below.im), mean(top.re - bottom.re)]
}

// Each factor is a share of a total, so rounding can't take a chance past 1.
fn listed_chance(chance: F64) -> Chance {
  if chance < least_chance { 0.0 } else { chance }
}

// Rounding may take a value just out of its range. Adding 0 turns -0 into 0.
fn mean(value: F64) -> Mean { (value + 0.0).clamp(-1.0, 1.0) }

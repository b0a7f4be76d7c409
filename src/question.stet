// What a prediction can ask about its qubits, and what it's told.
//
// Groups aren't entangled with each other. So each of a question's numbers is a product, with one
// factor from each group, and no table has to be merged to find it.
import uuid { Uuid }
import ./complex { Complex }
import ./group { Group, least_chance }
import ./readout

pub type Question = chances

pub type Chance = F64 where 0.0 <= it <= 1.0

pub type Forecast =
  // There's one for each outcome, in binary order. It's 0 if the outcome is too unlikely to list.
  | chances(digits: Size, List<Chance>)

// How many numbers the question has to work out.
pub fn Question.product_count(self, qubit_count: Size) -> Size {
  match self {
    :chances => 1 << qubit_count
  }
}

pub fn Question.reply_size(self, qubit_count: Size) -> Size { 8 * @product_count(qubit_count) }

// Multiplies the products by a group's factors, and returns the cost.
pub fn Question.read(self, group: Group, qubits: [Uuid], edit products: [Complex]) -> Int {
  match self {
    :chances => multiply(edit products, readout.chances(group, qubits))
  }

  @cost_per_amplitude(qubits.size) * group.amplitudes.size + products.size
}

fn multiply(edit products: [Complex], factors: [Complex]) {
  for at, edit product in products { product = product * factors[at] }
}

// What reading a table costs, where a gate on it costs 1.
pub fn Question.cost_per_amplitude(self, _qubit_count: Size) -> Int {
  claim 1 <= result <= 16

  match self {
    :chances => 4
  }
}

// The products have to have the factors of all the groups.
pub fn Question.forecast(self, qubit_count: Size, products: [Complex]) -> Forecast {
  match self {
    :chances => :chances(qubit_count, products.map(product => listed_chance(product.re)))
  }
}

// Each factor is a share of a total, so rounding can't take a chance past 1.
fn listed_chance(chance: F64) -> Chance {
  if chance < least_chance { 0.0 } else { chance }
}

// A group of qubits that may be entangled, and its table of amplitudes.
import uuid { Uuid }
import ./complex { Complex, one, zero }
import ./gate { Gate }
import ./limits { max_amplitudes_per_reply, max_group_size }

// An amplitude's index, written in binary, is its outcome: one digit for each qubit, in order.
pub type Group {
  pub readonly qubits: List<Uuid>,
  pub readonly amplitudes: List<Complex>,
  // This is higher than that of any table that it was made from. So a qubit's version only ever
  // rises, through merges and splits too, though unrelated groups may have the same one.
  pub readonly version: Int = 0,
} where qubits.size <= max_group_size and amplitudes.size == 1 << qubits.size

pub fn table_bytes(qubit_count: Int) -> Int { 16 << qubit_count }

// Returns a qubit by itself, which is certain to be measured as `is_one` says.
pub fn Group.certain(qubit: Uuid, is_one: Bool, version: Int = 0) -> Group {
  Group { qubits: [qubit], amplitudes: if is_one { [zero, one] } else { [one, zero] }, version }
}

// Whether this is the qubit as a measurement leaves it.
pub spec fn Group.is_settled(self, qubit: Uuid, is_one: Bool) -> Bool {
  @qubits == [qubit] and @is_certain(is_one)
}

// Whether this is one qubit by itself, with only one possible outcome.
spec fn Group.is_certain(self, is_one: Bool) -> Bool {
  @qubits.size == 1 and @amplitudes[Int(is_one)] == one and @amplitudes[1 - Int(is_one)] == zero
}

pub spec fn Group.is_same_or_newer(self, earlier: Group) -> Bool {
  identical(self, earlier) or @version > earlier.version
}

// Returns one table for the qubits of both groups: their tensor product.
pub fn Group.merged_with(self, other: Group) -> Group {
  require @qubits.size + other.qubits.size <= max_group_size

  var amplitudes = List<Complex>()
  amplitudes.reserve(@amplitudes.size * other.amplitudes.size)
  for left in @amplitudes {
    for right in other.amplitudes { amplitudes.push(left * right) }
  }

  Group {
    qubits: @qubits + copy other.qubits,
    amplitudes,
    version: max(@version, other.version) + 1,
  }
}

// All of the gate's qubits have to be in this group. The chances are added up on the way, since a
// second pass over a large table takes almost as long as the gate.
pub fn Group.apply(edit self, gate: Gate) {
  target = @mask(gate.target)
  var controls = 0
  for control in gate.controls { controls |= @mask(control) }

  [[a, b], [c, d]] = gate.matrix
  var total = 0.0
  for pair in 0..@amplitudes.size / 2 {
    low = with_zero_at(pair, target)
    var if_zero = @amplitudes[low], if_one = @amplitudes[low + target]
    if (low & controls) == controls {
      (if_zero, if_one) = (a * if_zero + b * if_one, c * if_zero + d * if_one)
      @amplitudes[low] = if_zero
      @amplitudes[low + target] = if_one
    }

    total += if_zero.squared_length() + if_one.squared_length()
  }

  // Rounding moves the total by about 1e-16 for each gate, which adds up over millions of them.
  error = (total - 1.0).abs()
  if error.is_nan() or error > 1e-6 { panic("a gate has spoiled a table") }
  if error > 1e-10 { normalize(edit @amplitudes, total) }
  @version += 1
}

// Scales amplitudes whose chances add up to `total`, so that they add up to 1.
fn normalize(edit amplitudes: [Complex], total: F64) {
  require 1e-30 <= total <= 2.0

  scale = 1.0 / total.sqrt()
  for edit amplitude in amplitudes { amplitude = amplitude * scale }
}

// Anything less likely than this is what rounding left of an amplitude that canceled out.
pub const least_chance = 1e-24

// This is a ratio, so rounding in earlier gates can't make an impossible outcome possible.
pub fn Group.chance_of_one(self, qubit: Uuid) -> F64 {
  claim if @is_certain(true) { result == 1.0 }
  claim if @is_certain(false) { result == 0.0 }

  mask = @mask(qubit)
  var zeros = 0.0, ones = 0.0
  for index, amplitude in @amplitudes {
    invariant if @is_certain(true) {
      zeros == 0.0 and ones == if index < 2 { 0.0 } else { 1.0 }
    }

    invariant if @is_certain(false) {
      ones == 0.0 and zeros == if index < 1 { 0.0 } else { 1.0 }
    }

    if (index & mask) == 0 {
      zeros += amplitude.squared_length()
    } else {
      ones += amplitude.squared_length()
    }
  }

  // A far smaller chance has too few digits to scale the amplitudes by.
  if ones < least_chance { 0.0 } else { ones / (zeros + ones) }
}

// Returns the state of the other qubits, once `qubit` has been measured with a possible outcome.
pub fn Group.without(self, qubit: Uuid, is_one: Bool) -> Group {
  mask = @mask(qubit)
  offset = if is_one { mask } else { 0 }
  var amplitudes =
    List.filled_by(@amplitudes.size / 2, index => @amplitudes[with_zero_at(index, mask) + offset])

  var chance = 0.0
  for amplitude in amplitudes { chance += amplitude.squared_length() }
  normalize(edit amplitudes, chance)

  Group { qubits: @qubits.filter(other => other != qubit), amplitudes, version: @version + 1 }
}

// Part of a group's table. If there's more, `next` is the index at which it goes on.
pub data Page {
  qubits: List<Uuid>,
  version: Int,
  amplitudes: List<(Int, Complex)> = [],
  next: Int? = none,
}

// Whether all that the page says comes from this one table.
pub spec fn Page.is_of(self, group: Group) -> Bool {
  @version == group.version
    and @qubits == group.qubits
    and every row in @amplitudes { identical(group.amplitudes.get(row.0), some(row.1)) }
}

// Lists the amplitudes that aren't zero, starting at the index `from`.
pub fn Group.page(self, from: Size) -> Page {
  claim result.is_of(self)

  var page = Page { qubits: @qubits, version: @version }
  for index in from..@amplitudes.size {
    if @amplitudes[index].squared_length() < least_chance { continue }
    if page.amplitudes.size == max_amplitudes_per_reply { return Page { ..page, next: index } }
    page.amplitudes.push((index, @amplitudes[index]))
  }

  page
}

// Returns the bit of an amplitude's index that stands for this qubit.
pub fn Group.mask(self, qubit: Uuid) -> Int {
  position = @qubits.find(qubit) else panic("the qubit isn't in this group")
  1 << (@qubits.size - 1 - position)
}

// Inserts a 0 into the binary digits of `index`, at the bit that `mask` has.
fn with_zero_at(index: Int, mask: Int) -> Int { 2 * index - (index & (mask - 1)) }

expect with_zero_at(0b111, 0b010) == 0b1101

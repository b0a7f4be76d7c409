// What a client can ask for, and how that's read from a line of JSON.
import json
import uuid { Uuid }
import ./estimates { call_bytes, named_qubit_bytes, page_row_bytes }
import ./gate { Fixed, Gate, Rotation }
import ./limits {
  max_amplitudes_per_reply, max_group_size, max_measurements_per_trial, max_qubits_in_chances,
  max_qubits_in_density, max_qubits_in_expect, max_terms, max_qubits_per_client, max_trials,
}
import ./prediction { Prediction }
import ./question { Question, Term, Weight }
import ./readout { Pauli }
import ./trials { Run, Step }

// The client chooses this number, and each reply to the request repeats it.
pub type RequestId = distinct Int

pub type Request = new(count: Size) | operate(Operation) | stop(Uuid)

// Something to do with the groups of qubits that already exist.
pub type Operation =
  | gate(Gate)
  | measure(Uuid)
  | state(Uuid, from: Size)
  | free(Uuid)
  | trials(Run)
  | predict(Prediction)

// A run repeats trials on a copy of the qubits, and may go on for as long as it likes.
pub fn Operation.is_run(self) -> Bool { self is :trials(_) }

// A look reads the qubits and changes nothing.
pub fn Operation.is_look(self) -> Bool { self is :state(_, _) | :predict(_) }

pub spec fn Operation.names(self, qubit: Uuid) -> Bool {
  match self {
    :gate(gate) => gate.target == qubit or gate.controls.has(qubit)
    :measure(it) | :state(it, _) | :free(it) => it == qubit
    :trials(run) => any step in run.steps {
      match step {
        :gate(gate) => gate.target == qubit or gate.controls.has(qubit)
        :measure(it) => it == qubit
      }
    }
    :predict(prediction) => prediction.qubits.has(qubit)
      or any gate in prediction.steps { gate.target == qubit or gate.controls.has(qubit) }
  }
}

// Returns the qubits that the operation names, once each.
pub fn Operation.qubits(self) -> List<Uuid> {
  claim every qubit: Uuid { result.has(qubit) == @names(qubit) }

  match self {
    :gate(gate) => Set.of(gate.qubits()).keys()
    :measure(qubit) | :state(qubit, _) | :free(qubit) => [qubit]
    :trials(run) => Set.of(run.mentions()).keys()
    :predict(prediction) => Set.of(prediction.mentions()).keys()
  }
}

// Estimates the bytes that the server holds for this operation, until its reply has been sent. A
// run's tally isn't counted, since that's made by its jobs, as part of their working memory.
pub fn Operation.footprint(self) -> Size {
  (named, other_bytes) = match self {
    :gate(gate) => (gate.qubits().size, 0)  // A repeated control counts again.
    :measure(_) | :free(_) => (1, 0)
    :state(_, _) => (1, page_row_bytes * max_amplitudes_per_reply)
    :trials(run) => (@qubits().size, run.request_size())
    :predict(prediction) => (@qubits().size, prediction.request_size() + prediction.reply_size())
  }

  call_bytes + named_qubit_bytes * named + other_bytes
}

// A line that isn't a request still has an `id` if it's a JSON object with one.
pub data Malformed { id: RequestId?, message: Text }

pub fn parse(line: [u8]) -> (RequestId, Request) fails Malformed {
  doc = json.parse(line) catch e { fail Malformed { id: none, message: e.public_message() } }
  id = RequestId(doc.at("id").int()) catch e {
    fail Malformed { id: none, message: e.public_message() }
  }

  (id, read_request(doc.root())) catch e { fail Malformed { id, message: e.public_message() } }
}

// Unknown fields are rejected, so that a misspelled one doesn't silently change an experiment.
fn read_request(node: json.Node) -> Request {
  match node.at("op").text() {
    "new" => {
      node.deny_unknown_names(["id", "op", "count"])
      :new(node.at("count").opt_int(1, max_qubits_per_client) else 1)
    }
    "measure" => :operate(:measure(read_only_qubit(node)))
    "free" => :operate(:free(read_only_qubit(node)))
    "trials" => :operate(:trials(read_run(node)))
    "chances" => {
      node.deny_unknown_names(["id", "op", "qubits", "steps"])
      read_prediction(node, :chances, read_qubits(node, max_qubits_in_chances))
    }
    "expect" => {
      node.deny_unknown_names(["id", "op", "qubits", "steps", "terms"])
      qubits = read_qubits(node, max_qubits_in_expect)
      terms = node.at("terms").list(1, max_terms, term => read_term(term, qubits.size))
      read_prediction(node, :expectation(terms), qubits)
    }
    "density" => {
      node.deny_unknown_names(["id", "op", "qubits", "steps"])
      read_prediction(node, :density, read_qubits(node, max_qubits_in_density))
    }
    "stop" => :stop(read_only_qubit(node))
    "state" => {
      node.deny_unknown_names(["id", "op", "qubit", "from"])
      :operate(
        :state(
          read_handle(node.at("qubit")),
          node.at("from").opt_int(0, 1 << max_group_size) else 0,
        )
      )
    }
    else => :operate(:gate(read_gate(node)))
  }
}

fn read_run(node: json.Node) -> Run {
  node.deny_unknown_names(["id", "op", "count", "steps"])
  Run.of(node.at("steps").list(f: read_step), node.at("count").int(1, max_trials))
    else fail node.at("steps").error("must have 1 to {max_measurements_per_trial} measurements")
}

fn read_step(node: json.Node) -> Step {
  if node.at("op").text() == "measure" {
    :measure(read_only_qubit(node))
  } else {
    :gate(read_gate(node))
  }
}

fn read_prediction(node: json.Node, take question: Question, take qubits: List<Uuid>) -> Request {
  steps = node.at("steps").opt_list(f: step => {
    :gate(gate) = read_step(step) else fail step.error("can't be a measurement")
    gate
  })

  :operate(:predict(Prediction(question, qubits, steps else [])))
}

fn read_qubits(node: json.Node, most: Int) -> List<Uuid> {
  qubits = node.at("qubits").list(1, most, read_handle)
  if Set.of(qubits).size < qubits.size { fail node.at("qubits").error("can't repeat a qubit") }
  qubits
}

fn read_term(node: json.Node, qubit_count: Size) -> Term {
  node.deny_unknown_names(["pauli", "weight"])
  letters = node.at("pauli").text()
  paulis = letters.char_list().filter_map(letter => Pauli.from_name("{letter}"))
  if letters.size != qubit_count or paulis.size != qubit_count {
    fail node.at("pauli").error("must have one of i, x, y or z for each qubit")
  }

  weight = Weight.of(node.at("weight").opt_float() else 1.0)
    else fail node.at("weight").error("must be from -1e9 to 1e9")
  Term { paulis, weight }
}

fn read_gate(node: json.Node) -> Gate {
  name = node.at("op").text()
  matrix = if Rotation.from_name(name) is some(rotation) {
    node.deny_unknown_names(["id", "op", "qubit", "controls", "angle"])
    rotation.matrix(node.at("angle").float())
  } else {
    fixed = Fixed.from_name(name) else fail node.at("op").error("isn't a known operation")
    node.deny_unknown_names(["id", "op", "qubit", "controls"])
    fixed.matrix()
  }

  target = read_handle(node.at("qubit"))
  controls = node.at("controls").opt_list(f: read_handle) else []
  if controls.has(target) {
    fail node.at("controls").error("can't include the gate's own qubit")
  }

  Gate { matrix, target, controls }
}

fn read_only_qubit(node: json.Node) -> Uuid {
  node.deny_unknown_names(["id", "op", "qubit"])
  read_handle(node.at("qubit"))
}

fn read_handle(node: json.Node) -> Uuid {
  uuid.parse(node.text()) else fail node.error("isn't a qubit's handle")
}

// The arithmetic for one call. A job has its own copy of all that it needs, and changes nothing
// else, so it can be dropped halfway.
import random
import ./group { Group }
import ./register { Register }
import ./reply { Answer }
import ./request { Operation }

pub data Job { operation: Operation, register: Register, seed: u64 }

// `changed` replaces the groups that its qubits were in.
pub data Outcome { answer: Answer, changed: List<Frozen<Group>> = [] }

pub fn Job.run(self) -> Outcome {
  var register = @register, rng = random.new(@seed)
  match @operation {
    :gate(gate) => {
      register.apply(gate)
      Outcome { answer: :done, changed: register.groups }
    }
    :measure(qubit) => {
      is_one = register.measure(qubit, rng.float())
      Outcome { answer: :measured(is_one), changed: register.groups }
    }
    :free(qubit) => {
      // To the rest of its group, losing a qubit is the same as an unseen measurement of it.
      _ = register.measure(qubit, rng.float())
      Outcome { answer: :done, changed: register.groups }
    }
    :state(qubit, from) => Outcome { answer: :state(register.group_of(qubit).page(from)) }
  }
}

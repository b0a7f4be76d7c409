// What the server sends back, and how that's written as a line of JSON.
import json
import uuid { Uuid }
import ./limits { max_qubits_per_client }
import ./request { RequestId }

pub data Reply { id: RequestId?, answer: Answer }

pub type Answer = created(List<Uuid>) | refused(Refusal)

// A request that's refused has changed nothing.
pub type Refusal = bad_request(Text) | too_many_qubits | out_of_memory | server_full

pub fn Reply.line(self) -> Text {
  start = json.object().put("id", @id.map(id => Int(id)))
  object = match @answer {
    :created(qubits) => start.put("qubits", qubits)
    :refused(refusal) => {
      (code, message) = refusal.code_and_message()
      start.text("error", code).text("message", message)
    }
  }

  "{object.finish()}\n"
}

fn Refusal.code_and_message(self) -> (Str, Text) {
  match self {
    :bad_request(message) => ("bad_request", message)
    :too_many_qubits => ("too_many_qubits", "a connection may have {max_qubits_per_client} qubits")
    :out_of_memory => ("out_of_memory", "the server has no memory for that now")
    :server_full => ("server_full", "the server has too many connections")
  }
}

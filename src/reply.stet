// What the server sends back, and how that's written as a line of JSON.
import json
import uuid { Uuid }
import ./group { Page }
import ./limits { max_group_size, max_qubits_per_client }
import ./question { Chance, Forecast }
import ./request { RequestId }
import ./tally { Tally }

pub data Reply { id: RequestId?, answer: Answer }

pub type Answer =
  | created(List<Uuid>)
  | done
  | measured(is_one: Bool)
  | state(Page)
  | tally(Tally, RunStatus)
  | predicted(Forecast)
  | stopped(runs: Size)
  | refused(Refusal)

pub fn Answer.is_to_a_look(self) -> Bool { self is :state(_) | :predicted(_) }

// Every request gets exactly one last reply. Only tallies that are `running` come before it.
pub type RunStatus = running | finished | stopped

// A request that's refused has changed nothing.
pub type Refusal =
  | bad_request(Text)
  | unknown_qubit(Uuid)
  | too_large(qubit_count: Int)
  | too_many_qubits
  | too_many_calls
  | out_of_memory
  | server_full
  | internal_error

pub fn Reply.line(self) -> Text {
  var line = ""
  @write(piece => line.add(piece))
  line
}

// Passes the reply's line to `send`, in one piece or several.
pub fn Reply.write<E>(self, send: fn(Str) fails E) {
  id = @id.map(it => Int(it))
  start = json.object().put("id", id)
  object = match @answer {
    :created(qubits) => start.put("qubits", qubits)
    :done => start.bool("ok", true)
    :measured(is_one) => start.int("bit", Int(is_one))
    :state(page) => put_page(start, page)
    :tally(tally, status) => put_tally(start.text("status", status.name), tally)
    :predicted(:chances(digits, chances)) => return write_chances(id, digits, chances, send)
    :predicted(:expectation(values, sum)) => start.put("values", values).float("value", sum)
    :predicted(:density(rows, purity, bloch)) => {
      matrix = rows.map(row => row.map(entry => [entry.re, entry.im]))
      most = start.put("matrix", matrix).float("purity", purity)
      if bloch is some(vector) { most.put("bloch", vector) } else { most }
    }
    :stopped(runs) => start.int("stopped", runs)
    :refused(refusal) => {
      (code, message) = refusal.code_and_message()
      start.text("error", code).text("message", message)
    }
  }

  send("{object.finish()}\n")
}

fn put_page(take start: json.Writer, page: Page) -> json.Writer {
  amplitudes = Map.of(page.amplitudes, ((index, amplitude)) => {
    (index.to_radix(2, page.qubits.size), [amplitude.re, amplitude.im])
  })

  start
    .put("qubits", page.qubits)
    .put("amplitudes", amplitudes)
    .put("next", page.next)
    .int("version", page.version)
}

fn put_tally(take start: json.Writer, tally: Tally) -> json.Writer {
  counts = Map.of(tally.rows(), row => (row.outcome.to_radix(2, tally.digits), row.count))
  start.int("completed", tally.completed).put("tally", counts)
}

const piece_size = 64 << 10

// The whole line may take 3 MB, and near the memory limit, asking for that would end the
// connection.
fn write_chances<E>(id: Int?, digits: Size, chances: [Chance], send: fn(Str) fails E) {
  var piece: Text = `{"id":` + json.encode(id) + `,"chances":{`, separator = ""
  for outcome, chance in chances {
    if chance == 0.0 { continue }
    if piece.size >= piece_size { send(replace(edit piece, "")) }
    piece.add("{separator}\"{outcome.to_radix(2, digits)}\":{json.encode(chance)}")
    separator = ","
  }

  send(piece + "}}\n")
}

fn Refusal.code_and_message(self) -> (Str, Text) {
  match self {
    :bad_request(message) => ("bad_request", message)
    :unknown_qubit(qubit) => ("unknown_qubit", "there is no qubit {qubit}")
    :too_large(count) =>
      ("too_large", "that joins {count} qubits, and {max_group_size} is the most")
    :too_many_qubits => ("too_many_qubits", "a connection may have {max_qubits_per_client} qubits")
    :too_many_calls =>
      ("too_many_calls", "too many of this connection's calls are waiting for runs")
    :out_of_memory => ("out_of_memory", "the server has no memory for that now")
    :internal_error => ("internal_error", "the server failed at that, and has logged why")
    :server_full => ("server_full", "the server has too many connections")
  }
}

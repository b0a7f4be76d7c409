// What the server sends back, and how that's written as a line of JSON.
import json
import uuid { Uuid }
import ./group { Page }
import ./limits { max_group_size, max_qubits_per_client }
import ./question { Forecast }
import ./request { RequestId }
import ./tally { Tally }

pub data Reply { id: RequestId?, answer: Answer }

pub type Answer =
  | created(List<Uuid>)
  | done
  | measured(is_one: Bool)
  | state(Page)
  | tally(Tally, RunStatus)
  | predicted(Forecast)
  | stopped(runs: Size)
  | refused(Refusal)

// Every request gets exactly one last reply. Only tallies that are `running` come before it.
pub type RunStatus = running | finished | stopped

// A request that's refused has changed nothing.
pub type Refusal =
  | bad_request(Text)
  | unknown_qubit(Uuid)
  | too_large(qubit_count: Int)
  | too_many_qubits
  | too_many_calls
  | out_of_memory
  | server_full
  | internal_error

pub fn Reply.line(self) -> Text {
  start = json.object().put("id", @id.map(id => Int(id)))
  object = match @answer {
    :created(qubits) => start.put("qubits", qubits)
    :done => start.bool("ok", true)
    :measured(is_one) => start.int("bit", Int(is_one))
    :state(page) => put_page(start, page)
    :tally(tally, status) => put_tally(start.text("status", status.name), tally)
    :predicted(forecast) => put_forecast(start, forecast)
    :stopped(runs) => start.int("stopped", runs)
    :refused(refusal) => {
      (code, message) = refusal.code_and_message()
      start.text("error", code).text("message", message)
    }
  }

  "{object.finish()}\n"
}

fn put_page(take start: json.Writer, page: Page) -> json.Writer {
  amplitudes = Map.of(page.amplitudes, ((index, amplitude)) => {
    (index.to_radix(2, page.qubits.size), [amplitude.re, amplitude.im])
  })

  start
    .put("qubits", page.qubits)
    .put("amplitudes", amplitudes)
    .put("next", page.next)
    .int("version", page.version)
}

fn put_tally(take start: json.Writer, tally: Tally) -> json.Writer {
  counts = Map.of(tally.rows(), row => (row.outcome.to_radix(2, tally.digits), row.count))
  start.int("completed", tally.completed).put("tally", counts)
}

fn put_forecast(take start: json.Writer, forecast: Forecast) -> json.Writer {
  match forecast {
    :chances(digits, chances) => {
      var listed = Map<Text, F64>()
      for outcome, chance in chances {
        if chance > 0.0 { listed[outcome.to_radix(2, digits)] = chance }
      }

      start.put("chances", listed)
    }
    :expectation(values, weighted_sum) => start.put("values", values).float("value", weighted_sum)
    :density(rows, purity, bloch) => {
      matrix = rows.map(row => row.map(entry => [entry.re, entry.im]))
      object = start.put("matrix", matrix).float("purity", purity)
      if bloch is some(vector) { object.put("bloch", vector) } else { object }
    }
  }
}

fn Refusal.code_and_message(self) -> (Str, Text) {
  match self {
    :bad_request(message) => ("bad_request", message)
    :unknown_qubit(qubit) => ("unknown_qubit", "there is no qubit {qubit}")
    :too_large(count) =>
      ("too_large", "that joins {count} qubits, and {max_group_size} is the most")
    :too_many_qubits => ("too_many_qubits", "a connection may have {max_qubits_per_client} qubits")
    :too_many_calls =>
      ("too_many_calls", "too many of this connection's calls are waiting for runs")
    :out_of_memory => ("out_of_memory", "the server has no memory for that now")
    :internal_error => ("internal_error", "the server failed at that, and has logged why")
    :server_full => ("server_full", "the server has too many connections")
  }
}

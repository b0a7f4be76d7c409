// What the server sends back, and how that's written as a line of JSON.
import json
import uuid { Uuid }
import ./group { Page }
import ./limits { max_group_size, max_qubits_per_client }
import ./question { Chance, Forecast }
import ./request { RequestId }
import ./tally { Tally }

pub data Reply { id: RequestId?, answer: Answer }

pub type Answer =
  | created(List<Uuid>)
  | done
  | measured(is_one: Bool)
  | state(Page)
  | tally(Frozen<Tally>, RunStatus)
  | predicted(Forecast)
  | stopped(runs: Size)
  | refused(Refusal)

pub fn Answer.is_to_a_look(self) -> Bool { self is :state(_) | :predicted(_) }

// Every request gets exactly one last reply. Only tallies that are `running` come before it.
pub type RunStatus = running | finished | stopped

// A request that's refused has changed nothing.
pub type Refusal =
  | bad_request(Text)
  | unknown_qubit(Uuid)
  | too_large(qubit_count: Int)
  | too_many_qubits
  | too_many_calls
  | out_of_memory
  | server_full
  | internal_error

pub fn Reply.line(self) -> Text {
  var line = ""
  @write(piece => line.add(piece))
  line
}

// Passes the reply's line to `send`, in one piece or several.
pub fn Reply.write<E>(self, send: fn(Str) fails E) {
  id = @id.map(it => Int(it))
  start = json.object().put("id", id)
  object = match @answer {
    :created(qubits) => start.put("qubits", qubits)
    :done => start.bool("ok", true)
    :measured(is_one) => start.int("bit", Int(is_one))
    :state(page) => put_page(start, page)
    :tally(tally, status) => return write_tally(id, tally, status, send)
    :predicted(:chances(digits, chances)) => return write_chances(id, digits, chances, send)
    :predicted(:expectation(values, sum)) => start.put("values", values).float("value", sum)
    :predicted(:density(rows, purity, bloch)) => {
      matrix = rows.map(row => row.map(entry => [entry.re, entry.im]))
      most = start.put("matrix", matrix).float("purity", purity)
      if bloch is some(vector) { most.put("bloch", vector) } else { most }
    }
    :stopped(runs) => start.int("stopped", runs)
    :refused(refusal) => {
      (code, message) = refusal.code_and_message()
      start.text("error", code).text("message", message)
    }
  }

  send("{object.finish()}\n")
}

fn put_page(take start: json.Writer, page: Page) -> json.Writer {
  amplitudes = Map.of(page.amplitudes, ((index, amplitude)) => {
    (index.to_radix(2, page.qubits.size), [amplitude.re, amplitude.im])
  })

  start
    .put("qubits", page.qubits)
    .put("amplitudes", amplitudes)
    .put("next", page.next)
    .int("version", page.version)
}

fn write_tally<E>(id: Int?, tally: Tally, status: RunStatus, send: fn(Str) fails E) {
  fields = "\"status\":\"{status.name}\",\"completed\":{tally.completed},\"tally\":"
  var listing = Listing(id, fields, tally.digits)
  for row in tally.rows() { listing.add(row.outcome, "{row.count}", send) }
  listing.finish(send)
}

fn write_chances<E>(id: Int?, digits: Size, chances: [Chance], send: fn(Str) fails E) {
  var listing = Listing(id, `"chances":`, digits)
  for outcome, chance in chances {
    if chance > 0.0 { listing.add(outcome, json.encode(chance), send) }
  }

  listing.finish(send)
}

// A reply that ends with a number for each outcome, and is sent in pieces. The whole line may take
// 3 MB, and near the memory limit, asking for that would end the connection.
type Listing { piece: Text, digits: Size, is_empty: Bool = true }

const piece_size = 64 << 10

fn Listing.new(id: Int?, fields: Str, digits: Size) -> Listing {
  Listing { piece: "\{\"id\":{json.encode(id)},{fields}\{", digits }
}

fn Listing.add<E>(edit self, outcome: Int, number: Str, send: fn(Str) fails E) {
  if @piece.size >= piece_size { send(replace(edit @piece, "")) }
  if not @is_empty { @piece.add(",") }
  @piece.add("\"{outcome.to_radix(2, @digits)}\":{number}")
  @is_empty = false
}

fn Listing.finish<E>(take self, send: fn(Str) fails E) { send(@piece + "}}\n") }

fn Refusal.code_and_message(self) -> (Str, Text) {
  match self {
    :bad_request(message) => ("bad_request", message)
    :unknown_qubit(qubit) => ("unknown_qubit", "there is no qubit {qubit}")
    :too_large(count) =>
      ("too_large", "that joins {count} qubits, and {max_group_size} is the most")
    :too_many_qubits => ("too_many_qubits", "a connection may have {max_qubits_per_client} qubits")
    :too_many_calls =>
      ("too_many_calls", "too many of this connection's calls are waiting for runs")
    :out_of_memory => ("out_of_memory", "the server has no memory for that now")
    :internal_error => ("internal_error", "the server failed at that, and has logged why")
    :server_full => ("server_full", "the server has too many connections")
  }
}

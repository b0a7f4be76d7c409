const q = "00000000-0000-4000-8000-000000000001"

test "a malformed operation is refused with its id and the field at fault" {
  (fields, at_fault) = each(
    (`"op":"rx"`, "angle"),
    (`"op":"rx","angle":"NaN"`, "angle"),
    (`"op":"rx","angle":1e999`, "angle"),
    (`"op":"h","angle":1`, "angle"),
    (`"op":"x","controls":["q0"]`, "controls"),
    (`"op":"x","controls":["` + q + `"]`, "controls"),
    (`"op":"measure","controls":[]`, "controls"),
    (`"op":"state","from":-1`, "from"),
  )

  _ = parse(`{"id":3,"qubit":"` + q + `",` + fields + "}") catch e {
    expect e.id == RequestId(3) and e.message.contains(at_fault)
    return
  }

  panic("it was accepted")
}

test "no line makes the parser panic" (line: List<u8>) {
  _ = parse(line) catch _ { return }
}

// Lists this many different handles, of which the first is `q`.
fn handles(count: Int) -> Text {
  listed = List.filled_by(count, at => `"` + q[..q.size - 2] + (at + 1).zero_pad(2) + `"`)
  `"qubits":[` + listed.join(",") + "]"
}

// Returns why the request is refused, or none if it isn't.
fn complaint(op: Str, fields: Str) -> Text? {
  _ = parse(`{"id":3,"op":"` + op + `",` + fields + "}") catch e {
    expect e.id == RequestId(3)
    return e.message
  }

  none
}

test "a prediction takes from one qubit up to its limit, all different" {
  (op, most) = each(("chances", 16), ("density", 4))
  expect complaint(op, handles(each(1, most))) is none
  bad = each(handles(0), handles(most + 1), `"qubits":["` + q + `","` + q + `"]`, `"steps":[]`)
  expect complaint(op, bad) is some(message) and message.contains("qubits")
}

test "a prediction has no unknown field, and only gates as steps" {
  (field, at_fault) = each(
    (`"steps":[{"op":"measure","qubit":"` + q + `"}]`, "can't be a measurement"),
    (`"steps":[{"op":"rx","qubit":"` + q + `"}]`, "angle"),
    (`"steps":{}`, "steps"),
    (`"step":[]`, "step"),
    (`"terms":[{"pauli":"z"}]`, "terms"),
  )

  expect complaint(each("chances", "density"), handles(1) + "," + field) is some(message)
    and message.contains(at_fault)
}

fn terms(count: Int, term: Text) -> Text { `"terms":[` + List.filled(count, term).join(",") + "]" }

fn complaint_about_size(qubits: Int, term_count: Int) -> Text? {
  term = `{"pauli":"` + "x".repeat(qubits) + `"}`
  complaint("expect", handles(qubits) + "," + terms(term_count, term))
}

test "`expect` takes 1 to 64 qubits, and 1 to 256 terms" {
  (qubits, count) = (each(0, 1, 64, 65), each(0, 1, 256, 257))
  expect (complaint_about_size(qubits, count) is none) == (qubits is 1 | 64 and count is 1 | 256)
}

test "a term has a letter for each qubit, and a weight of 1e9 at most" {
  (term, at_fault) = each(
    (`{"pauli":"z"}`, "pauli"),
    (`{"pauli":"ZZ"}`, "pauli"),
    (`{"pauli":"zzz"}`, "pauli"),
    (`{"pauli":"z z"}`, "pauli"),
    (`{"pauli":"é"}`, "pauli"),
    (`{"weight":1}`, "pauli"),
    (`{"pauli":"zz","weight":2e9}`, "weight"),
    (`{"pauli":"zz","weight":-1000000000.001}`, "weight"),
    (`{"pauli":"zz","weight":"1"}`, "weight"),
    (`{"pauli":"zz","wieght":1}`, "wieght"),
  )

  expect complaint("expect", handles(2) + "," + terms(1, term)) is some(it)
    and it.contains(at_fault)
  expect complaint("expect", handles(2)) is some(message) and message.contains("terms")
  for weight in ["1e9", "-1e9", "0"] {
    expect complaint(
      "expect",
      handles(2) + "," + terms(1, `{"pauli":"iy","weight":` + weight + "}"),
    ) is none
  }
}

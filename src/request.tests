const q = "00000000-0000-4000-8000-000000000001"

test "a malformed operation is refused with its id and the field at fault" {
  (fields, at_fault) = each(
    (`"op":"rx"`, "angle"),
    (`"op":"rx","angle":"NaN"`, "angle"),
    (`"op":"rx","angle":1e999`, "angle"),
    (`"op":"h","angle":1`, "angle"),
    (`"op":"x","controls":["q0"]`, "controls"),
    (`"op":"x","controls":["` + q + `"]`, "controls"),
    (`"op":"measure","controls":[]`, "controls"),
    (`"op":"state","from":-1`, "from"),
  )

  _ = parse(`{"id":3,"qubit":"` + q + `",` + fields + "}") catch e {
    expect e.id == RequestId(3) and e.message.contains(at_fault)
    return
  }

  panic("it was accepted")
}

test "no line makes the parser panic" (line: List<u8>) {
  _ = parse(line) catch _ { return }
}

// Lists this many different handles, of which the first is `q`.
fn handles(count: Int) -> Text {
  listed = List.filled_by(count, at => `"` + q[..q.size - 2] + (at + 1).zero_pad(2) + `"`)
  `"qubits":[` + listed.join(",") + "]"
}

// Returns why the request is refused, or none if it isn't.
fn complaint(op: Str, fields: Str) -> Text? {
  _ = parse(`{"id":3,"op":"` + op + `",` + fields + "}") catch e {
    expect e.id == RequestId(3)
    return e.message
  }

  none
}

test "a prediction takes from one qubit up to its limit, all different" {
  (op, most) = ("chances", 16)
  expect complaint(op, handles(each(1, most))) is none
  bad = each(handles(0), handles(most + 1), `"qubits":["` + q + `","` + q + `"]`, `"steps":[]`)
  expect complaint(op, bad) is some(message) and message.contains("qubits")
}

test "a prediction has no unknown field, and only gates as steps" {
  (field, at_fault) = each(
    (`"steps":[{"op":"measure","qubit":"` + q + `"}]`, "can't be a measurement"),
    (`"steps":[{"op":"rx","qubit":"` + q + `"}]`, "angle"),
    (`"steps":{}`, "steps"),
    (`"step":[]`, "step"),
    (`"terms":[{"pauli":"z"}]`, "terms"),
  )

  expect complaint("chances", handles(1) + "," + field) is some(message)
    and message.contains(at_fault)
}

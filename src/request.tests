const q = "00000000-0000-4000-8000-000000000001"

test "a malformed operation is refused with its id and the field at fault" {
  (fields, at_fault) = each(
    (`"op":"rx"`, "angle"),
    (`"op":"rx","angle":"NaN"`, "angle"),
    (`"op":"rx","angle":1e999`, "angle"),
    (`"op":"h","angle":1`, "angle"),
    (`"op":"x","controls":["q0"]`, "controls"),
    (`"op":"x","controls":["` + q + `"]`, "controls"),
    (`"op":"measure","controls":[]`, "controls"),
    (`"op":"state","from":-1`, "from"),
  )

  _ = parse(`{"id":3,"qubit":"` + q + `",` + fields + "}") catch e {
    expect e.id == RequestId(3) and e.message.contains(at_fault)
    return
  }

  panic("it was accepted")
}

test "no line makes the parser panic" (line: List<u8>) {
  _ = parse(line) catch _ { return }
}

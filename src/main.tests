// These tests run the real main on a simulated network and clock.
import json
import math
import tasks
import server/scenarios { checkpoint, close, send_sigterm, write_bytes }

fn with_server(scenario: fn()) {
  scenarios.run(main, settings: ["--listen", "127.0.0.1:8090"], scenario)
}

// Sends lines on the named connection, which stays open, and returns the lines that come back. To
// keep the tests readable, ' stands for " both ways, and each line leaves out its outer braces.
fn send(connection: Str, lines: [Text]) -> List<Text> {
  write_text(connection, lines.map(line => "{braced(line)}\n").join(""))
}

fn braced(line: Str) -> Text { "\{{line.replace("'", `"`)}}" }

// Sends the text as it is, and returns lines as `send` does.
fn write_text(connection: Str, text: Str) -> List<Text> {
  received = write_bytes(connection, text, 1s).bytes().utf8_lossy()
  received.lines().map(line => line[1..line.size - 1].replace(`"`, "'"))
}

fn ask(connection: Str, line: Str) -> Text { send(connection, [line]).join("\n") }

fn parsed(reply: Str) -> json.Doc { json.parse(braced(reply)) }

fn new_qubits(connection: Str, count: Int) -> List<Text> {
  parsed(ask(connection, "'id':0,'op':'new','count':{count}")).at("qubits").decode<List<Text>>()
}

fn call(op: Str, qubit: Str, id: Int = 0) -> Text { "'id':{id},'op':'{op}','qubit':'{qubit}'" }

fn cnot(control: Str, target: Str, id: Int = 0) -> Text {
  "{call("x", target, id)},'controls':['{control}']"
}

const endless = 1_000_000_000_000_000

fn trials(count: Int, measured: [Text], id: Int) -> Text {
  steps = measured.map(qubit => "\{'op':'measure','qubit':'{qubit}'}").join(",")
  "'id':{id},'op':'trials','count':{count},'steps':[{steps}]"
}

data TallyReply is json.Json { id: Int, status: Text, completed: Int, tally: Map<Text, Int> }

// Picks out the tallies, and checks that each adds up.
fn tallies(replies: [Text]) -> List<TallyReply> {
  found =
    replies.filter(it => it.contains("'tally'")).map(it => parsed(it).root().decode<TallyReply>())
  expect found.all(reply => reply.tally.values().sum() == reply.completed)
  found
}

// Makes a group whose qubits are either all 0 or all 1.
fn entangled(connection: Str, count: Int) -> List<Text> {
  qubits = new_qubits(connection, count)
  lines = [call("h", qubits[0])] + qubits[1..].map(qubit => cnot(qubits[0], qubit))
  expect send(connection, lines) == List<Text>.filled(count, "'id':0,'ok':true")
  qubits
}

// Lists the outcomes that are possible for this qubit's group.
fn outcomes(connection: Str, qubit: Str) -> List<Text> {
  state = parsed(ask(connection, call("state", qubit)))
  state.at("amplitudes").decode<Map<Text, List<F64>>>().keys()
}

test "every qubit gets a handle of its own" with scenarios {
  with_server(() => {
    expect Set.of(new_qubits("ann", 3) + new_qubits("bo", 2)).size == 5
    expect parsed(ask("ann", "'id':1,'op':'new'")).at("qubits").decode<List<Text>>().size == 1
  })
}

test "each connection has its own quota of qubits" with scenarios {
  with_server(() => {
    expect new_qubits("ann", 1023).size == 1023
    expect ask("ann", "'id':1,'op':'new','count':2").starts_with("'id':1,'error':'too_many_qubits'")
    last = new_qubits("ann", 1)[0]
    expect ask("ann", call("free", last)) == "'id':0,'ok':true"
    expect new_qubits("ann", 1).size == 1
    expect new_qubits("bo", 1024).size == 1024
  })
}

test "gates change the amplitudes that `state` shows" with scenarios {
  with_server(() => {
    [a, b] = new_qubits("ann", 2) else panic("no qubits")
    _ = send("ann", ["{call("ry", a)},'angle':3.141592653589793", cnot(a, b), call("x", a)])
    expect ask("ann", call("state", b))
      == "'id':0,'qubits':['{a}','{b}'],'amplitudes':\{'01':[1,0]},'next':null,'version':4"
  })
}

test "a rotation by a huge angle leaves chances that add up to 1" with scenarios {
  with_server(() => {
    qubit = entangled("ann", 1)[0]
    for op in ["rx", "ry", "rz", "phase"] {
      for angle in ["1e19", "-1.7976931348623157e308"] {
        expect ask("ann", "{call(op, qubit)},'angle':{angle}") == "'id':0,'ok':true"
        state = parsed(ask("ann", call("state", qubit)))
        parts = state.at("amplitudes").decode<Map<Text, List<F64>>>().values().flatten()
        expect (math.dot(parts, parts) - 1.0).abs() < 1e-12
      }
    }
  })
}

test "a large table comes in pages" with scenarios {
  with_server(() => {
    qubits = entangled("ann", 10)
    _ = send("ann", qubits.map(qubit => call("h", qubit)))  // Half of the 1024 outcomes cancel out.
    first = parsed(ask("ann", call("state", qubits[0])))
    second = parsed(ask("ann", "{call("state", qubits[0])},'from':{first.at("next").int()}"))
    expect second.at("next").opt_int() is none
    listed =
      [first, second].flat_map(page => page.at("amplitudes").decode<Map<Text, List<F64>>>().keys())
    expect listed.size == 512 and Set.of(listed).size == 512
    expect listed.all(outcome => outcome.count("1") % 2 == 0)
  })
}

// Makes a group of nine with 512 possible outcomes, which take two pages.
fn two_page_group(connection: Str) -> List<Text> {
  qubits = new_qubits(connection, 9)
  controls = qubits[1..].map(qubit => "'{qubit}'").join(",")
  lines = qubits.map(qubit => call("h", qubit)) + ["{call("x", qubits[0])},'controls':[{controls}]"]
  expect send(connection, lines) == List<Text>.filled(10, "'id':0,'ok':true")
  qubits
}

fn page(connection: Str, qubit: Str, from: Int) -> json.Doc {
  parsed(ask(connection, "{call("state", qubit)},'from':{from}"))
}

test "`state` leaves out an amplitude under 1e-12" with scenarios {
  with_server(() => {
    [a, b] = new_qubits("ann", 2) else panic("no qubits")
    _ = send("ann", [rotation("ry", a, 1e-12), rotation("ry", b, 4e-12)])
    expect outcomes("ann", a) == ["0"] and outcomes("ann", b) == ["0", "1"]
    expect page("ann", b, 0).at("amplitudes").at("1").decode<List<F64>>() == [2e-12, 0.0]
  })
}

test "a page may start anywhere up to the end of the largest table" with scenarios {
  with_server(() => {
    qubit = entangled("ann", 1)[0]
    for from in [1, 2, 1_048_576] {
      found = page("ann", qubit, from)
      listed = found.at("amplitudes").decode<Map<Text, List<F64>>>().keys()
      expect listed == if from == 1 { ["1"] } else { [] }
      expect found.at("next").opt_int() is none
    }

    expect page("ann", qubit, 1_048_577).at("error").text() == "bad_request"
  })
}

test "pages have the same version if nothing has changed their group" with scenarios {
  with_server(() => {
    qubit = two_page_group("ann")[0]
    (tenth, twelve) = (new_qubits("ann", 1)[0], entangled("ann", 12))
    first = page("ann", qubit, 0)
    expect tallies(send("ann", [trials(10, [qubit], id: 1)])).last()?.completed == 10
    expect ask("ann", call("h", tenth)) == "'id':0,'ok':true"
    expect ask("ann", cnot(twelve[0], qubit)).starts_with("'id':0,'error':'too_large'")
    second = page("ann", qubit, first.at("next").int())
    expect second.at("next").opt_int() is none
    expect [first, second].all(it => it.at("amplitudes").decode<Map<Text, List<F64>>>().size == 256)
    expect second.at("version").int() == first.at("version").int()
  })
}

test "a change between two pages gives them different versions" with scenarios {
  with_server(() => {
    (qubits, tenth) = (two_page_group("ann"), new_qubits("bo", 1)[0])
    first = page("ann", qubits[0], 0)
    change = each(
      "{call("ry", qubits[1])},'angle':0.3",
      call("measure", qubits[1]),
      call("free", qubits[1]),
      cnot(qubits[1], tenth),
    )

    expect not ask("bo", change).contains("'error'")
    second = page("ann", qubits[0], first.at("next").int())
    expect second.at("version").int() != first.at("version").int()
  })
}

test "a measurement repeats, splits its qubit off and settles the partners" with scenarios {
  with_server(() => {
    [a, b, c] = entangled("ann", 3) else panic("no qubits")
    expect outcomes("ann", a) == ["000", "111"]
    bits =
      send("ann", [call("measure", a), call("measure", a)]).map(it => parsed(it).at("bit").int())
    expect bits[1] == bits[0]
    expect outcomes("ann", a) == ["{bits[0]}"]
    expect outcomes("bo", b) == ["{bits[0]}{bits[0]}"]
    expect ask("bo", call("measure", c)) == "'id':0,'bit':{bits[0]}"
  })
}

test "an oversized merge is refused, and changes neither group" with scenarios {
  with_server(() => {
    (a, b) = (entangled("ann", 11)[0], entangled("bo", 10)[0])
    before = [ask("ann", call("state", a)), ask("ann", call("state", b))]
    expect ask("ann", cnot(a, b))
      == "'id':0,'error':'too_large','message':'that joins 21 qubits, and 20 is the most'"
    expect [ask("ann", call("state", a)), ask("ann", call("state", b))] == before
  })
}

test "a qubit is gone once it's freed, or its maker has left" with scenarios {
  with_server(() => {
    (a, b) = (entangled("ann", 2)[0], new_qubits("bo", 1)[0])
    _ = ask("bo", cnot(a, b))
    if each(true, false) { close("ann") } else { _ = ask("bo", call("free", a)) }
    scenarios.wait(1s)
    expect ask("bo", cnot(a, b)).starts_with("'id':0,'error':'unknown_qubit'")
    expect outcomes("bo", b).size == 1
  })
}

// With `only: []` there are no faults, and just the order of the server's tasks changes.
test "notebooks that measure one entangled group at once all agree" with scenarios {
  with_server(() => {
    qubits = entangled("ann", 3)
    replies = simulate(only: [], () => tasks.map_index(3, i => {
      send("client-{i}", [call("measure", qubits[i]), call("measure", qubits[(i + 1) % 3])])
    }))

    expect replies.flatten().size == 6 and Set.of(replies.flatten()).size == 1
    expect replies[0][0].starts_with("'id':0,'bit':")
  })
}

// Quick calls, large ones and runs have different workers, and the flips tell their order.
test "calls sent together take effect in order, whichever workers do them" with scenarios {
  with_server(() => {
    (group, qubit) = (new_qubits("ann", 13), new_qubits("ann", 1)[0])
    _ = send("ann", group[1..].map(other => cnot(group[0], other)))
    steps = "\{'op':'x','qubit':'{qubit}'},\{'op':'measure','qubit':'{qubit}'}"
    run = "'op':'trials','count':5,'steps':[{steps}]"
    lines = [
      call("x", group[0], 1),
      cnot(group[0], qubit, 2),
      "'id':3,{run}",
      call("measure", qubit, 4),
      call("x", qubit, 5),
      "'id':6,{run}",
      call("measure", qubit, 7),
    ]

    replies = simulate(only: [], () => send("ann", lines))
    expect replies.filter(reply => not reply.contains("'running'")) == [
      "'id':1,'ok':true",
      "'id':2,'ok':true",
      "'id':3,'status':'finished','completed':5,'tally':\{'0':5}",
      "'id':4,'bit':1",
      "'id':5,'ok':true",
      "'id':6,'status':'finished','completed':5,'tally':\{'1':5}",
      "'id':7,'bit':0",
    ]
  })
}

test "trials tally a Bell pair, and leave it as it was" with scenarios {
  with_server(() => {
    pair = entangled("ann", 2)
    replies = send("ann", [trials(1000, pair, id: 1)])
    last = tallies(replies).last() else panic("no tally")
    expect last.status == "finished" and last.completed == 1000
    expect last.tally.keys() == ["00", "11"]
    expect outcomes("ann", pair[0]) == ["00", "11"]
  })
}

// Work takes no simulated time, so the clock stands still during an endless run, and its stop has
// to be in the same write. test/notebooks.py has calls overtake real runs while they stream.
test "a call on another group overtakes one that a run holds up" with scenarios {
  with_server(() => {
    (pair, other) = (entangled("ann", 2), new_qubits("ann", 1)[0])
    lines = [trials(endless, pair[..1], id: 1), call("x", pair[1], 2), call("x", other, 3)]
    ids = send("ann", lines + [call("stop", pair[0], 4)]).map(reply => parsed(reply).at("id").int())
    expect ids.filter(id => id is 2 | 3) == [3, 2]
    expect ids.last() == 2
  })
}

test "a stop ends a run with its last tally, and lets the next call go" with scenarios {
  with_server(() => {
    [a, b] = entangled("ann", 2) else panic("no qubits")
    replies = send("ann", [trials(endless, [a], id: 1), call("x", b, 2), call("stop", b, 3)])
    expect tallies(replies).last()?.status == "stopped"
    expect replies.last_items(2) == ["'id':3,'stopped':1", "'id':2,'ok':true"]
    expect outcomes("ann", a) == ["01", "10"]
  })
}

test "a stop on a qubit that has been freed is refused" with scenarios {
  with_server(() => {
    qubit = new_qubits("ann", 1)[0]
    _ = ask("ann", call("free", qubit))
    expect ask("ann", call("stop", qubit)).starts_with("'id':0,'error':'unknown_qubit'")
  })
}

test "a bad request is refused, and the connection carries on" with scenarios {
  with_server(() => {
    bad = each("'op':'teleport'", "'op':'new','count':0", "'op':'new','cuont':2", "'count':2")
    expect ask("ann", "'id':7,{bad}").starts_with("'id':7,'error':'bad_request'")
    expect new_qubits("ann", 1).size == 1
  })
}

test "a line with no id closes the connection" with scenarios {
  with_server(() => {
    line = each("hello", "[1]", `{"op":"new"}`, "x".repeat(65_536))
    reply = write_bytes("ann", "{line}\n", 5s)
    expect reply.bytes().starts_with(`{"id":null,"error":"bad_request"`)
    expect reply.is_closed()
  })
}

const too_long = "'id':null,'error':'bad_request','message':'a line may have 65536 bytes'"

test "a line of 65,536 bytes is read, and one of 65,537 is only refused" with scenarios {
  with_server(() => {
    (request, ending) = (`{"id":1,"op":"new"}`, each("\n", "\r\n"))
    [made] = write_text("ann", request.pad_end(65_536) + ending) else panic("not one reply")
    expect made.starts_with("'id':1,'qubits'")
    expect write_text("ann", request.pad_end(65_537) + ending) == [too_long]
    expect ask("ann", "'id':2,'op':'new'").starts_with("'id':2,'qubits'")

    // A write reconnects if it has to. The quota shows that this is one connection, with two
    // qubits.
    expect new_qubits("ann", 1022).size == 1022
    expect ask("ann", "'id':3,'op':'new'").starts_with("'id':3,'error':'too_many_qubits'")
  })
}

// A line that has a request at one end, and spaces for the rest. It's sent in two writes, and the
// second has `held_back` bytes. Its size is near a multiple of the limit, where pieces of it end.
data Padded {
  limits: Multiple,
  offset: Offset,
  is_request_first: Bool,
  has_crlf: Bool,
  held_back: u16,
}

type Multiple = Int where 1 <= it <= 3
type Offset = Int where -2 <= it <= 100
type PaddedLines = List<Padded> where it.size <= 4

fn Padded.size(self) -> Int { @limits * 65_536 + @offset }

fn Padded.text(self, request: Str) -> Text {
  line = if @is_request_first { request.pad_end(@size()) } else { request.pad_start(@size()) }
  line + if @has_crlf { "\r\n" } else { "\n" }
}

test "however a line is sized and split, it's done whole or refused, and costs nothing else" (
  lines: PaddedLines,
) with scenarios {
  with_server(() => {
    [flipped, other] = new_qubits("ann", 2) else panic("no qubits")
    var bit = 0
    for line in lines {
      text = line.text(braced(call("x", flipped, 2)))
      cut = max(text.size - line.held_back, 0)

      // The call before the line is answered without waiting for the line's end.
      replies = write_text("ann", "{braced(call("x", other, 1))}\n{text[..cut]}")
      expect replies.has("'id':1,'ok':true")

      fits = line.size() <= 65_536
      expect (replies + write_text("ann", text[cut..])).sorted()
        == ["'id':1,'ok':true", if fits { "'id':2,'ok':true" } else { too_long }]
      if fits { bit = 1 - bit }
      expect ask("ann", call("measure", flipped)) == "'id':0,'bit':{bit}"
    }
  })
}

test "a stall in the middle of a line closes the connection, however long the line" with scenarios {
  with_server(() => {
    _ = write_text("ann", " ".repeat(each(1, 65_536, 65_537, 131_072, 131_073, 200_000)))
    expect not write_bytes("ann", "", 55s).is_closed()
    expect write_bytes("ann", "", 10s).is_closed()
  })
}

test "a shutdown doesn't wait for an idle client" with scenarios {
  with_server(() => {
    _ = new_qubits("ann", 1)
    since = checkpoint()
    send_sigterm()
    expect since.exit_codes() == [0]
    expect checkpoint().at - since.at < 1000
  })
}

test "a notebook can sit idle for hours" with scenarios {
  with_server(() => {
    qubit = entangled("ann", 1)[0]
    if each(false, true) {
      expect write_text("ann", "x".repeat(100_000) + "\n") == [too_long]
    }

    scenarios.wait(3h, jumps: 10)
    expect outcomes("ann", qubit) == ["0", "1"]
  })
}

// Predictions

fn predict(op: Str, qubits: [Text], steps: [Text] = [], id: Int = 0) -> Text {
  handles = qubits.map(qubit => "'{qubit}'").join(",")
  listed = steps.map(step => "\{{step}}").join(",")
  "'id':{id},'op':'{op}','qubits':[{handles}]"
    + if steps.is_empty() { "" } else { ",'steps':[{listed}]" }
}

fn rotation(op: Str, qubit: Str, angle: F64) -> Text { "{call(op, qubit)},'angle':{angle}" }

// Writes the reply's numbers with six decimal places at most, and leaves out its id.
fn rounded(reply: Str) -> Text {
  fields = parsed(reply).root().entries().filter_map(field => {
    if field.name == "id" { none } else { "{field.name}:{rounded_value(field.value)}" }
  })

  fields.join(" ")
}

fn rounded_value(node: json.Node) -> Text {
  if node.as_float() is some(number) { return "{(number * 1e6).round() / 1e6 + 0.0}" }
  if node.as_list() is some(items) {
    return "[{items.map(item => rounded_value(item)).join(",")}]"
  }

  if node.as_object() is some(members) {
    return "({members.map(it => "{it.name}:{rounded_value(it.value)}").join(",")})"
  }

  node.text()
}

fn forecast(request: Str) -> Text { rounded(ask("ann", request)) }

test "chances follow the order of their qubits, and merge no groups" with scenarios {
  with_server(() => {
    [a, b, c] = new_qubits("ann", 3) else panic("no qubits")
    _ = send("ann", [call("x", a), rotation("ry", b, math.pi / 3.0), cnot(b, c)])
    expect forecast(predict("chances", [c, a])) == "chances:(01:0.75,11:0.25)"
    expect forecast(predict("chances", [a, c])) == "chances:(10:0.75,11:0.25)"
    expect forecast(predict("chances", [b, a, c])) == "chances:(010:0.75,111:0.25)"
    expect forecast("{predict("chances", [a])},'steps':[]") == "chances:(1:1)"
    expect page("ann", a, 0).at("qubits").decode<List<Text>>() == [a]
  })
}

test "a prediction passes a run, and keeps its place among the gates on its groups" with scenarios {
  with_server(() => {
    [a, b, c] = new_qubits("ann", 3) else panic("no qubits")
    lines = [
      trials(endless, [a], id: 1),
      call("x", b, 2),
      predict("chances", [a, b], id: 3),
      call("x", b, 4),
      call("h", c, 5),
      call("stop", a, 6),
    ]

    replies = send("ann", lines).filter(reply => not reply.contains("'tally'"))
    expect replies.has("'id':6,'stopped':1") and replies.has("'id':5,'ok':true")
    expect replies.filter(reply => parsed(reply).at("id").int() is 2 | 3 | 4)
      == ["'id':2,'ok':true", "'id':3,'chances':\{'01':1}", "'id':4,'ok':true"]
    expect ask("ann", call("measure", b)) == "'id':0,'bit':0"
  })
}

test "a prediction's freed qubit is reported before its size, and a refusal changes nothing"
    with scenarios {
  with_server(() => {
    (a, b, freed) = (entangled("ann", 11)[0], entangled("ann", 10)[0], new_qubits("ann", 1)[0])
    _ = ask("ann", call("free", freed))
    before = send("ann", [call("state", a), call("state", b)])
    for (request, error) in [
      (predict("chances", [a], [call("x", freed)]), "unknown_qubit"),
      (predict("chances", [a], [cnot(a, b), cnot(freed, b)]), "unknown_qubit"),
      (predict("chances", [a, freed], [cnot(a, b)]), "unknown_qubit"),
      (predict("chances", [a], [call("x", a), cnot(a, b)]), "too_large"),
      (predict("chances", new_qubits("ann", 1), [cnot(a, b)]), "too_large"),
    ] {
      expect ask("ann", request).starts_with("'id':0,'error':'{error}'")
    }

    expect send("ann", [call("state", a), call("state", b)]) == before
  })
}

test "notebooks that predict on a shared pair at once don't see each other's steps" with scenarios {
  with_server(() => {
    [a, b] = entangled("ann", 2) else panic("no qubits")
    lines = [predict("chances", [a, b], [cnot(a, b)]), call("z", b), predict("chances", [a, b])]
    for replies in simulate(only: [], () => tasks.map_index(3, i => send("client-{i}", lines))) {
      expect replies.size == 3 and replies[1] == "'id':0,'ok':true"
      expect rounded(replies[0]) == "chances:(00:0.5,10:0.5)"
      expect rounded(replies[2]) == "chances:(00:0.5,11:0.5)"
    }
  })
}

fn expectation(qubits: [Text], paulis: [Text], steps: [Text] = []) -> Text {
  terms = paulis.map(pauli => "\{'pauli':'{pauli}'}").join(",")
  forecast("{predict("expect", qubits, steps)},'terms':[{terms}]")
}

test "a Bell pair has its expectation values, and steps leave it as it was" with scenarios {
  with_server(() => {
    [a, b] = entangled("ann", 2) else panic("no qubits")
    before = ask("ann", call("state", a))
    terms = `{'pauli':'zz','weight':2},{'pauli':'yy','weight':0.5},{'pauli':'xx'},`
      + `{'pauli':'zi','weight':3},{'pauli':'ii','weight':-4}`
    expect forecast("{predict("expect", [a, b])},'terms':[{terms}]")
      == "values:[1,-1,1,0,1] value:-1.5"
    expect expectation([a, b], ["zz", "zx", "xz"], [rotation("ry", b, math.pi / 3.0)])
      == "values:[0.5,0.866025,-0.866025] value:0.5"
    expect forecast(predict("chances", [b], [cnot(a, b)])) == "chances:(0:1)"
    expect ask("ann", call("state", a)) == before
  })
}

test "a prediction may span 22 qubits, unless its steps would join them" with scenarios {
  with_server(() => {
    (left, right) = (entangled("ann", 11), entangled("ann", 11))
    (all, xs) = (left + right, "x".repeat(22))
    expect forecast(predict("chances", [left[0], right[0]]))
      == "chances:(00:0.25,01:0.25,10:0.25,11:0.25)"
    expect expectation(all, [xs, "z".repeat(22)]) == "values:[1,0] value:1"
    expect expectation(all, [xs], [call("z", left[3]), call("z", right[7])]) == "values:[1] value:1"
    expect expectation(all, [xs], [call("z", right[7])]) == "values:[-1] value:-1"
    expect expectation(all, [xs], [cnot(left[0], right[0])]).starts_with("error:too_large")
  })
}

test "a density matrix has its purity, and for one qubit its Bloch vector" with scenarios {
  with_server(() => {
    (a, p) = (entangled("ann", 2)[0], new_qubits("ann", 1)[0])
    _ = send("ann", [call("h", p), call("s", p)])
    expect forecast(predict("density", [p]))
      == "matrix:[[[0.5,0],[0,-0.5]],[[0,0.5],[0.5,0]]] purity:1 bloch:[0,1,0]"
    expect forecast(predict("density", [a])).ends_with("] purity:0.5 bloch:[0,0,0]")
    both = forecast(predict("density", [a, p]))
    expect both.starts_with("matrix:[[[0.25,0],[0,-0.25],[0,0],[0,0]],")
    expect both.ends_with("] purity:0.5")
  })
}

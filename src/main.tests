// These tests run the real main on a simulated network and clock.
import json
import server/scenarios { checkpoint, send_sigterm, write_bytes }

fn with_server(scenario: fn()) {
  scenarios.run(main, settings: ["--listen", "127.0.0.1:8090"], scenario)
}

// Sends lines on the named connection, which stays open, and returns the lines that come back. To
// keep the tests readable, ' stands for " both ways, and each line leaves out its outer braces.
fn send(connection: Str, lines: [Str]) -> List<Text> {
  text = lines.map(line => "\{{line.replace("'", `"`)}}\n").join("")
  received = write_bytes(connection, text, 1s).bytes().utf8_lossy()
  received.lines().map(line => line[1..line.size - 1].replace(`"`, "'"))
}

fn ask(connection: Str, line: Str) -> Text { send(connection, [line]).join("\n") }

fn parsed(reply: Str) -> json.Doc { json.parse("\{{reply.replace("'", `"`)}}") }

fn new_qubits(connection: Str, count: Int) -> List<Text> {
  parsed(ask(connection, "'id':0,'op':'new','count':{count}")).at("qubits").decode<List<Text>>()
}

test "every qubit gets a handle of its own" with scenarios {
  with_server(() => {
    expect Set.of(new_qubits("ann", 3) + new_qubits("bo", 2)).size == 5
    expect parsed(ask("ann", "'id':1,'op':'new'")).at("qubits").decode<List<Text>>().size == 1
  })
}

test "each connection has its own quota of qubits" with scenarios {
  with_server(() => {
    expect new_qubits("ann", 1023).size == 1023
    expect ask("ann", "'id':1,'op':'new','count':2").starts_with("'id':1,'error':'too_many_qubits'")
    expect new_qubits("ann", 1).size == 1
    expect new_qubits("bo", 1024).size == 1024
  })
}

test "a bad request is refused, and the connection carries on" with scenarios {
  with_server(() => {
    bad = each("'op':'teleport'", "'op':'new','count':0", "'op':'new','cuont':2", "'count':2")
    expect ask("ann", "'id':7,{bad}").starts_with("'id':7,'error':'bad_request'")
    expect new_qubits("ann", 1).size == 1
  })
}

test "a line with no id closes the connection" with scenarios {
  with_server(() => {
    line = each("hello", "[1]", `{"op":"new"}`, "x".repeat(65_537))
    reply = write_bytes("ann", "{line}\n", 5s)
    expect reply.bytes().starts_with(`{"id":null,"error":"bad_request"`)
    expect reply.is_closed()
  })
}

test "a shutdown doesn't wait for an idle client" with scenarios {
  with_server(() => {
    _ = new_qubits("ann", 1)
    since = checkpoint()
    send_sigterm()
    expect since.exit_codes() == [0]
    expect checkpoint().at - since.at < 1000
  })
}

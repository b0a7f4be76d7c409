// What a client can ask for, and how that's read from a line of JSON.
import json
import ./limits { max_qubits_per_client }

// The client chooses this number, and each reply to the request repeats it.
pub type RequestId = distinct Int

pub type Request = new(count: Size)

// A line that isn't a request still has an `id` if it's a JSON object with one.
pub data Malformed { id: RequestId?, message: Text }

pub fn parse(line: [u8]) -> (RequestId, Request) fails Malformed {
  doc = json.parse(line) catch e { fail Malformed { id: none, message: "{e}" } }
  id = RequestId(doc.at("id").int()) catch e { fail Malformed { id: none, message: "{e}" } }
  (id, read_request(doc.root())) catch e { fail Malformed { id, message: "{e}" } }
}

// Unknown fields are rejected, so that a misspelled one doesn't silently change an experiment.
fn read_request(node: json.Node) -> Request {
  match node.at("op").text() {
    "new" => {
      node.deny_unknown_names(["id", "op", "count"])
      :new(node.at("count").opt_int(1, max_qubits_per_client) else 1)
    }
    else => fail node.at("op").error("isn't a known operation")
  }
}

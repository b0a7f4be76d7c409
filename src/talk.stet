// Handles one connection: it submits each request as it arrives, and sends each reply as it is
// ready.
import net
import shared_state
import tasks
import uuid { Uuid }
import server/listener
import ./job
import ./lab { Caller, ClientId, Load, Shared }
import ./limits { max_line_size, max_pause }
import ./memory
import ./reply { Answer, Reply }
import ./request { Request }

pub const options: listener.Options = listener.Options {
  idle_timeout: forever,  // A notebook may sit for hours. TCP keepalive drops a dead one.
  read_timeout: 60s,
  shutdown_timeout: 4s,
  files_per_connection: 0,
  // This only sets how many connections are let in: as many as fit in half of the memory limit. One
  // with many runs may hold more, and the rules in memory.stet keep the total within the limit.
  memory_per_connection: 32 << 20,
  limits: tasks.Limits { cpu: :per_slice(10s), memory: 64 << 20 },
}

// However the connection ends, even in a panic, its Session is dropped, and that runs the cleanup.
unique type Session { client: ClientId } cleanup leave(client)

fn leave(client: ClientId) {
  unfinished = shared_state.read(Shared, state => state.calls_of(client))
  for part in unfinished.chunks(lab.part_size) {
    shared_state.change(Shared, (state, tx) => state.drop_calls(edit tx, part))
  }

  shared_state.change(Shared, (state, tx) => state.leave(edit tx, client))
}

pub fn handle_connection(edit connection: listener.Connection) {
  session = Session { client: shared_state.change(Shared, (state, _) => state.join()) }
  serve_requests(edit connection, session.client) catch :closed {
    // A client that has only closed its sending side is still owed its replies. If it's gone
    // altogether, a send fails.
    while send_replies(edit connection, session.client) is not :idle {
      wait_for_reply(edit connection, session.client, forever)
    }
  }
}

fn serve_requests(edit connection: listener.Connection, client: ClientId) {
  var is_line_refused = false
  loop {
    // A shutdown waits if replies are still owed.
    if hold_back(edit connection, client) is :idle { connection.mark_idle() }
    line = read_line_or_none(edit connection, client) catch :too_long {
      if not is_line_refused { connection.send(too_long_reply()) }
      is_line_refused = true

      // `skip_line` would hold up replies until the line ends. This drops a piece, and leaves at
      // least a byte, so that a stall still counts as one in the middle of a line.
      connection.skip(max_line_size)
      continue
    } else continue

    if is_line_refused {
      is_line_refused = false  // That was its last piece.
      continue
    }

    (id, parsed) = request.parse(line) catch e {
      connection.send(Reply { id: e.id, answer: :refused(:bad_request(e.message)) }.line())

      // Without an id, the client may be speaking some other protocol.
      if e.id is none { return }
      continue
    }

    accept(Caller { client, id }, parsed)
  }
}

// Returns none if there's a reply to send first.
fn read_line_or_none(edit connection: listener.Connection, client: ClientId) -> List<u8>? {
  connection.read_line_or(max_line_size, lab.reply_added(client), () => has_replies(client))
}

fn too_long_reply() -> Text {
  Reply { id: none, answer: :refused(:bad_request("a line may have {max_line_size} bytes")) }.line()
}

// Sends the replies that are ready, and returns the load of the calls that they leave unanswered.
fn send_replies(edit connection: listener.Connection, client: ClientId) -> Load {
  loop {
    (replies, load) = shared_state.change(Shared, (state, _) => {
      (state.take_replies(client), state.load(client))
    })

    for reply in replies { reply.write(piece => connection.send(piece)) }
    looks = replies.count(reply => reply.answer.is_to_a_look())
    if looks > 0 {
      shared_state.change(Shared, (state, _) => state.mark_looks_sent(client, looks))
    }

    if replies.size < lab.part_size { return load }
  }
}

// Sends replies until the client may send another request, and returns its load as of the last.
fn hold_back(edit connection: listener.Connection, client: ClientId) -> Load {
  var load = send_replies(edit connection, client)
  while load is :overflowing {
    reading = shared_state.change(Shared, (state, tx) => state.pause_or_refuse(edit tx, client))
    if reading is :goes_on { break }

    // No reply comes to say that its patience has run out, so a pause is short.
    start = Clock.monotonic()
    wait_for_reply(edit connection, client, max_pause / 10)
    length = Clock.monotonic() - start
    load = send_replies(edit connection, client)
    shared_state.change(Shared, (state, _) => state.end_pause(client, length))
  }

  load
}

fn wait_for_reply(edit connection: listener.Connection, client: ClientId, timeout: Duration) {
  connection.flush()
  _ = connection.wait_for(lab.reply_added(client), timeout, () => has_replies(client))
}

fn has_replies(client: ClientId) -> Bool {
  shared_state.read(Shared, state => state.has_replies(client))
}

fn accept(caller: Caller, parsed: Request) {
  answer: Answer = match parsed {
    :operate(operation) => {
      has_memory = memory.allows_long_waits()
      return shared_state.change(Shared, (state, tx) => {
        state.receive(edit tx, caller, operation, job.new_seed(), has_memory)
      })
    }
    :stop(qubit) => stop_runs(qubit)
    :new(_) if not memory.allows_new_qubits() => :refused(:out_of_memory)
    :new(count) => shared_state.change(Shared, (state, _) => {
      state.create(caller.client, List.filled_by(count, _ => uuid.v4(Random.bytes(16))))
    })
  }

  shared_state.change(Shared, (state, tx) => state.tell(edit tx, caller, answer))
}

fn stop_runs(qubit: Uuid) -> Answer {
  stop = shared_state.read(Shared, state => state.stop_for(qubit))
    else return :refused(:unknown_qubit(qubit))

  var stopped = 0
  loop {
    part = shared_state.change(Shared, (state, tx) => state.stop_runs(edit tx, stop))
    stopped += part
    if part < lab.part_size { return :stopped(stopped) }
    _ = tasks.yield_now()
  }
}

// The listener calls this whenever a connection ends, unless handle_connection returned normally.
pub fn send_goodbye(socket: net.Conn, reason: listener.EndReason) {
  refusal: reply.Refusal = match reason {
    :full => :server_full
    :draining | :idle | :stopped(_) | :too_long | :closed | :aborted => return
  }

  _ = Net.write(socket, Reply { id: none, answer: :refused(refusal) }.line())
}

// The facts about unfinished calls that the rules for low memory go by.
part of lab

// Whether looks hold memory that will come back without any run having to end.
pub fn Lab.has_looks_under_way(self) -> Bool {
  @calls.any((_, call) => call.has_turn and call.operation.is_look())
    or @clients.any((_, client) => client.outbox.has_unsent_looks())
}

// Notes the memory that each of a run's jobs will need. The run may have been stopped already.
pub fn Lab.keep_room(edit self, run: Ticket, bytes: Int) {
  if @calls.has(run) { @run_rooms.put(run, bytes) }
}

// The bytes that waiting calls have to leave free. Those calls may be waiting for a run, so it
// can't wait for their memory. Runs can take turns with it.
pub fn Lab.room_for_runs(self) -> Int {
  var most = 0
  @run_rooms.each((_, bytes) => { most = max(most, bytes) })
  most
}

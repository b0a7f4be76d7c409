// The facts about unfinished calls that the rules in memory.stet go by.
part of lab

// Whether looks hold memory that will come back without any run having to end.
pub fn Lab.has_looks_under_way(self) -> Bool {
  @calls.any((_, call) => call.has_turn and call.operation.is_look())
    or @clients.any((_, client) => client.outbox.has_unsent_looks())
}

// Notes the memory that each of a run's jobs will need. The run may have been stopped already.
pub fn Lab.keep_memory_for_run(edit self, run: Ticket, bytes: Int) {
  if @calls.has(run) { @kept_memory.put(run, bytes) }
}

// This is as much as the largest needs, since runs can take turns with it.
pub fn Lab.memory_kept_for_runs(self) -> Int {
  var most = 0
  @kept_memory.each((_, bytes) => { most = max(most, bytes) })
  most
}

// The order in which calls take their turns.
//
// A call is submitted, waits for its turn, is started by a worker as a Job, and is finished with
// that job's outcome. Its turn comes when no earlier call touches any of its groups. Only a call
// that touches a group can merge it with another, so no earlier call can come to touch them later.
//
// The exception is that a look doesn't wait for runs. Neither changes a qubit, so each gives the
// answer that it would in the order sent.
part of lab

const readied = tasks.Notify.new()

pub fn job_added(lane: Lane) -> tasks.Notify { readied.derive(Int(lane)) }

// Whether every unfinished call on this operation's groups is a run.
spec fn has_only_runs(
  calls: Table<Ticket, Call>,
  qubits: Table<Uuid, Qubit>,
  operation: Operation,
) -> Bool {
  every ticket: Ticket {
    every mine: Uuid {
      every theirs: Uuid {
        if operation.names(mine)
            and names(calls, ticket, theirs)
            and is_grouped_with(qubits, mine, theirs) {
          is_run(calls, ticket)
        }
      }
    }
  }
}

pub fn Lab.submit(edit self, edit tx: Tx, caller: Caller?, take operation: Operation, seed: u64) {
  // The call comes after all that are unfinished, and only waits if one of those holds it up.
  claim every ticket: Ticket {
    if (old @calls).has(ticket) { @calls.has(ticket) and ticket < @last_issued }
  }

  claim every qubit: Uuid { names(@calls, @last_issued, qubit) == operation.names(qubit) }

  claim @calls.get(@last_issued) is some(call)
    and call.has_turn == not is_held_up(@calls, @qubits, @last_issued)

  // A look has its turn at once if there's nothing but runs on its groups, however many.
  claim if operation is :state(_, _) | :predict(_)
      and has_only_runs(old @calls, @qubits, operation) {
    @calls.get(@last_issued)?.has_turn == true
  }

  // Its arrival changes no qubit, and no other call's steps or progress.
  claim identical(@qubits, old @qubits)
  claim every ticket: Ticket {
    if (old @calls).get(ticket) is some(was) {
      @calls.get(ticket) is some(now) and identical(now.operation, was.operation)
    }
  }

  named = operation.qubits()
  ticket = Ticket(Int(@last_issued) + 1)
  @last_issued = ticket
  if operation.is_run() { @run_lines.enter(ticket, named) } else { @lines.enter(ticket, named) }

  if caller is some(it) { @clients.at_to_edit(it.client).add_call(ticket, operation) }

  @calls.put(ticket, Call {
    caller,
    operation: Frozen.of(operation),
    named,
    seed,
    next_tally_at: Clock.monotonic() + tally_interval,
  })

  @give_turn_if_due(edit tx, ticket)
}

// Hands a worker the next job in its lane. A call that can't be done is refused here, since that
// depends on what the calls before it did.
pub fn Lab.start(edit self, edit tx: Tx, lane: Lane) -> (Ticket, Job)? {
  claim identical(@qubits, old @qubits)
  claim if result is some((ticket, started)) {
    @job_for(ticket) returns it and identical(started, it)
  }

  loop {
    ticket = try @ready[Int(lane)].pop_front()
    next = @job_for(ticket) catch refusal {
      @finish(edit tx, ticket, :unchanged(:refused(refusal)))
      continue
    }

    return (ticket, next)
  }
}

fn Lab.job_for(self, ticket: Ticket) -> Job fails Refusal {
  claim if succeeds { identical(result.operation, @calls.at(ticket).operation) }
  claim if @calls.at(ticket).operation is :measure(handle) | :state(handle, _)
      and @qubits.get(handle) is some(qubit) {
    succeeds and result.groups.size == 1 and identical(result.groups[0], qubit.group)
  }

  Call { operation, seed, .. } = @calls.at(ticket)
  groups = @gather(operation.qubits())
  Job(operation, groups, seed) catch e { fail Refusal.too_large(e.qubit_count) }
}

pub fn Lab.finish(edit self, edit tx: Tx, ticket: Ticket, outcome: Outcome) {
  // With Lab's first claim, this means that the earlier calls on its groups have finished.
  require outcome is not :changed(_, _, _) or @calls.get(ticket)?.has_turn != false

  claim if outcome is not :changed(_, _, _) { identical(@qubits, old @qubits) }
  claim if outcome is :changed(_, groups, freed) and (old @calls).has(ticket) {
    @has_stored(old self, groups, freed)
  }

  claim if outcome is :changed(answer, _, _) and (old @calls).get(ticket)?.caller is some(caller) {
    any Lab.tell(_, _, told, said) returned _ { told == caller and identical(said, answer) }
  }

  claim every other: Ticket {
    if other != ticket and (old @calls).get(other) is some(was) {
      @calls.get(other) is some(now) and identical(now.operation, was.operation)
    }
  }

  call = @calls.get(ticket) else return  // It was stopped or dropped while its job ran.
  answer = match outcome {
    // Nobody else will free the qubit of a client that has left, so this is tried until it works.
    :unchanged(:refused(:out_of_memory)) if call.caller is none =>
      return @make_ready(edit tx, ticket)
    :changed(answer, _, _) | :unchanged(answer) => answer
    :unfinished(operation) => return @continue_call(edit tx, ticket, operation)
  }

  if call.caller is some(caller) {
    @clients.at_to_edit(caller.client).remove_call(ticket, call.operation)
    @tell(edit tx, caller, answer)
  }

  released = @withdraw(ticket)
  if outcome is :changed(_, groups, freed) { @store(groups, freed) }
  @give_turns(edit tx, released)
}

// The call keeps its turn on its groups, but its next job goes behind the others in its lane.
fn Lab.continue_call(edit self, edit tx: Tx, ticket: Ticket, operation: Operation) {
  require operation.is_run() == @calls.at(ticket).operation.is_run()
  require operation.is_look() == @calls.at(ticket).operation.is_look()

  if operation is :trials(run) { @stream_tally(edit tx, ticket, run) }
  @calls.at_to_edit(ticket).operation = Frozen.of(operation)
  @make_ready(edit tx, ticket)
}

// Forgets a call, and returns the qubits on which it may have held others up.
fn Lab.withdraw(edit self, ticket: Ticket) -> List<Uuid> {
  named = @calls.at(ticket).named
  was_run = @calls.at(ticket).operation.is_run()
  @calls.remove(ticket)
  @kept_memory.remove(ticket)
  if was_run { @run_lines.exit(ticket, named) } else { @lines.exit(ticket, named) }
  for edit queue in @ready { queue.remove(ticket) }
  @reach(named)
}

fn Lab.give_turns(edit self, edit tx: Tx, released: [Uuid]) {
  claim every ticket: Ticket {
    if (old @calls).get(ticket) is some(was) {
      @calls.get(ticket) is some(now) and identical(now.operation, was.operation)
    }
  }

  for ticket in Set.of(@heads(released, with_runs: true)) { @give_turn_if_due(edit tx, ticket) }
}

// Returns the calls that are first in any of these qubits' lines.
fn Lab.heads(self, qubits: [Uuid], with_runs: Bool) -> List<Ticket> {
  heads = qubits.filter_map(qubit => @lines.first(qubit))
  if with_runs { heads + qubits.filter_map(qubit => @run_lines.first(qubit)) } else { heads }
}

fn Lab.give_turn_if_due(edit self, edit tx: Tx, ticket: Ticket) {
  claim @calls.get(ticket) is some(call)
    and call.has_turn == not is_held_up(@calls, @qubits, ticket)

  call = @calls.at(ticket)
  if call.has_turn { return }
  reached = @reach(call.named)
  if @lines.is_behind(ticket, reached) { return }
  if not call.operation.is_look() and @run_lines.is_behind(ticket, reached) { return }

  @calls.at_to_edit(ticket).has_turn = true
  @make_ready(edit tx, ticket)
}

fn Lab.make_ready(edit self, edit tx: Tx, ticket: Ticket) {
  call = @calls.at(ticket)
  lane = job.lane_for(call.operation, @reach(call.named).size)
  @ready[Int(lane)].push_back(ticket)
  tx.wake_all(job_added(lane))
}

// Two calls that measure a qubit one after the other are both answered, with the same bit, whatever
// the state and their seeds. This takes the steps that a worker does.
pub fn measurement_repeats(
  take lab: Lab,
  edit tx: Tx,
  qubit: Uuid,
  first: Ticket,
  second: Ticket,
) -> Bool {
  require lab.qubits.has(qubit), first != second
  require lab.calls.at(first).measures(qubit), lab.calls.at(second).measures(qubit)
  claim succeeds and result

  outcome = lab.job_for(first).run()
  lab.finish(edit tx, first, outcome)
  again = lab.job_for(second).run()
  outcome is :changed(:measured(was), _, _)
    and again is :changed(:measured(now), _, _)
    and was == now
}

fn Call.measures(self, qubit: Uuid) -> Bool { @operation is :measure(it) and it == qubit }

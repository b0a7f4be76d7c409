// The state that all connections share: the qubits, the calls on them, and the replies to send.
//
// A call is submitted, waits for its turn, is started by a worker as a Job, and is finished with
// that job's outcome. Its turn comes when no earlier call touches any of its groups. Only a call
// that touches a group can merge it with another, so no earlier call can come to touch them later.
//
// The exception is that a look doesn't wait for runs. Neither changes a qubit, so each gives the
// answer that it would in the order sent.
//
// A change runs on a draft, so if it fails or panics, the state stays as it was. The draft takes
// its connection's memory, so work on any number of calls or replies is done a part at a time.
part lab/clients, lab/admission, lab/memory_use

import shared_state { KeyQueue, Queue, SharedState, Table, Tx, Visitor }
import tasks
import uuid { Uuid }
import ./group { Group }
import ./job { Job, Lane, Outcome }
import ./limits { max_backlog, max_backlog_in_low_memory, max_qubits_per_client, max_run_bytes }
import ./lines { Lines, Ticket }
import ./patience { Patience }
import ./reply { Answer, Refusal, Reply }
import ./request { Operation, RequestId }
import ./trials { Run }

const tally_interval = 100ms

// How many calls or replies one change may deal with. As many pages of `state` take under 1 MB.
pub const part_size = 128

pub shared port Shared = SharedState<Lab>

pub type ClientId = distinct Int
pub data Caller { client: ClientId, id: RequestId }

// All the qubits of a group point to the same table.
type Qubit { owner: ClientId, group: Frozen<Group> }

// There's no caller when the lab itself frees the qubits of a client that has left.
type Call {
  caller: Caller?,
  operation: Frozen<Operation>,
  named: List<Uuid>,  // the operation's qubits
  seed: u64,
  has_turn: Bool = false,
  next_tally_at: MonotonicTime,
}

pub type Lab {
  clients: Table<ClientId, Client> = Table(),
  qubits: Table<Uuid, Qubit> = Table(),
  calls: Table<Ticket, Call> = Table(),
  last_issued: Ticket = Ticket(0),
  // Runs stand in `run_lines`, which looks ignore, and all other calls in `lines`.
  lines: Lines = Lines(),
  run_lines: Lines = Lines(),
  // For each Lane, the calls whose turn has come and that no worker has.
  ready: List<KeyQueue<Ticket>> = Lane.all.map(_ => KeyQueue<Ticket>()),
  run_rooms: Table<Ticket, Int> = Table(),  // the working memory of large runs that have begun
  clients_seen: Int = 0,
}
  // No call has its turn while one that came earlier is unfinished on any of its groups, except
  // that a look may pass runs.
  claim every ticket: Ticket {
    if @calls.get(ticket) is some(call) and call.has_turn {
      not is_held_up(@calls, @qubits, ticket)
    }
  }
  // The lines hold just the unfinished calls, each under the qubits that it names.
  claim every ticket: Ticket {
    every qubit: Uuid {
      @lines.has(qubit, ticket) == (names(@calls, ticket, qubit) and not is_run(@calls, ticket))
    }
  }
  claim every ticket: Ticket {
    every qubit: Uuid {
      @run_lines.has(qubit, ticket) == (names(@calls, ticket, qubit) and is_run(@calls, ticket))
    }
  }
  claim every ticket: Ticket {
    if @calls.has(ticket) { ticket <= @last_issued }
  }
  // A qubit never has two different tables with the same version.
  claim every method { keeps_versions(old @qubits, @qubits) }

spec fn keeps_versions(before: Table<Uuid, Qubit>, after: Table<Uuid, Qubit>) -> Bool {
  every handle: Uuid {
    if before.get(handle) is some(was) and after.get(handle) is some(now) {
      now.group.is_same_or_newer(was.group)
    }
  }
}

spec fn names(calls: Table<Ticket, Call>, ticket: Ticket, qubit: Uuid) -> Bool {
  calls.get(ticket) is some(call) and call.named.has(qubit)
}

spec fn is_run(calls: Table<Ticket, Call>, ticket: Ticket) -> Bool {
  calls.get(ticket) is some(call) and call.operation is :trials(_)
}

spec fn is_look(calls: Table<Ticket, Call>, ticket: Ticket) -> Bool {
  calls.get(ticket) is some(call) and call.operation is :state(_, _) | :predict(_)
}

spec fn is_grouped_with(qubits: Table<Uuid, Qubit>, mine: Uuid, other: Uuid) -> Bool {
  mine == other or (qubits.get(mine) is some(qubit) and qubit.group.qubits.has(other))
}

// Whether an earlier call that's unfinished names a qubit in one of this call's groups. A run
// doesn't count if this call is a look.
spec fn is_held_up(calls: Table<Ticket, Call>, qubits: Table<Uuid, Qubit>, ticket: Ticket) -> Bool {
  any earlier: Ticket {
    any mine: Uuid {
      any theirs: Uuid {
        earlier < ticket
          and names(calls, ticket, mine)
          and names(calls, earlier, theirs)
          and is_grouped_with(qubits, mine, theirs)
          and not (is_look(calls, ticket) and is_run(calls, earlier))
      }
    }
  }
}

// Whether every unfinished call on this operation's groups is a run.
spec fn has_only_runs(
  calls: Table<Ticket, Call>,
  qubits: Table<Uuid, Qubit>,
  operation: Operation,
) -> Bool {
  every ticket: Ticket {
    every mine: Uuid {
      every theirs: Uuid {
        if operation.names(mine)
            and names(calls, ticket, theirs)
            and is_grouped_with(qubits, mine, theirs) {
          is_run(calls, ticket)
        }
      }
    }
  }
}

fn Lab.visit_tables(edit self, edit visitor: Visitor) {
  @clients.visit_with_rows(edit visitor, Client.visit_tables)
  @qubits.visit(edit visitor)
  @calls.visit(edit visitor)
  @run_rooms.visit(edit visitor)
  @lines.visit_tables(edit visitor)
  @run_lines.visit_tables(edit visitor)
  for edit queue in @ready { queue.visit(edit visitor) }
}

pub fn new() -> SharedState<Lab> { shared_state.new(Lab {}, Lab.visit_tables) }

const readied = tasks.Notify.new()

pub fn job_added(lane: Lane) -> tasks.Notify { readied.derive(Int(lane)) }

// Qubits

// Makes a qubit for each handle, or none if they don't all fit in the client's quota.
pub fn Lab.create(edit self, owner: ClientId, handles: [Uuid]) -> Answer {
  require every handle in handles { not @qubits.has(handle) }

  edit client = @clients.at_to_edit(owner)
  if client.qubit_count + handles.size > max_qubits_per_client { return :refused(:too_many_qubits) }
  client.qubit_count += handles.size
  for handle in handles {
    @qubits.put(handle, Qubit { owner, group: Frozen.of(Group.certain(handle, false)) })
  }

  :created(copy handles)
}

// Whether each qubit of these groups is now in one of them, and every other qubit is as it was.
spec fn Lab.has_stored(self, before: Lab, groups: [Frozen<Group>], freed: Uuid?) -> Bool {
  every handle: Uuid {
    if freed == handle {
      not @qubits.has(handle)
    } else if any group in groups { group.qubits.has(handle) } {
      @qubits.get(handle) is some(qubit)
        and any group in groups { group.qubits.has(handle) and identical(qubit.group, group) }
    } else {
      identical(@qubits.get(handle), before.qubits.get(handle))
    }
  }
}

fn Lab.store(edit self, groups: [Frozen<Group>], freed: Uuid?) {
  claim @has_stored(old self, groups, freed)

  for at, group in groups {
    invariant @has_stored(old self, groups[..at], none)

    @store_group(group)
  }

  if freed is some(handle) {
    if edit @clients.get_to_edit(@qubits.at(handle).owner) is some(owner) { owner.qubit_count -= 1 }
    @qubits.remove(handle)
  }
}

fn Lab.store_group(edit self, group: Frozen<Group>) {
  // Changing a qubit that a call with its turn names could put that call behind an earlier one.
  require every handle in group.qubits {
    not (@lines.first(handle) is some(first) and @calls.at(first).has_turn)
  }

  require every handle in group.qubits {
    not (@run_lines.first(handle) is some(first) and @calls.at(first).has_turn)
  }

  require every handle in group.qubits { group.version > @qubits.at(handle).group.version }

  claim every handle in group.qubits {
    @qubits.get(handle) is some(it) and identical(it.group, group)
  }

  claim every other: Uuid {
    group.qubits.has(other) or identical(@qubits.get(other), (old @qubits).get(other))
  }

  for at, handle in group.qubits {
    invariant every done in group.qubits[..at] {
      @qubits.get(done) is some(it) and identical(it.group, group)
    }

    invariant every other: Uuid {
      group.qubits.has(other) or identical(@qubits.get(other), (old @qubits).get(other))
    }

    @qubits.at_to_edit(handle).group = group
  }
}

// Returns these qubits, and all that share a group with one of them.
fn Lab.reach(self, handles: [Uuid]) -> List<Uuid> {
  claim every other: Uuid {
    result.has(other) == any mine in handles { is_grouped_with(@qubits, mine, other) }
  }

  var reached = Set<Uuid>()
  for at, handle in handles {
    invariant every other: Uuid {
      reached.has(other) == any mine in handles[..at] { is_grouped_with(@qubits, mine, other) }
    }

    reached.add(handle)
    if @qubits.get(handle) is some(qubit) { reached.extend(qubit.group.qubits) }
  }

  reached.keys()
}

// Returns the groups that these qubits are in.
fn Lab.gather(self, handles: [Uuid]) -> List<Frozen<Group>> fails Refusal {
  claim if handles.size == 1 and @qubits.get(handles[0]) is some(qubit) {
    succeeds and result.size == 1 and identical(result[0], qubit.group)
  }

  var groups = List<Frozen<Group>>(), seen = Set<Uuid>()
  for handle in handles {
    if seen.has(handle) { continue }
    qubit = @qubits.get(handle) else fail Refusal.unknown_qubit(handle)
    seen.extend(qubit.group.qubits)
    groups.push(qubit.group)
  }

  groups
}

// Calls

pub fn Lab.submit(edit self, edit tx: Tx, caller: Caller?, take operation: Operation, seed: u64) {
  // The call comes after all that are unfinished, and only waits if one of those holds it up.
  claim every ticket: Ticket {
    if (old @calls).has(ticket) { @calls.has(ticket) and ticket < @last_issued }
  }

  claim every qubit: Uuid { names(@calls, @last_issued, qubit) == operation.names(qubit) }

  claim @calls.get(@last_issued) is some(call)
    and call.has_turn == not is_held_up(@calls, @qubits, @last_issued)

  // A look has its turn at once if there's nothing but runs on its groups, however many.
  claim if operation is :state(_, _) | :predict(_)
      and has_only_runs(old @calls, @qubits, operation) {
    @calls.get(@last_issued)?.has_turn == true
  }

  // Its arrival changes no qubit, and no other call's steps or progress.
  claim identical(@qubits, old @qubits)
  claim every ticket: Ticket {
    if (old @calls).get(ticket) is some(was) {
      @calls.get(ticket) is some(now) and identical(now.operation, was.operation)
    }
  }

  named = operation.qubits()
  ticket = Ticket(Int(@last_issued) + 1)
  @last_issued = ticket
  if operation.is_run() { @run_lines.enter(ticket, named) } else { @lines.enter(ticket, named) }

  if caller is some(it) { @clients.at_to_edit(it.client).add_call(ticket, operation) }

  @calls.put(ticket, Call {
    caller,
    operation: Frozen.of(operation),
    named,
    seed,
    next_tally_at: Clock.monotonic() + tally_interval,
  })

  @give_turn_if_due(edit tx, ticket)
}

// Hands a worker the next job in its lane. A call that can't be done is refused here, since that
// depends on what the calls before it did.
pub fn Lab.start(edit self, edit tx: Tx, lane: Lane) -> (Ticket, Job)? {
  claim identical(@qubits, old @qubits)
  claim if result is some((ticket, started)) {
    @job_for(ticket) returns it and identical(started, it)
  }

  loop {
    ticket = try @ready[Int(lane)].pop_front()
    next = @job_for(ticket) catch refusal {
      @finish(edit tx, ticket, :unchanged(:refused(refusal)))
      continue
    }

    return (ticket, next)
  }
}

fn Lab.job_for(self, ticket: Ticket) -> Job fails Refusal {
  claim if succeeds { identical(result.operation, @calls.at(ticket).operation) }
  claim if @calls.at(ticket).operation is :measure(handle) | :state(handle, _)
      and @qubits.get(handle) is some(qubit) {
    succeeds
      and result.register.groups.size == 1
      and identical(result.register.groups[0], qubit.group)
  }

  Call { operation, seed, .. } = @calls.at(ticket)
  groups = @gather(operation.qubits())
  Job(operation, groups, seed) catch e { fail Refusal.too_large(e.qubit_count) }
}

pub fn Lab.finish(edit self, edit tx: Tx, ticket: Ticket, outcome: Outcome) {
  // With Lab's first claim, this means that the earlier calls on its groups have finished.
  require outcome is not :changed(_, _, _) or @calls.get(ticket)?.has_turn != false

  claim if outcome is not :changed(_, _, _) { identical(@qubits, old @qubits) }
  claim if outcome is :changed(_, groups, freed) and (old @calls).has(ticket) {
    @has_stored(old self, groups, freed)
  }

  claim if outcome is :changed(answer, _, _) and (old @calls).get(ticket)?.caller is some(caller) {
    any Lab.tell(_, _, told, said) returned _ { told == caller and identical(said, answer) }
  }

  claim every other: Ticket {
    if other != ticket and (old @calls).get(other) is some(was) {
      @calls.get(other) is some(now) and identical(now.operation, was.operation)
    }
  }

  call = @calls.get(ticket) else return  // It was stopped or dropped while its job ran.
  answer = match outcome {
    // Nobody else will free the qubit of a client that has left, so this is tried until it works.
    :unchanged(:refused(:out_of_memory)) if call.caller is none =>
      return @make_ready(edit tx, ticket)
    :changed(answer, _, _) | :unchanged(answer) => answer
    :unfinished(operation) => return @continue_call(edit tx, ticket, operation)
  }

  if call.caller is some(caller) {
    @clients.at_to_edit(caller.client).remove_call(call.operation)
    @tell(edit tx, caller, answer)
  }

  released = @withdraw(ticket)
  if outcome is :changed(_, groups, freed) { @store(groups, freed) }
  @give_turns(edit tx, released)
}

// The call keeps its turn on its groups, but its next job goes behind the others in its lane.
fn Lab.continue_call(edit self, edit tx: Tx, ticket: Ticket, operation: Operation) {
  require operation.is_run() == @calls.at(ticket).operation.is_run()
  require operation.is_look() == @calls.at(ticket).operation.is_look()

  if operation is :trials(run) { @stream_tally(edit tx, ticket, run) }
  @calls.at_to_edit(ticket).operation = Frozen.of(operation)
  @make_ready(edit tx, ticket)
}

fn Lab.stream_tally(edit self, edit tx: Tx, ticket: Ticket, run: Run) {
  call = @calls.at(ticket)
  now = Clock.monotonic()
  has_news = call.operation is :trials(before) and before.tally.completed < run.tally.completed
  is_due = has_news and now >= call.next_tally_at

  // Tallies are cumulative, so a client that's behind with its reading loses nothing by a skip.
  if is_due and call.caller is some(caller) and not @has_replies(caller.client) {
    @tell(edit tx, caller, :tally(run.tally, :running))
    @calls.at_to_edit(ticket).next_tally_at = now + tally_interval
  }
}

// A stop is for every run that touches a group as it arrives, whoever sent it and whether or not it
// has begun.
pub data Stop { qubits: List<Uuid>, up_to: Ticket }

pub fn Lab.stop_for(self, handle: Uuid) -> Stop? {
  Stop { qubits: (try @qubits.get(handle)).group.qubits, up_to: @last_issued }
}

// Ends the earliest of the stop's runs, up to `most` of them, and returns how many.
pub fn Lab.stop_runs(edit self, edit tx: Tx, stop: Stop, most: Size = part_size) -> Size {
  for stopped in 0..most {
    earliest = stop.qubits.filter_map(qubit => @run_lines.first(qubit)).min() else return stopped
    if earliest > stop.up_to { return stopped }
    :trials(run) = @calls.at(earliest).operation else panic("that call isn't a run")
    @finish(edit tx, earliest, :unchanged(:tally(run.tally, :stopped)))
  }

  most
}

// Forgets a call, and returns the qubits on which it may have held others up.
fn Lab.withdraw(edit self, ticket: Ticket) -> List<Uuid> {
  named = @calls.at(ticket).named
  was_run = @calls.at(ticket).operation.is_run()
  @calls.remove(ticket)
  @run_rooms.remove(ticket)
  if was_run { @run_lines.exit(ticket, named) } else { @lines.exit(ticket, named) }
  for edit queue in @ready { queue.remove(ticket) }
  @reach(named)
}

fn Lab.give_turns(edit self, edit tx: Tx, released: [Uuid]) {
  claim every ticket: Ticket {
    if (old @calls).get(ticket) is some(was) {
      @calls.get(ticket) is some(now) and identical(now.operation, was.operation)
    }
  }

  for ticket in Set.of(@heads(released, with_runs: true)) { @give_turn_if_due(edit tx, ticket) }
}

// Returns the calls that are first in any of these qubits' lines.
fn Lab.heads(self, qubits: [Uuid], with_runs: Bool) -> List<Ticket> {
  heads = qubits.filter_map(qubit => @lines.first(qubit))
  if with_runs { heads + qubits.filter_map(qubit => @run_lines.first(qubit)) } else { heads }
}

fn Lab.give_turn_if_due(edit self, edit tx: Tx, ticket: Ticket) {
  claim @calls.get(ticket) is some(call)
    and call.has_turn == not is_held_up(@calls, @qubits, ticket)

  call = @calls.at(ticket)
  if call.has_turn { return }
  reached = @reach(call.named)
  if @lines.is_behind(ticket, reached) { return }
  if not call.operation.is_look() and @run_lines.is_behind(ticket, reached) { return }

  @calls.at_to_edit(ticket).has_turn = true
  @make_ready(edit tx, ticket)
}

fn Lab.make_ready(edit self, edit tx: Tx, ticket: Ticket) {
  call = @calls.at(ticket)
  lane = job.lane_for(call.operation, @reach(call.named).size)
  @ready[Int(lane)].push_back(ticket)
  tx.wake_all(job_added(lane))
}

// Two calls that measure a qubit one after the other are both answered, with the same bit, whatever
// the state and their seeds. This takes the steps that a worker does.
pub fn measurement_repeats(
  take lab: Lab,
  edit tx: Tx,
  qubit: Uuid,
  first: Ticket,
  second: Ticket,
) -> Bool {
  require lab.qubits.has(qubit), first != second
  require lab.calls.at(first).measures(qubit), lab.calls.at(second).measures(qubit)
  claim succeeds and result

  outcome = lab.job_for(first).run()
  lab.finish(edit tx, first, outcome)
  again = lab.job_for(second).run()
  outcome is :changed(:measured(was), _, _)
    and again is :changed(:measured(now), _, _)
    and was == now
}

fn Call.measures(self, qubit: Uuid) -> Bool { @operation is :measure(it) and it == qubit }

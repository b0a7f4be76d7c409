// Runs the jobs of the calls whose turn has come.
import cores
import shared_state
import tasks
import server/listener
import ./job { Job, Lane, Outcome }
import ./lab { Shared }
import ./lines { Ticket }
import ./memory
import ./reply { Refusal }

const memory_pause = 100ms

pub fn serve() {
  _ = tasks.map(
    Lane.all,
    lane => tasks.workers(
      max_tasks: lane.workers,
      () => lab.job_added(lane).wait_for_item(
        () => shared_state.change(Shared, (state, tx) => state.start(edit tx, lane))
      ),
      ((ticket, job)) => take_on(lane, ticket, job),
    ),
  )
}

type NoRoom {}

// A job's reservation is over before it lacks memory, so a run that pauses holds no other job up.
fn take_on(lane: Lane, ticket: Ticket, job: Job) {
  attempt(lane, ticket, job) catch NoRoom(_) { lack_memory(ticket, job) }
}

fn attempt(lane: Lane, ticket: Ticket, job: Job) {
  // This only fails when the workers are canceled, after the last client has gone.
  _reservation = memory.reserve(job.working_memory(), job.level()) catch _ { return }
  tasks.isolated(() => work(lane, ticket, job)) catch tasks.StopReport(stop) {
    Log.line("a job was stopped: {stop}")

    // The lab may retry a `free` at once, and memory needs time to come back.
    if job.operation is :free(_) { _ = tasks.sleep(memory_pause) }
    if stop.reason is :memory { fail NoRoom {} }
    refuse(ticket, :internal_error)
  }
}

fn work(lane: Lane, ticket: Ticket, job: Job) {
  // A shutdown answers every call that has arrived, but it can't wait for all of a run's trials.
  if job.operation is :trials(run) and listener.is_draining() {
    return finish(ticket, :unchanged(:tally(run.tally, :stopped)))
  }

  if job.level() is some(level) {
    bytes = job.working_memory()
    if not level.has_room(bytes) { fail NoRoom {} }
    if level is :new_run and bytes > memory.small {
      shared_state.change(Shared, (state, _) => state.keep_room(ticket, bytes))
    }
  }

  // `compute` only gives none when the workers are canceled, after the last client has gone.
  finish(
    ticket,
    if lane is :quick { job.run() } else { cores.compute(() => job.run()) else return },
  )
}

// A look mustn't end a run. So if looks may have taken a run's memory, it tries again later.
fn lack_memory(ticket: Ticket, job: Job) {
  if job.operation is :trials(run)
      and shared_state.read(Shared, state => state.has_looks_under_way()) {
    _ = tasks.sleep(memory_pause)
    return finish(ticket, :unfinished(:trials(run)))
  }

  refuse(ticket, :out_of_memory)
}

fn refuse(ticket: Ticket, refusal: Refusal) { finish(ticket, :unchanged(:refused(refusal))) }

fn finish(ticket: Ticket, outcome: Outcome) {
  shared_state.change(Shared, (state, tx) => state.finish(edit tx, ticket, outcome))
}

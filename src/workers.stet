// Runs the jobs of the calls whose turn has come.
import cores
import shared_state
import tasks
import server/listener
import ./job { Job, Lane, Outcome }
import ./lab { Shared }
import ./lines { Ticket }
import ./memory

pub fn serve() {
  _ = tasks.map(
    Lane.all,
    lane => tasks.workers(
      max_tasks: lane.workers,
      () => lab.job_added(lane).wait_for_item(
        () => shared_state.change(Shared, (state, tx) => state.start(edit tx, lane))
      ),
      ((ticket, job)) => take_on(lane, ticket, job),
    ),
  )
}

type Shortage {}

fn take_on(lane: Lane, ticket: Ticket, job: Job) {
  attempt(lane, ticket, job) catch Shortage(_) { finish(ticket, memory.after_shortage(job)) }
}

// Holds the job's memory while it works, and keeps a panic from going any further.
fn attempt(lane: Lane, ticket: Ticket, job: Job) {
  // This only fails when the workers are canceled, after the last client has gone.
  reservation = memory.reserve(ticket, job) catch _ { return }
  fits = reservation.fits
  tasks.isolated(() => work(lane, ticket, job, fits)) catch tasks.StopReport(stop) {
    Log.line("a job was stopped: {stop}")
    memory.pause_after_stop(job)
    if stop.reason is :memory { fail Shortage {} }
    finish(ticket, :unchanged(:refused(:internal_error)))
  }
}

fn work(lane: Lane, ticket: Ticket, job: Job, fits: Bool) {
  // A shutdown answers every call that has arrived, but it can't wait for all of a run's trials.
  if job.operation is :trials(run) and listener.is_draining() {
    return finish(ticket, :unchanged(:tally(run.tally, :stopped)))
  }

  if not fits { fail Shortage {} }

  // `compute` only gives none when the workers are canceled, after the last client has gone.
  finish(
    ticket,
    if lane is :quick { job.run() } else { cores.compute(() => job.run()) else return },
  )
}

fn finish(ticket: Ticket, outcome: Outcome) {
  shared_state.change(Shared, (state, tx) => state.finish(edit tx, ticket, outcome))
}

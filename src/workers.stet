// Runs the jobs of the calls whose turn has come.
import cores
import shared_state
import tasks
import server/config
import ./job { Job, Lane, Outcome }
import ./lab { Shared }
import ./lines { Ticket }
import ./reply { Refusal }

pub fn run() {
  _ = tasks.map(
    Lane.all,
    lane => tasks.workers(
      max_tasks: lane.workers,
      () => lab.job_added(lane).wait_for_item(
        () => shared_state.change(Shared, (state, tx) => state.start(edit tx, lane))
      ),
      ((ticket, job)) => tasks.isolated(() => work(lane, ticket, job)) catch stop {
        Log.line("a job was stopped: {stop}")
        refuse(ticket, if stop.reason is :memory { :out_of_memory } else { :internal_error })
      },
    ),
  )
}

fn work(lane: Lane, ticket: Ticket, job: Job) {
  if job.growth() is some(bytes) and not config.has_memory_for_growth(bytes) {
    return refuse(ticket, :out_of_memory)
  }

  // `compute` only gives none when the workers are canceled, after the last client has gone.
  outcome = if lane is :quick { job.run() } else { cores.compute(() => job.run()) else return }
  shared_state.change(Shared, (state, tx) => state.finish(edit tx, ticket, outcome))
}

fn refuse(ticket: Ticket, refusal: Refusal) {
  outcome = Outcome.unchanged(:refused(refusal))
  shared_state.change(Shared, (state, tx) => state.finish(edit tx, ticket, outcome))
}

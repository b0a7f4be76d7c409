// The rules for low memory.
//
// The lab and the jobs' tables count as long-lived memory. Once that's 75% of the limit, a change
// to the lab panics, and ends the connection that asked for it. So everything that adds to it has
// to stop short of that:
// 1. As a call arrives, `allows_new_qubits` or `allows_long_waits` says whether it may add more.
// 2. When its turn has come, `level_of` says how far its job may fill memory.
// 3. `reserve` has the job wait for other jobs' memory, and finds whether it then fits.
// 4. `after_shortage` says what becomes of a call whose job doesn't fit, or runs out anyway.
import semaphore
import serving
import shared_state
import tasks
import ./job { Job, Outcome }
import ./lab { Shared }
import ./lines { Ticket }

// Jobs that need no more than this needn't take turns with memory, as few are under way at once.
// But what they leave in the lab adds up, unless it's no more than a waiting call takes.
const small = 128 << 10
const negligible = 1 << 10

// How long memory is given to come back, before a job is tried again.
const retry_pause = 100ms

// How far long-lived memory may be filled. Past `growth`, few calls may wait, and they take under
// 1% in all. So they can't take the memory of a run that has begun, or of one like it that's next.
table Level | percent: Int {
  growth    | 70  // for waiting calls, qubits, merges and large predictions
  new_run   | 71
  last      | 72  // for runs that have begun, and small looks
}

fn Level.fits(self, bytes: Int) -> Bool {
  not serving.lasts_past(@percent, pages: bytes.ceil_div(4096))
}

// As a call arrives

pub fn allows_new_qubits() -> Bool { Level.growth.fits(0) }

// If this is false, a client's backlog and its runs have their limits for low memory.
pub fn allows_long_waits() -> Bool {
  Level.growth.fits(shared_state.read(Shared, state => state.memory_kept_for_runs()))
}

// When its turn has come

// The level that a job has to fit under, if the lab may hold more after it than before, as it does
// for a run that's paused or a look's answer.
fn level_of(job: Job) -> Level? {
  match job.operation {
    :gate(_) if job.groups.size > 1 => :growth
    :gate(_) | :measure(_) | :free(_) => none
    :trials(_) | :state(_, _) | :predict(_) if job.working_memory <= negligible => none
    :trials(run) => if run.has_begun() { :last } else { :new_run }
    :state(_, _) | :predict(_) => if job.working_memory <= small { :last } else { :growth }
  }
}

// Other jobs count on these bytes being taken, until this is dropped.
pub unique type Reservation { bytes: Int, pub readonly fits: Bool } cleanup Ledger.release(bytes)

// Waits until a job fits beside the others, or until they have ended, when it still may not fit.
// A small job only waits if it doesn't fit now, since others may have that memory for a moment.
pub fn reserve(ticket: Ticket, job: Job) -> Reservation fails tasks.CancelReason {
  bytes = job.working_memory
  level = level_of(job)
  if bytes <= small and fits_under(level, bytes) { return Reservation { bytes: 0, fits: true } }

  // Jobs wait one behind another, or endless runs could keep a large one out forever.
  semaphore.with_permit(Turnstile, () => {
    _ = released.wait_until(() => Ledger.total() == 0 or Level.growth.fits(Ledger.total() + bytes))
    Ledger.add(bytes)
    reservation = Reservation { bytes, fits: fits_under(level, bytes) }

    // From now on, waiting calls have to leave a large run its memory. They may be waiting for that
    // run, so it couldn't wait for them.
    if reservation.fits and level == :new_run and bytes > small {
      shared_state.change(Shared, (state, _) => state.keep_memory_for_run(ticket, bytes))
    }

    reservation
  })
}

fn fits_under(level: Level?, bytes: Int) -> Bool { level.map(it => it.fits(bytes)) else true }

// When a job is short of memory

// A look mustn't end a run. So if looks may have taken a run's memory, it tries again later. Drop
// its Reservation first, so that it holds no other job up meanwhile.
pub fn after_shortage(job: Job) -> Outcome {
  if job.operation is :trials(run)
      and shared_state.read(Shared, state => state.has_looks_under_way()) {
    _ = tasks.sleep(retry_pause)
    return :unfinished(:trials(run))
  }

  :unchanged(:refused(:out_of_memory))
}

// `Lab.finish` tries a `free` again at once if its qubit's client has left, so a job that was
// stopped in the middle of one waits first.
pub fn pause_after_stop(job: Job) {
  if job.operation is :free(_) { _ = tasks.sleep(retry_pause) }
}

// The reservations of the jobs that are under way

pub shared port Turnstile = semaphore.Semaphore
pub shared port Ledger = Reserved { total, add, release }

pub fn new_turnstile() -> semaphore.Semaphore { semaphore.Semaphore.new(1) }
pub fn new_ledger() -> Reserved { Reserved {} }

pub type Reserved { bytes: Int = 0 }

fn Reserved.total(self) -> Int { @bytes }
fn Reserved.add(edit self, bytes: Int) { @bytes += bytes }

fn Reserved.release(edit self, bytes: Int) {
  @bytes -= bytes
  released.wake_all()
}

const released = tasks.Notify.new()

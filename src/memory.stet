// Shares the free memory among the jobs that are under way.
//
// A job's tables count as long-lived memory. Once that's 75% of the limit, a change to the lab
// panics, and ends the connection that asked for it. So jobs have to stop short of that together.
import semaphore
import serving
import tasks

// Jobs that need no more than this needn't take turns with memory, as few are under way at once.
// But what they leave in the lab adds up, unless it's no more than a waiting call takes.
pub const small = 128 << 10
pub const negligible = 1 << 10

// How far long-lived memory may be filled. Past `growth`, few calls may wait, and they take under
// 1% in all. So they can't take the room of a run that has begun, or of one like it that's next.
pub table Level | percent: Int {
  growth        | 70  // for waiting calls, qubits, merges and large predictions
  new_run       | 71
  last          | 72  // for runs that have begun, and small looks
}

pub fn Level.has_room(self, bytes: Int = 0) -> Bool {
  not serving.lasts_past(@percent, pages: bytes.ceil_div(4096))
}

pub shared port Line = semaphore.Semaphore
pub shared port Ledger = Reserved { total, add, release }

pub fn new_line() -> semaphore.Semaphore { semaphore.Semaphore.new(1) }
pub fn new_ledger() -> Reserved { Reserved {} }

pub type Reserved { bytes: Int = 0 }

fn Reserved.total(self) -> Int { @bytes }
fn Reserved.add(edit self, bytes: Int) { @bytes += bytes }

fn Reserved.release(edit self, bytes: Int) {
  @bytes -= bytes
  released.wake_all()
}

const released = tasks.Notify.new()

pub unique type Reservation { bytes: Int } cleanup Ledger.release(bytes)

// Waits until a job fits beside the others, or until they have ended, when it still may not fit.
// Jobs wait in line, or endless runs could keep a large one out forever.
// A small job only waits if it's short of its level, since others may have that memory for a
// moment.
pub fn reserve(bytes: Int, level: Level?) -> Reservation fails tasks.CancelReason {
  is_short = level is some(it) and not it.has_room(bytes)
  if bytes <= small and not is_short { return Reservation { bytes: 0 } }
  semaphore.with_permit(Line, () => {
    _ = released.wait_until(() => {
      Ledger.total() == 0 or Level.growth.has_room(Ledger.total() + bytes)
    })

    Ledger.add(bytes)
    Reservation { bytes }
  })
}

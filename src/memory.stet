// Shares the free memory among the jobs that are under way.
//
// A job's tables count as long-lived memory. Once there's too much of that, any change to the lab
// panics, and ends the connection that asked for it. So jobs have to stop short of that together.
import semaphore
import tasks
import server/config

// The server library keeps enough in hand for jobs that need no more than this.
pub const small = 128 << 10

pub shared port Line = semaphore.Semaphore
pub shared port Ledger = Reserved { total, add, release }

pub fn new_line() -> semaphore.Semaphore { semaphore.Semaphore.new(1) }
pub fn new_ledger() -> Reserved { Reserved {} }

pub type Reserved { bytes: Int = 0 }

fn Reserved.total(self) -> Int { @bytes }
fn Reserved.add(edit self, bytes: Int) { @bytes += bytes }

fn Reserved.release(edit self, bytes: Int) {
  @bytes -= bytes
  released.wake_all()
}

const released = tasks.Notify.new()

pub unique type Reservation { bytes: Int } cleanup Ledger.release(bytes)

// Waits until a job fits beside the others, or until they have ended, when it still may not fit.
// Jobs wait in line, or endless runs could keep a large one out forever.
pub fn reserve(bytes: Int) -> Reservation fails tasks.CancelReason {
  if bytes <= small { return Reservation { bytes: 0 } }
  semaphore.with_permit(Line, () => {
    _ = released.wait_until(() => {
      Ledger.total() == 0 or config.has_memory_for_growth(Ledger.total() + bytes)
    })

    Ledger.add(bytes)
    Reservation { bytes }
  })
}

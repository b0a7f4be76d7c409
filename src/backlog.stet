// One client's unfinished calls, apart from runs, counted by their footprints.
//
// A full backlog lets in one excess call, since it may be on an unrelated group. The backlog then
// overflows until that call is answered or fits, and no further request is read.
import ./limits { max_backlog }
import ./lines { Ticket }

pub type Backlog {
  pub readonly bytes: Size = 0,
  pub limit: Size = max_backlog,  // It's full at this many bytes. Each call that arrives sets it.
  latest: Entry? = none,          // the last call to arrive, until that's finished
}

type Entry { ticket: Ticket, footprint: Size }

pub fn Backlog.new() -> Backlog { Backlog {} }

pub fn Backlog.add(edit self, ticket: Ticket, footprint: Size) {
  @bytes += footprint
  @latest = Entry { ticket, footprint }
}

pub fn Backlog.remove(edit self, ticket: Ticket, footprint: Size) {
  @bytes -= footprint
  if @latest?.ticket == ticket { @latest = none }
}

// Returns the last call to arrive, if the others fill the backlog without it.
pub fn Backlog.excess_call(self) -> Ticket? {
  Entry { ticket, footprint } = try @latest
  if @bytes - footprint >= @limit { ticket } else { none }
}

// How long runs may still keep the server from reading a client's requests.
//
// The pauses add up, or a sweep of short runs could hold a client back for as long as it lasts.
// They're forgotten once runs have held it back no more for as long again.
import ./limits { max_pause }

pub type Patience {
  spent: Duration = 0s,
  is_waiting: Bool = false,
  tried_at: MonotonicTime,  // when a run was last in the way
}

pub fn Patience.new() -> Patience { Patience { tried_at: Clock.monotonic() } }

// Returns whether reading may pause for a run. If so, that lasts until `end_pause`.
pub fn Patience.begin_pause(edit self) -> Bool {
  now = Clock.monotonic()
  if now - @tried_at > max_pause { @spent = 0s }
  @tried_at = now
  @is_waiting = @spent < max_pause
  @is_waiting
}

// A pause that wasn't for a run costs nothing.
pub fn Patience.end_pause(edit self, length: Duration) {
  if not @is_waiting { return }
  @is_waiting = false
  @spent += length
  @tried_at = Clock.monotonic()
}

// The replies that one client has yet to be sent, in order.
import shared_state { Queue, Visitor }
import ./reply { Reply }

pub type Outbox {
  replies: Queue<Reply> = Queue(),
  unsent_looks: Size = 0,  // answers to looks, which hold their memory while they're being sent too
}

pub fn Outbox.new() -> Outbox { Outbox {} }
pub fn Outbox.visit_tables(edit self, edit visitor: Visitor) { @replies.visit(edit visitor) }

pub fn Outbox.is_empty(self) -> Bool { @replies.is_empty() }
pub fn Outbox.has_unsent_looks(self) -> Bool { @unsent_looks > 0 }

pub fn Outbox.add(edit self, take reply: Reply) {
  if reply.answer.is_to_a_look() { @unsent_looks += 1 }
  @replies.push_back(reply)
}

// Removes and returns the earliest replies. Looks among them stay unsent until `mark_looks_sent`.
pub fn Outbox.take_earliest(edit self, most: Size) -> List<Reply> {
  var taken = List<Reply>()
  while taken.size < most and @replies.pop_front() is some(reply) { taken.push(reply) }
  taken
}

pub fn Outbox.mark_looks_sent(edit self, count: Size) { @unsent_looks -= count }

// The order of unfinished calls. Each call stands in a line for every qubit that it names.
//
// The lines belong to qubits and not to groups, because groups merge and split while calls wait.
// Each is a doubly linked list. A KeyQueue would do the same, but has no claims about its order.
import shared_state { Table, Visitor }
import uuid { Uuid }

// A call's place in the order of arrival.
pub type Ticket = distinct Int

type Ends { first: Ticket, last: Ticket }
type Place { ahead: Ticket?, behind: Ticket? }

type Places = Table<(Uuid, Ticket), Place>

pub type Lines {
  ends: Table<Uuid, Ends> = Table(),
  places: Places = Table(),
  pub readonly last_entered: Ticket = Ticket(0),
}
  // A line's ends are its earliest and its latest call.
  claim every qubit: Uuid {
    if @ends.get(qubit) is some(ends) {
      @places.has((qubit, ends.first)) and @places.has((qubit, ends.last))
    }
  }
  claim every qubit: Uuid {
    every ticket: Ticket {
      if @places.has((qubit, ticket)) {
        @ends.get(qubit) is some(ends) and ends.first <= ticket <= ends.last <= @last_entered
      }
    }
  }
  // Every line is in the order of arrival.
  claim every qubit: Uuid {
    every ticket: Ticket {
      if @places.get((qubit, ticket)) is some(place) {
        links_nearest(@places, qubit, ticket, place)
      }
    }
  }

// Whether a place links to the nearest earlier call in its line, and to the nearest later one.
spec fn links_nearest(places: Places, qubit: Uuid, ticket: Ticket, place: Place) -> Bool {
  (if place.ahead is some(ahead) { ahead < ticket and places.has((qubit, ahead)) })
    and (if place.behind is some(behind) { behind > ticket and places.has((qubit, behind)) })
    and every other: Ticket {
      if places.has((qubit, other)) {
        (if other < ticket { place.ahead is some(ahead) and other <= ahead })
          and (if other > ticket { place.behind is some(behind) and other >= behind })
      }
    }
}

pub fn Lines.new() -> Lines {
  claim every qubit: Uuid {
    every ticket: Ticket { not result.has(qubit, ticket) }
  }

  Lines {}
}

pub fn Lines.visit_tables(edit self, edit visitor: Visitor) {
  claim @last_entered == old @last_entered
  claim every qubit: Uuid {
    every ticket: Ticket { @has(qubit, ticket) == (old self).has(qubit, ticket) }
  }

  @ends.visit(edit visitor)
  @places.visit(edit visitor)
}

// Whether the call stands in this qubit's line.
pub fn Lines.has(self, qubit: Uuid, ticket: Ticket) -> Bool { @places.has((qubit, ticket)) }

pub fn Lines.enter(edit self, entering: Ticket, qubits: [Uuid]) {
  require entering > @last_entered
  claim @last_entered == entering
  claim every qubit: Uuid {
    every ticket: Ticket {
      @has(qubit, ticket)
        == if ticket == entering { qubits.has(qubit) } else { (old self).has(qubit, ticket) }
    }
  }

  @last_entered = entering
  for named in qubits {
    if not @has(named, @last_entered) { @link_last(named) }
  }
}

fn Lines.link_last(edit self, named: Uuid) {
  proved require not @has(named, @last_entered)
  claim @last_entered == old @last_entered
  claim every qubit: Uuid {
    every ticket: Ticket {
      @has(qubit, ticket)
        == ((old self).has(qubit, ticket) or (qubit == named and ticket == @last_entered))
    }
  }

  ends = @ends.get(named)
  ahead = ends?.last
  first = ends?.first else @last_entered
  if ahead is some(it) { @places.at_to_edit((named, it)).behind = @last_entered }
  @places.put((named, @last_entered), Place { ahead, behind: none })
  @ends.put(named, Ends { first, last: @last_entered })
}

pub fn Lines.exit(edit self, leaving: Ticket, qubits: [Uuid]) {
  claim @last_entered == old @last_entered
  claim every qubit: Uuid {
    every ticket: Ticket {
      @has(qubit, ticket)
        == ((old self).has(qubit, ticket) and not (ticket == leaving and qubits.has(qubit)))
    }
  }

  for named in qubits { @unlink(named, leaving) }
}

fn Lines.unlink(edit self, named: Uuid, leaving: Ticket) {
  claim @last_entered == old @last_entered
  claim every qubit: Uuid {
    every ticket: Ticket {
      @has(qubit, ticket)
        == ((old self).has(qubit, ticket) and not (qubit == named and ticket == leaving))
    }
  }

  Place { ahead, behind } = @places.get((named, leaving)) else return
  @places.remove((named, leaving))
  if ahead is some(it) { @places.at_to_edit((named, it)).behind = behind }
  if behind is some(it) { @places.at_to_edit((named, it)).ahead = ahead }
  match (ahead, behind) {
    (none, none) => @ends.remove(named)
    (none, some(it)) => @ends.at_to_edit(named).first = it
    (some(it), none) => @ends.at_to_edit(named).last = it
    (some(_), some(_)) => {}
  }
}

// Returns the earliest call that names this qubit.
pub fn Lines.first(self, qubit: Uuid) -> Ticket? {
  claim if result is some(first) { @has(qubit, first) }
  claim every ticket: Ticket {
    if @has(qubit, ticket) { result is some(first) and first <= ticket }
  }

  @ends.get(qubit)?.first
}

// Whether an earlier call names any of these qubits.
pub fn Lines.is_behind(self, ticket: Ticket, qubits: [Uuid]) -> Bool {
  claim result == any qubit in qubits {
    any earlier: Ticket { earlier < ticket and @has(qubit, earlier) }
  }

  qubits.any(qubit => @first(qubit) is some(first) and first < ticket)
}

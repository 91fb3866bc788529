// The seats for readers. There are fewer of them than connections, so that a scorer can get in
// however many readers come.
import net
import tasks

pub shared port Seats = Stand { admit, release, is_seat_wanted }

// This is woken when a reader finds the stand full.
pub const crowding = tasks.Notify.new()

// ## One reader's ticket

// A connection's place in the stand, which is given up when this is dropped.
pub unique type Ticket { reader: net.ConnId } cleanup Seats.release(reader)

pub fn Ticket.new(reader: net.ConnId) -> Ticket { Ticket { reader } }

// Takes a seat, or keeps the one that it has. Returns false if there's none, even after silent
// readers have had a turn to leave.
pub fn Ticket.sit(self) -> Bool {
  if Seats.admit(@reader) { return true }
  crowding.wake_all()
  _ = tasks.sleep(2ms)  // `yield_now` may come back before those who were woken have run.
  Seats.admit(@reader)
}

pub fn Ticket.is_seat_wanted(self) -> Bool { Seats.is_seat_wanted(@reader) }

// ## The stand

pub type Stand { seats: Size, seated: Set<net.ConnId> = Set() }
  claim @seated.size <= @seats

// A quarter of the connections are left for scorers, and for clients that have yet to speak.
pub fn Stand.new(connections: Size) -> Stand { Stand { seats: connections * 3 / 4 } }

fn Stand.admit(edit self, reader: net.ConnId) -> Bool {
  if @seated.size < @seats { @seated.add(reader) }
  @seated.has(reader)
}

fn Stand.release(edit self, reader: net.ConnId) { @seated.swap_remove(reader) }

fn Stand.is_seat_wanted(self, reader: net.ConnId) -> Bool {
  @seated.has(reader) and @seated.size == @seats
}

// The seats for readers. There are fewer of them than connections, so that a scorer can get in
// however many readers come. A large card takes several, so that open cards can't fill the memory.
must only panic explicitly

import net
import tasks

pub const bytes_per_seat = 1 << 20

pub shared port Seats = Stand { admit, release, is_seat_wanted }

// This is woken when a reader finds the stand full.
pub const crowding = tasks.Notify.new()

// ## One reader's ticket

// A connection's place in the stand, which is given up when this is dropped.
pub unique type Ticket { reader: net.ConnId } cleanup Seats.release(reader)

pub fn Ticket.new(reader: net.ConnId) -> Ticket { Ticket { reader } }

// Takes the seats for a reader who holds this much memory. Returns false if there are too few, even
// after silent readers have had a turn to leave.
pub fn Ticket.sit(self, bytes: Size) -> Bool {
  seats = bytes / bytes_per_seat + 1
  if Seats.admit(@reader, seats) { return true }
  crowding.wake_all()
  _ = tasks.sleep(2ms)  // `yield_now` may come back before those who were woken have run.
  Seats.admit(@reader, seats)
}

pub fn Ticket.is_seat_wanted(self) -> Bool { Seats.is_seat_wanted(@reader) }

// ## The stand

pub type Stand {
  seats: Size,
  free: Size,
  held: Map<net.ConnId, Size> = Map(),
  wanted: Size = 0,  // how many more the last reader to be refused needed
}
  // Readers never hold more seats than there are, and none goes missing.
  claim @free + @held.values().sum() == @seats

// A quarter of the connections are left for scorers, and for clients that have yet to speak.
pub fn Stand.new(connections: Size) -> Stand {
  seats = connections * 3 / 4
  Stand { seats, free: seats }
}

// Gives a reader this many seats in all, or returns false and leaves them those that they had.
fn Stand.admit(edit self, reader: net.ConnId, seats: Size) -> Bool {
  more = seats - (@held.get(reader) else 0)
  if more > @free {
    @wanted = more
    return false
  }

  @free -= more
  @held[reader] = seats
  true
}

fn Stand.release(edit self, reader: net.ConnId) { @free += @held.swap_remove(reader) else 0 }

fn Stand.is_seat_wanted(self, reader: net.ConnId) -> Bool { @held.has(reader) and @free < @wanted }

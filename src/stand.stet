// The seats for readers. There are fewer of them than connections, so that a scorer can get in
// however many readers come. A large card takes several, so that open cards can't fill the memory.
must only panic explicitly

import net
import tasks

pub const bytes_per_seat = 1 << 20

// A reader who has been silent for this long gives way to one who needs the seats.
const crowded_idle_timeout = 5s

pub shared port Seats = Stand { admit, release, begin_silence, is_seated }

// This is woken when a silent reader's seats have gone to another.
pub const crowding = tasks.Notify.new()

// ## One reader's ticket

// A connection's place in the stand, which is given up when this is dropped.
pub unique type Ticket { reader: net.ConnId } cleanup Seats.release(reader)

pub fn Ticket.new(reader: net.ConnId) -> Ticket { Ticket { reader } }

// Takes the seats for a reader who holds this much memory. Returns false if there are too few.
pub fn Ticket.sit(self, bytes: Size) -> Bool {
  Seats.admit(@reader, bytes / bytes_per_seat + 1, Clock.monotonic())
}

// The silence lasts until the reader next sits.
pub fn Ticket.begin_silence(self) { Seats.begin_silence(@reader, Clock.monotonic()) }

pub fn Ticket.is_seated(self) -> Bool { Seats.is_seated(@reader) }

// ## The stand

data Place { seats: Size, silent_since: MonotonicTime? = none }

fn Place.silence(self, now: MonotonicTime) -> Duration { now - (@silent_since else now) }

// How many of its seats another reader may take.
fn Place.spare(self, now: MonotonicTime) -> Size {
  claim result == if @silent_since is some(since) and now - since >= 5s { @seats } else { 0 }

  if @silence(now) >= crowded_idle_timeout { @seats } else { 0 }
}

pub type Stand { seats: Size, free: Size, held: Map<net.ConnId, Place> = Map() }
  // Readers never hold more seats than there are, and none goes missing.
  claim @free + @held.values().sum(place => place.seats) == @seats

// A quarter of the connections are left for scorers, and for clients that have yet to speak.
pub fn Stand.new(connections: Size) -> Stand {
  seats = connections * 3 / 4
  Stand { seats, free: seats }
}

// Gives a reader this many seats in all, or returns false and leaves them with none. Silent readers
// lose theirs in this same call, so those who arrive together can't count on the same ones.
fn Stand.admit(edit self, reader: net.ConnId, seats: Size, now: MonotonicTime) -> Bool {
  @release(reader)
  if not @make_room(seats, now) { return false }
  @free -= seats
  @held[reader] = Place { seats }
  true
}

// The largest places go first, so that the fewest readers are closed, and then the longest silent.
fn Stand.make_room(edit self, seats: Size, now: MonotonicTime) -> Bool {
  // **There's room exactly when** enough seats are free or spare.
  claim result == (seats <= old @free + (old @held).values().sum(place => place.spare(now)))
  claim if result { seats <= @free } else { identical(self, old self) }

  // **A place is taken only** if it's spare, and there would be too little room without it.
  claim @took_only_what_was_needed(old self, seats, now)

  claim never panics  // That would end the server.

  if seats <= @free { return true }
  if seats - @free > @held.values().sum(place => i128(place.spare(now))) { return false }

  while @free < seats {
    invariant seats <= @free + @held.values().sum(place => place.spare(now))
    invariant @took_only_what_was_needed(old self, seats, now)
    invariant every reader, taken in old @held {
      @held.has(reader) or every _, kept in @held { kept.spare(now) <= taken.seats }
    }

    first = @held.entry_list().max_by(each => (each.value.spare(now), each.value.silence(now)))
      else panic("some seats are spare")
    @release(first.key)
  }

  crowding.wake_all()
  true
}

spec fn Stand.took_only_what_was_needed(self, was: Stand, seats: Size, now: MonotonicTime) -> Bool {
  (every reader, place in @held { was.held.get(reader) == place })
    and every reader, place in was.held {
      @held.has(reader) or (place.spare(now) > 0 and @free - place.seats < seats)
    }
}

fn Stand.release(edit self, reader: net.ConnId) { @free += @held.swap_remove(reader)?.seats else 0 }

fn Stand.begin_silence(edit self, reader: net.ConnId, now: MonotonicTime) {
  if edit @held.get(reader) is some(place) { place.silent_since = now }
}

fn Stand.is_seated(self, reader: net.ConnId) -> Bool { @held.has(reader) }

// The room that removed counters have left, which new names may take.
//
// The runtime can't show it. It counts whole tables and pages, so unless most of the counters go, a
// full server would look as full as before.

// About what a counter takes besides its name.
const place_size = 150

// What a restart keeps, since a checkpoint doesn't have the removals themselves.
pub data Room { places: Int, name_bytes: Int } where places >= 0 and name_bytes >= 0

pub type Vacancies {
  places: Int = 0,
  name_bytes: Int = 0,

  // About how many bytes have been left in all, whether or not they've been taken since.
  pub readonly ever_left: Int = 0,
}
  claim @places >= 0 and @name_bytes >= 0

pub fn Vacancies.new() -> Vacancies { Vacancies {} }

pub fn Vacancies.room(self) -> Room { Room { places: @places, name_bytes: @name_bytes } }

pub fn Vacancies.restore(edit self, room: Room) {
  @places = room.places
  @name_bytes = room.name_bytes
}

// As in traffic.stet, a count stops at the largest Int, since this runs in `atomic` blocks.
pub fn Vacancies.add(edit self, name: Str) {
  @places = @places.saturating_add(1)
  @name_bytes = @name_bytes.saturating_add(name.size)
  @ever_left = @ever_left.saturating_add(place_size + name.size)
}

// A place is in a table and a name is outside it, so neither kind of room stands in for the other.
pub fn Vacancies.fits(self, name: Str) -> Bool { @places > 0 and name.size <= @name_bytes }

// Every new name takes its part, even if it didn't need to. Once either kind runs out, what's left
// of the other is dropped, since other names may well have taken it by the next removal.
pub fn Vacancies.fill(edit self, name: Str) {
  if @places > 1 and name.size < @name_bytes {
    @places -= 1
    @name_bytes -= name.size
  } else {
    @places = 0
    @name_bytes = 0
  }
}

// Says when to shrink a table. Removing an entry leaves its room allocated, and after a flood, that
// room alone could keep the memory too full for a new name or an increment, for good.

type Quarters = Int where 1 <= it <= 3

// The most entries that a table has held since it was last shrunk.
pub type Peak { pub readonly size: Size = 0 }

pub fn Peak.new() -> Peak { Peak {} }

pub fn Peak.note(edit self, size: Size) { @size = max(@size, size) }

// Returns true once under that many quarters of the entries are left. The caller then shrinks the
// table.
pub fn Peak.try_reset(edit self, size: Size, quarters_left: Quarters = 1) -> Bool {
  if size >= (@size * quarters_left).ceil_div(4) { return false }
  @size = size
  true
}

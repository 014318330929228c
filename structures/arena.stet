// Keeps values in one block of memory, and strings them into lists without allocating.

// The place of a value in an Arena. `Tag` keeps the slots of different arenas apart. A slot is
// reused once its value is removed, so it mustn't be kept past that.
pub type Slot<Tag> { pub readonly index: u32 }

// A circular, doubly linked list of an arena's values. A value is in at most one ring at a time.
pub type Ring<Tag> { pub readonly first: Slot<Tag>? }

pub fn Ring.new() -> Ring<Tag> { Ring { first: none } }

// The links mean something only while the value is in a ring.
type Cell<Tag, T: Owned> { value: T?, previous: Slot<Tag>, next: Slot<Tag> }

pub type Arena<Tag, T: Owned> { cells: List<Cell<Tag, T>>, vacant: List<Slot<Tag>> }

pub fn Arena.new() -> Arena<Tag, T> { Arena { cells: [], vacant: [] } }

pub fn Arena.size(self) -> Int { @cells.size - @vacant.size }

pub fn Arena.add(edit self, take value: T) -> Slot<Tag> {
  if @vacant.pop() is some(reused) {
    @cells[reused.index].value = some(value)
    return reused
  }

  slot = Slot<Tag> { index: u32.of(@cells.size) else panic("an arena holds at most 2^32 values") }
  @cells.push(Cell { value: some(value), previous: slot, next: slot })
  slot
}

// Take the value out of its ring first.
pub fn Arena.remove(edit self, slot: Slot<Tag>) -> T {
  value = @cells[slot.index].value.take() else panic("a slot is vacated only once")
  @vacant.push(slot)
  value
}

pub fn Arena.get(self, slot: Slot<Tag>) -> edit T? {
  edit cell = try @cells.get(slot.index)
  try cell.value
}

pub fn Arena.at(self, slot: Slot<Tag>) -> edit T {
  @get(slot) else panic("a slot isn't kept once it's vacated")
}

// Puts a value at the end of a ring.
pub fn Arena.link(edit self, ring: Ring<Tag>, slot: Slot<Tag>) -> Ring<Tag> {
  first = ring.first else {
    @join(slot, slot)
    return Ring { first: slot }
  }

  @join(@cells[first.index].previous, slot)
  @join(slot, first)
  ring
}

// Takes a value out of the ring that it's in.
pub fn Arena.unlink(edit self, ring: Ring<Tag>, slot: Slot<Tag>) -> Ring<Tag> {
  next = @cells[slot.index].next
  if next == slot { return Ring() }
  @join(@cells[slot.index].previous, next)
  if ring.first == slot { Ring { first: next } } else { ring }
}

// Returns the next member of a ring, or none after its last.
pub fn Arena.after(self, ring: Ring<Tag>, slot: Slot<Tag>) -> Slot<Tag>? {
  next = @cells[slot.index].next
  if ring.first == next { none } else { next }
}

fn Arena.join(edit self, earlier: Slot<Tag>, later: Slot<Tag>) {
  @cells[earlier.index].next = later
  @cells[later.index].previous = earlier
}

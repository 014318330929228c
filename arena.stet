// Keeps values in one block of memory, and strings them into lists without allocating.

// The place of a value in an Arena. `Tag` keeps the slots of different arenas apart. A slot is
// reused once its value is removed, so it mustn't be kept past that.
pub type Slot<Tag> { pub readonly index: u32 }

// A circular, doubly linked list of an arena's values. A value is in at most one ring at a time.
pub type Ring<Tag> { pub readonly first: Slot<Tag>? }

pub fn Ring.new() -> Ring<Tag> { Ring { first: none } }

// The links mean something only while the value is in a ring.
type Cell<Tag, T: Owned> { value: T?, previous: Slot<Tag>, next: Slot<Tag> }

pub type Arena<Tag, T: Owned> { cells: List<Cell<Tag, T>>, vacant: List<Slot<Tag>> }
  // A slot is never given out while it's in use.
  claim every slot in @vacant {
    slot.index < @cells.size and @cells[slot.index].value is none
  }
  claim every j in 0..@vacant.size {
    every i in 0..j { @vacant[i] != @vacant[j] }
  }

pub fn Arena.new() -> Arena<Tag, T> {
  claim every slot: Slot<Tag> { result.get(slot) is none }

  Arena { cells: [], vacant: [] }
}

pub fn Arena.size(self) -> Int { @cells.size - @vacant.size }

pub fn Arena.add(edit self, take value: T) -> Slot<Tag> {
  claim (old self).get(result) is none and identical(@get(result), some(value))
  claim @differs_only_at(old self, result)

  if @vacant.pop() is some(reused) {
    @cells[reused.index].value = some(value)
    return reused
  }

  slot = Slot<Tag> { index: u32.of(@cells.size) else panic("an arena holds at most 2^32 values") }
  @cells.push(Cell { value: some(value), previous: slot, next: slot })
  slot
}

// Take the value out of its ring first.
pub fn Arena.remove(edit self, slot: Slot<Tag>) -> T {
  claim identical((old self).get(slot), some(result)) and @get(slot) is none
  claim @differs_only_at(old self, slot)

  value = @cells[slot.index].value.take() else panic("a slot is vacated only once")
  @vacant.push(slot)
  value
}

pub fn Arena.get(self, slot: Slot<Tag>) -> edit T? {
  edit cell = try @cells.get(slot.index)
  try cell.value
}

pub fn Arena.at(self, slot: Slot<Tag>) -> edit T {
  @get(slot) else panic("a slot isn't kept once it's vacated")
}

// Puts a value at the end of a ring.
pub fn Arena.link(edit self, ring: Ring<Tag>, slot: Slot<Tag>) -> Ring<Tag> {
  claim every other: Slot<Tag> { identical(@get(other), (old self).get(other)) }
  claim every members: List<Slot<Tag>> {
    if (old self).is_ring(ring, members) and not members.has(slot) {
      @is_ring(result, members + [slot]) and @relinks_only(old self, members + [slot])
    }
  }

  first = ring.first else {
    @join(slot, slot)
    return Ring { first: slot }
  }

  @join(@cells[first.index].previous, slot)
  @join(slot, first)
  ring
}

// Takes a value out of the ring that it's in.
pub fn Arena.unlink(edit self, ring: Ring<Tag>, slot: Slot<Tag>) -> Ring<Tag> {
  claim every other: Slot<Tag> { identical(@get(other), (old self).get(other)) }
  claim every members: List<Slot<Tag>> {
    if (old self).is_ring(ring, members) and members.find(slot) is some(at) {
      @is_ring(result, members.without(at)) and @relinks_only(old self, members)
    }
  }

  next = @cells[slot.index].next
  if next == slot { return Ring() }
  @join(@cells[slot.index].previous, next)
  if ring.first == slot { Ring { first: next } } else { ring }
}

// Returns the next member of a ring, or none after its last.
pub fn Arena.after(self, ring: Ring<Tag>, slot: Slot<Tag>) -> Slot<Tag>? {
  claim every members: List<Slot<Tag>> {
    if @is_ring(ring, members) {
      every at, member in members {
        if member == slot { result == members.get(at + 1) }
      }
    }
  }

  next = @cells[slot.index].next
  if ring.first == next { none } else { next }
}

fn Arena.join(edit self, earlier: Slot<Tag>, later: Slot<Tag>) {
  @cells[earlier.index].next = later
  @cells[later.index].previous = earlier
}

// The claims above are written in these terms.

pub spec fn Arena.next_of(self, slot: Slot<Tag>) -> Slot<Tag>? { @cells.get(slot.index)?.next }

pub spec fn Arena.previous_of(self, slot: Slot<Tag>) -> Slot<Tag>? {
  @cells.get(slot.index)?.previous
}

// Whether a ring has just these members, once each and in this order.
pub spec fn Arena.is_ring(self, ring: Ring<Tag>, members: [Slot<Tag>]) -> Bool {
  opaque

  claim if result { ring.first == members.get(0) }
  claim if result {
    every j in 0..members.size {
      every i in 0..j { members[i] != members[j] }
    }
  }

  ring.first == members.get(0)
    and (every j in 0..members.size {
      every i in 0..j { members[i] != members[j] }
    })
    and (every i in 1..members.size { @are_joined(members[i - 1], members[i]) })
    and (members.is_empty() or @are_joined(members[members.size - 1], members[0]))
}

spec fn Arena.are_joined(self, earlier: Slot<Tag>, later: Slot<Tag>) -> Bool {
  @next_of(earlier) == later and @previous_of(later) == earlier
}

pub spec fn Arena.is_linked_as_in(self, before: Arena<Tag, T>, slot: Slot<Tag>) -> Bool {
  @next_of(slot) == before.next_of(slot) and @previous_of(slot) == before.previous_of(slot)
}

pub spec fn Arena.relinks_only(self, before: Arena<Tag, T>, slots: [Slot<Tag>]) -> Bool {
  every other: Slot<Tag> { slots.has(other) or @is_linked_as_in(before, other) }
}

pub spec fn Arena.differs_only_at(self, before: Arena<Tag, T>, slot: Slot<Tag>) -> Bool {
  every other: Slot<Tag> {
    other == slot or (identical(@get(other), before.get(other)) and @is_linked_as_in(before, other))
  }
}

// A ring depends only on its own members' links.
pub proof fn Arena.keeps_ring(self, before: Arena<Tag, T>, ring: Ring<Tag>, members: [Slot<Tag>]) {
  claim if before.is_ring(ring, members)
      and every member in members { @is_linked_as_in(before, member) } {
    @is_ring(ring, members)
  }
}

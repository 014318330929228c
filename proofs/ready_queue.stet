// Why the heap stays in order.
part of ready_queue

spec fn is_child(child: Int, position: Int) -> Bool {
  position * fan_out < child <= position * fan_out + fan_out
}

// `positions` finds every entry, and no entry is ahead of its parent.
pub spec fn ReadyQueue.is_valid(self) -> Bool {
  opaque
  (every position, entry in @heap { @positions.get(entry.slot.index) == position })
    and every child in 1..@heap.size { is_ahead(@heap[(child - 1) / fan_out], @heap[child]) }
}

// The heap is valid apart from one position, and lacks the entry that's on its way there.
spec fn ReadyQueue.has_hole(self, hole: Int, missing: Entry<Tag>) -> Bool {
  0 <= hole < @heap.size
    and missing.slot.index < @positions.size
    and (every position, entry in @heap {
      if position != hole {
        entry.slot != missing.slot and @positions.get(entry.slot.index) == position
      }
    })
    and (every child in 1..@heap.size {
      child == hole or is_child(child, hole) or is_ahead(@heap[(child - 1) / fan_out], @heap[child])
    })
    and (hole == 0 or @fits_above_children(hole, @heap[(hole - 1) / fan_out]))
}

spec fn ReadyQueue.fits_above_children(self, hole: Int, entry: Entry<Tag>) -> Bool {
  every child in 1..@heap.size {
    if is_child(child, hole) { is_ahead(entry, @heap[child]) }
  }
}

spec fn ReadyQueue.fits_below_parent(self, hole: Int, entry: Entry<Tag>) -> Bool {
  if 0 < hole < @heap.size { is_ahead(@heap[(hole - 1) / fan_out], entry) } else { true }
}

// A slot's entry, unless that's the stale one in the hole.
spec fn ReadyQueue.entry_beside(self, hole: Int, slot: Slot<Tag>) -> Entry<Tag>? {
  if @positions.get(slot.index) == hole { none } else { @entry(slot) }
}

spec fn ReadyQueue.has_filled(self, before: ReadyQueue<Tag>, hole: Int, entry: Entry<Tag>) -> Bool {
  @is_valid() and every slot: Slot<Tag> {
    @entry(slot) == if slot == entry.slot { entry } else { before.entry_beside(hole, slot) }
  }
}

proof fn ReadyQueue.root_is_first(self) {
  require @is_valid()
  claim every entry in @heap { is_ahead(@heap[0], entry) }
}

// How many entries at or under a position have a higher priority than the given one.
spec fn ReadyQueue.above_in_subtree(self, position: Int, priority: Int) -> Int {
  claim result >= 0
  decreases @heap.size - position

  entry = @heap.get(position) else return 0
  first = position * fan_out + 1
  Int(entry.priority > priority)
    + @above_in_subtree(first, priority)
    + @above_in_subtree(first + 1, priority)
    + @above_in_subtree(first + 2, priority)
    + @above_in_subtree(first + 3, priority)
}

spec fn ReadyQueue.above_in_subtrees(self, from: Int, to: Int, priority: Int) -> Int {
  claim result >= 0
  decreases to - from

  if to <= from { return 0 }
  @above_in_subtrees(from, to - 1, priority) + @above_in_subtree(to - 1, priority)
}

proof fn ReadyQueue.none_above_under(self, position: Int, priority: Int) {
  require @is_valid()
  claim if @heap.get(position) is some(entry) and entry.priority <= priority {
    @above_in_subtree(position, priority) == 0
  }

  decreases @heap.size - position

  if 0 <= position < @heap.size {
    @none_above_under(position * fan_out + 1, priority)
    @none_above_under(position * fan_out + 2, priority)
    @none_above_under(position * fan_out + 3, priority)
    @none_above_under(position * fan_out + 4, priority)
  }
}

proof fn ReadyQueue.split_first_subtree(self, from: Int, to: Int, priority: Int) {
  require from < to
  claim @above_in_subtrees(from, to, priority)
    == @above_in_subtree(from, priority) + @above_in_subtrees(from + 1, to, priority)
}

// The subtrees from a position up to its first child hold all the rest of the heap.
proof fn ReadyQueue.subtrees_cover(self, from: Int, priority: Int) {
  require 0 <= from <= @heap.size
  claim @above_in_subtrees(from, from * fan_out + 1, priority)
    == @heap[from..].count(entry => entry.priority > priority)
  decreases @heap.size - from

  to = from * fan_out + 1
  if from < @heap.size {
    @subtrees_cover(from + 1, priority)
    @split_first_subtree(from, to, priority)
  }
}

// Why the heap stays in order.
part of ready_queue

spec fn is_child(child: Int, position: Int) -> Bool {
  position * fan_out < child <= position * fan_out + fan_out
}

// `positions` finds every entry, and no entry is ahead of its parent.
pub spec fn ReadyQueue.is_valid(self) -> Bool {
  opaque
  (every position, entry in @heap { @positions.get(entry.slot.index) == position })
    and every child in 1..@heap.size { is_ahead(@heap[(child - 1) / fan_out], @heap[child]) }
}

// The heap is valid apart from one position, and lacks the entry that's on its way there.
spec fn ReadyQueue.has_hole(self, hole: Int, missing: Entry<Tag>) -> Bool {
  0 <= hole < @heap.size
    and missing.slot.index < @positions.size
    and (every position, entry in @heap {
      if position != hole {
        entry.slot != missing.slot and @positions.get(entry.slot.index) == position
      }
    })
    and (every child in 1..@heap.size {
      child == hole or is_child(child, hole) or is_ahead(@heap[(child - 1) / fan_out], @heap[child])
    })
    and (hole == 0 or @fits_above_children(hole, @heap[(hole - 1) / fan_out]))
}

spec fn ReadyQueue.fits_above_children(self, hole: Int, entry: Entry<Tag>) -> Bool {
  every child in 1..@heap.size {
    if is_child(child, hole) { is_ahead(entry, @heap[child]) }
  }
}

spec fn ReadyQueue.fits_below_parent(self, hole: Int, entry: Entry<Tag>) -> Bool {
  if 0 < hole < @heap.size { is_ahead(@heap[(hole - 1) / fan_out], entry) } else { true }
}

// A slot's entry, unless that's the stale one in the hole.
spec fn ReadyQueue.entry_beside(self, hole: Int, slot: Slot<Tag>) -> Entry<Tag>? {
  if @positions.get(slot.index) == hole { none } else { @entry(slot) }
}

spec fn ReadyQueue.has_filled(self, before: ReadyQueue<Tag>, hole: Int, entry: Entry<Tag>) -> Bool {
  @is_valid() and every slot: Slot<Tag> {
    @entry(slot) == if slot == entry.slot { entry } else { before.entry_beside(hole, slot) }
  }
}

proof fn ReadyQueue.root_is_first(self) {
  require @is_valid()
  claim every entry in @heap { is_ahead(@heap[0], entry) }

  prove every position in 0..@heap.size { is_ahead(@heap[0], @heap[position]) }
}

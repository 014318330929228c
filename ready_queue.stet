// The jobs that are ready for a worker, as a heap in which any job can be moved or removed.
part proofs/ready_queue

import ./arena { Slot }

// Four children to a node make the heap half as deep as two would, which saves cache misses.
const fan_out = 4

// An entry has all that orders it, so that a comparison never has to fetch the job.
pub data Entry<Tag> { priority: Int, serial: Int, slot: Slot<Tag> }

// `positions` says where each slot is in the heap. It's stale for a slot that isn't queued.
pub type ReadyQueue<Tag> { heap: List<Entry<Tag>>, positions: List<u32> }

// A slot's entry, or none if it isn't queued.
pub spec fn ReadyQueue.entry(self, slot: Slot<Tag>) -> Entry<Tag>? {
  entry = try @heap.get(try @positions.get(slot.index))
  if entry.slot == slot { entry } else { none }
}

// The entries of all the queued slots, each once.
pub spec fn ReadyQueue.entries(self) -> [Entry<Tag>] {
  claim result.size == @size()
  claim if @is_valid() {
    (every entry in result { @entry(entry.slot) == entry })
      and (every slot: Slot<Tag> {
        if @entry(slot) is some(entry) { result.has(entry) }
      })
      and every j in 0..result.size {
        every i in 0..j { result[i].slot != result[j].slot }
      }
  }

  @heap
}

// Whether `a` is more urgent than `b`, or as urgent and no newer.
pub spec fn is_ahead<Tag>(a: Entry<Tag>, b: Entry<Tag>) -> Bool {
  a.priority > b.priority or (a.priority == b.priority and a.serial <= b.serial)
}

pub fn ReadyQueue.new() -> ReadyQueue<Tag> {
  claim result.is_valid()
  claim every slot: Slot<Tag> { result.entry(slot) is none }

  ReadyQueue { heap: [], positions: [] }
}

pub fn ReadyQueue.size(self) -> Size { @heap.size }

// Queues a slot that isn't queued. Of two with the same priority, the lower serial goes first.
internal fn ReadyQueue.add(edit self, slot: Slot<Tag>, priority: Int, serial: Int) {
  proved require @is_valid() and @entry(slot) is none
  claim @is_valid() and @entry(slot) == Entry { priority, serial, slot }
  claim every other: Slot<Tag> { other == slot or @entry(other) == (old self).entry(other) }

  entry = Entry { priority, serial, slot }
  if slot.index >= @positions.size { @positions.grow_to(Int(slot.index) + 1, 0) }
  @heap.push(entry)
  @sift_up(@heap.size - 1, entry)
}

// Removes and returns the slot that goes first.
internal fn ReadyQueue.pop(edit self) -> Slot<Tag>? {
  proved require @is_valid()
  claim @is_valid()
  claim every other: Slot<Tag> {
    @entry(other) == if other == result { none } else { (old self).entry(other) }
  }

  claim if result is some(slot) { (old self).entry(slot) is not none }
  claim every other: Slot<Tag> {
    if (old self).entry(other) is some(behind) {
      result is some(slot) and (old self).entry(slot) is some(first) and is_ahead(first, behind)
    }
  }

  proof @root_is_first()
  slot = (try @heap.first()).slot
  @remove(slot)
  slot
}

internal fn ReadyQueue.remove(edit self, slot: Slot<Tag>) {
  proved require @is_valid()
  claim @is_valid() and @entry(slot) is none
  claim every other: Slot<Tag> { other == slot or @entry(other) == (old self).entry(other) }

  position = @position_of(slot)
  last = @heap.pop() else panic("the heap has the slot that was just found")
  if position < @heap.size { @settle(position, last) }
}

internal fn ReadyQueue.set_priority(edit self, slot: Slot<Tag>, priority: Int) {
  proved require @is_valid()
  claim @is_valid()
  claim (old self).entry(slot) is some(was) and @entry(slot) == Entry { ..was, priority }
  claim every other: Slot<Tag> { other == slot or @entry(other) == (old self).entry(other) }

  position = @position_of(slot)
  @settle(position, Entry { ..@heap[position], priority })
}

// Counts the slots whose priority is higher than the given one, but stops at `limit`, so that the
// cost doesn't depend on how long the queue is.
internal fn ReadyQueue.count_above(self, priority: Int, limit: Int) -> Int {
  proved require @is_valid()
  claim result == min(@entries().count(entry => entry.priority > priority), max(limit, 0))

  proof @subtrees_cover(0, priority)
  @count_above_from(0, priority, limit)
}

fn ReadyQueue.count_above_from(self, position: Size, priority: Int, limit: Int) -> Int {
  proved require @is_valid()
  claim result == min(@above_in_subtree(position, priority), max(limit, 0))
  claim terminates
  decreases @heap.size - position

  proof @none_above_under(position, priority)
  if limit <= 0 or position >= @heap.size or @heap[position].priority <= priority { return 0 }
  var count = 1
  for child in first_child(position)..first_child(position) + fan_out {
    invariant count == min(1 + @above_in_subtrees(position * fan_out + 1, child, priority), limit)

    // allow(deep-input): a heap of 2^32 entries has only 17 levels
    count += @count_above_from(child, priority, limit - count)
  }

  count
}

fn ReadyQueue.position_of(self, slot: Slot<Tag>) -> Size {
  position = @positions[slot.index]
  if @heap[position].slot != slot { panic("only a queued slot is moved or removed") }
  position
}

// This and the two sifts fill a hole in the heap with `entry`, moving the hole to where it belongs.
fn ReadyQueue.settle(edit self, hole: Size, entry: Entry<Tag>) {
  proved require @has_hole(hole, entry)
  claim @has_filled(old self, hole, entry)

  if hole > 0 and goes_before(entry, @heap[parent(hole)]) {
    @sift_up(hole, entry)
  } else {
    @sift_down(hole, entry)
  }
}

fn ReadyQueue.sift_up(edit self, start: Size, entry: Entry<Tag>) {
  proved require @has_hole(start, entry) and @fits_above_children(start, entry)
  claim @has_filled(old self, start, entry)

  var hole = start
  while hole > 0 and goes_before(entry, @heap[parent(hole)]) {
    invariant @has_hole(hole, entry) and @fits_above_children(hole, entry)
    invariant every slot: Slot<Tag> {
      @entry_beside(hole, slot) == (old self).entry_beside(start, slot)
    }

    @place(hole, @heap[parent(hole)])
    hole = parent(hole)
  }

  @place(hole, entry)
}

fn ReadyQueue.sift_down(edit self, start: Size, entry: Entry<Tag>) {
  proved require @has_hole(start, entry) and @fits_below_parent(start, entry)
  claim @has_filled(old self, start, entry)

  var hole = start
  while @best_child(hole) is some(child) and goes_before(@heap[child], entry) {
    invariant @has_hole(hole, entry) and @fits_below_parent(hole, entry)
    invariant every slot: Slot<Tag> {
      @entry_beside(hole, slot) == (old self).entry_beside(start, slot)
    }

    @place(hole, @heap[child])
    hole = child
  }

  @place(hole, entry)
}

fn ReadyQueue.best_child(self, position: Size) -> Size? {
  claim if result is some(best) { best < @heap.size and is_child(best, position) }
  claim every child, entry in @heap {
    if is_child(child, position) { result is some(best) and is_ahead(@heap[best], entry) }
  }

  first = first_child(position)
  if first >= @heap.size { return none }
  var best = first
  for child in first + 1..min(first + fan_out, @heap.size) {
    if goes_before(@heap[child], @heap[best]) { best = child }
  }

  best
}

fn ReadyQueue.place(edit self, position: Size, entry: Entry<Tag>) {
  @heap[position] = entry
  @positions[entry.slot.index] = u32(position)
}

fn goes_before<Tag>(a: Entry<Tag>, b: Entry<Tag>) -> Bool {
  if a.priority == b.priority { a.serial < b.serial } else { a.priority > b.priority }
}

fn parent(position: Size) -> Size { (position - 1) / fan_out }

fn first_child(position: Size) -> Int { position * fan_out + 1 }

// The jobs that are ready for a worker, as a heap in which any job can be moved or removed.
import ./arena { Slot }

// Four children to a node make the heap half as deep as two would, which saves cache misses.
const fan_out = 4

// An entry has all that orders it, so that a comparison never has to fetch the job.
type Entry<Tag> { priority: Int, serial: Int, slot: Slot<Tag> }

// `positions` says where each slot is in the heap. It's stale for a slot that isn't queued.
pub type ReadyQueue<Tag> { heap: List<Entry<Tag>>, positions: List<u32> }

pub fn ReadyQueue.new() -> ReadyQueue<Tag> { ReadyQueue { heap: [], positions: [] } }

pub fn ReadyQueue.size(self) -> Size { @heap.size }

// Queues a slot that isn't queued. Of two with the same priority, the lower serial goes first.
pub fn ReadyQueue.add(edit self, slot: Slot<Tag>, priority: Int, serial: Int) {
  entry = Entry { priority, serial, slot }
  if slot.index >= @positions.size { @positions.grow_to(Int(slot.index) + 1, 0) }
  @heap.push(entry)
  @sift_up(@heap.size - 1, entry)
}

// Removes and returns the slot that goes first.
pub fn ReadyQueue.pop(edit self) -> Slot<Tag>? {
  slot = (try @heap.first()).slot
  @remove(slot)
  slot
}

pub fn ReadyQueue.remove(edit self, slot: Slot<Tag>) {
  position = @position_of(slot)
  last = @heap.pop() else panic("the heap has the slot that was just found")
  if position < @heap.size { @settle(position, last) }
}

pub fn ReadyQueue.set_priority(edit self, slot: Slot<Tag>, priority: Int) {
  position = @position_of(slot)
  @settle(position, Entry { ..@heap[position], priority })
}

// Counts the slots whose priority is higher than the given one, but stops at `limit`, so that the
// cost doesn't depend on how long the queue is.
pub fn ReadyQueue.count_above(self, priority: Int, limit: Int) -> Int {
  @count_above_from(0, priority, limit)
}

fn ReadyQueue.count_above_from(self, position: Size, priority: Int, limit: Int) -> Int {
  claim terminates
  decreases @heap.size - position

  if limit <= 0 or position >= @heap.size or @heap[position].priority <= priority { return 0 }
  var count = 1
  for child in first_child(position)..first_child(position) + fan_out {
    // allow(deep-input): a heap of 2^32 entries has only 17 levels
    count += @count_above_from(child, priority, limit - count)
  }

  count
}

fn ReadyQueue.position_of(self, slot: Slot<Tag>) -> Size {
  position = @positions[slot.index]
  if @heap[position].slot != slot { panic("only a queued slot is moved or removed") }
  position
}

// This and the two sifts fill a hole in the heap with `entry`, moving the hole to where it belongs.
fn ReadyQueue.settle(edit self, hole: Size, entry: Entry<Tag>) {
  if hole > 0 and goes_before(entry, @heap[parent(hole)]) {
    @sift_up(hole, entry)
  } else {
    @sift_down(hole, entry)
  }
}

fn ReadyQueue.sift_up(edit self, start: Size, entry: Entry<Tag>) {
  var hole = start
  while hole > 0 and goes_before(entry, @heap[parent(hole)]) {
    @place(hole, @heap[parent(hole)])
    hole = parent(hole)
  }

  @place(hole, entry)
}

fn ReadyQueue.sift_down(edit self, start: Size, entry: Entry<Tag>) {
  var hole = start
  while @best_child(hole) is some(child) and goes_before(@heap[child], entry) {
    @place(hole, @heap[child])
    hole = child
  }

  @place(hole, entry)
}

fn ReadyQueue.best_child(self, position: Size) -> Size? {
  first = first_child(position)
  if first >= @heap.size { return none }
  var best = first
  for child in first + 1..min(first + fan_out, @heap.size) {
    if goes_before(@heap[child], @heap[best]) { best = child }
  }

  best
}

fn ReadyQueue.place(edit self, position: Size, entry: Entry<Tag>) {
  @heap[position] = entry
  @positions[entry.slot.index] = u32(position)
}

fn goes_before<Tag>(a: Entry<Tag>, b: Entry<Tag>) -> Bool {
  if a.priority == b.priority { a.serial < b.serial } else { a.priority > b.priority }
}

fn parent(position: Size) -> Size { (position - 1) / fan_out }

fn first_child(position: Size) -> Int { position * fan_out + 1 }

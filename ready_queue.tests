import random
import ./arena { Arena }

type Jobs {}

// It adds twice as often as it removes, so that the heap gets to be several levels deep.
test "the queue agrees with a list that's searched" (seed: u32) {
  var rng = random.new(seed), slots = Arena<Jobs, Int>()
  var queue = ReadyQueue<Jobs>(), model = List<Entry<Jobs>>()
  for serial in 0..400 {
    priority = rng.below(9) - 4
    match if model.is_empty() { 0 } else { rng.below(4) } {
      0 | 1 => {
        slot = slots.add(serial)
        queue.add(slot, priority, serial)
        model.push(Entry { priority, serial, slot })
      }
      2 => {
        edit entry = model[rng.below(model.size)]
        entry.priority = priority
        queue.set_priority(entry.slot, priority)
      }
      else => {
        slot = model.remove(rng.below(model.size)).slot
        queue.remove(slot)
        _ = slots.remove(slot)
      }
    }

    limit = rng.below(40)
    above = model.count(entry => entry.priority > priority)
    expect queue.count_above(priority, limit) == min(above, limit)
    expect queue.size() == model.size
  }

  for entry in model.sorted_by(each => (-each.priority, each.serial)) {
    expect queue.pop() == entry.slot
  }

  expect queue.pop() is none
}

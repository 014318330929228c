type Numbers {}

fn members(arena: Arena<Numbers, Int>, ring: Ring<Numbers>) -> List<Int> {
  var found = List<Int>(), next = ring.first
  while next is some(slot) {
    found.push(arena.at(slot))
    next = arena.after(ring, slot)
  }

  found
}

type Change = add | remove(u8)

test "a ring keeps its members in the order that they were added" (changes: List<Change>) {
  var arena = Arena<Numbers, Int>(), ring = Ring<Numbers>(), model = List<(Slot<Numbers>, Int)>()
  for number, change in changes {
    match change {
      :add => {
        slot = arena.add(number)
        ring = arena.link(ring, slot)
        model.push((slot, number))
      }
      :remove(pick) => if not model.is_empty() {
        (slot, value) = model.remove(Int(pick) % model.size)
        ring = arena.unlink(ring, slot)
        expect arena.remove(slot) == value
        expect arena.get(slot) is none
      }
    }

    expect members(arena, ring) == model.map(((_, value)) => value)
    expect arena.size() == model.size
  }
}

test "a steady turnover needs no more memory" {
  var arena = Arena<Numbers, Int>()
  for number in 0..100 { _ = arena.remove(arena.add(number)) }
  expect arena.cells.size == 1
}

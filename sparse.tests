type Change = push | remove(u8)

fn items(list: SparseList<Int>) -> List<(Int, Int)> {
  var found = List<(Int, Int)>(), next = 0
  while list.first_from(next) is some((index, item)) {
    // One jump has to cross the whole gap.
    if list.cell(next) is some(:gap(gap)) { expect gap.end == index }
    found.push((index, item))
    next = index + 1
  }

  found
}

test "items keep their indexes, in whatever order others are removed" (changes: List<Change>) {
  var list = SparseList<Int>.new(0), model = List<(Int, Int)>(), size = 0
  for number, change in List.filled(each(0, 12), Change.push) + changes {
    match change {
      :push => {
        list.push(number)
        model.push((size, number))
        size += 1
      }
      :remove(pick) => if not model.is_empty() {
        (index, item) = model.remove(Int(pick) % model.size)
        expect list.remove(index) == item
      }
    }

    expect items(list) == model and list.size() == size
    for index in -1..=size {
      expect list.get(index) == model.first_where(entry => entry.0 == index)?.1
    }
  }
}

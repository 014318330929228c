// A list whose items keep their indexes when others are removed. Going through the items that
// remain takes no time for those that don't.

// Every item from `start` to just before `end` has been removed. The first and last cells of a gap
// know all of it, and those between may know only a part.
type Gap { start: u32, end: u32 }
type Cell<T: Plain> = item(T) | gap(Gap)

// Most lists have just one item, so the first is kept here to save allocating.
pub type SparseList<T: Plain> { first: Cell<T>?, later: List<Cell<T>> }
  claim @first is not none or @later.is_empty()
  claim every at: Int {
    if @cell(at) is some(:gap(gap)) {
      gap.start <= at < gap.end <= @size()
        and every index in Int(gap.start)..Int(gap.end) { @cell(index) is some(:gap(_)) }
    }
  }

pub fn SparseList.new(capacity: Size) -> SparseList<T> {
  claim result.size() == 0

  var later = List<Cell<T>>()
  if capacity > 1 { later.reserve(capacity - 1) }
  SparseList { first: none, later }
}

// This counts the items that have been removed too.
pub fn SparseList.size(self) -> Size {
  if @first is none { 0 } else { 1 + @later.size }
}

pub fn SparseList.get(self, index: Int) -> T? {
  if @cell(index) is some(:item(item)) { item } else { none }
}

pub fn SparseList.push(edit self, item: T) {
  claim @size() == (old self).size() + 1
  claim every index: Int {
    identical(
      @get(index),
      if index == (old self).size() { some(item) } else { (old self).get(index) },
    )
  }

  if @first is none { @first = :item(item) } else { @later.push(:item(item)) }
}

pub fn SparseList.remove(edit self, index: Int) -> T {
  claim identical((old self).get(index), some(result)) and @get(index) is none
  claim @size() == (old self).size()
  claim every other: Int {
    other == index or identical(@get(other), (old self).get(other))
  }

  item = @get(index) else panic("an item is removed only once")
  start = if @cell(index - 1) is some(:gap(earlier)) { earlier.start } else { u32(index) }
  end = if @cell(index + 1) is some(:gap(later)) { later.end } else { u32(index + 1) }
  gap = Gap { start, end }
  if start == 0 { @first = :gap(gap) } else { @later[start - 1] = :gap(gap) }
  if index > start { @later[index - 1] = :gap(gap) }
  if end > index + 1 { @later[end - 2] = :gap(gap) }
  item
}

// Returns the first item at or after an index, with its own index. That takes constant time from 0,
// or from just after an item.
pub fn SparseList.first_from(self, start: Size) -> (Size, T)? {
  claim if result is some((found, item)) { start <= found and identical(@get(found), some(item)) }
  claim every index in start..(result?.0 else @size()) { @get(index) is none }

  var at = start
  loop {
    match try @cell(at) {
      :item(item) => return (at, item)
      :gap(gap) => at = gap.end
    }
  }
}

fn SparseList.cell(self, index: Int) -> Cell<T>? {
  if index > 0 { try @later.get(index - 1) } else if index == 0 { @first } else { none }
}

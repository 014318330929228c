// A list whose items keep their indexes when others are removed. Going through the items that
// remain takes no time for those that don't.

// Every item from `start` to just before `end` has been removed. The first and last cells of a gap
// know all of it, and those between may know only a part.
type Gap { start: u32, end: u32 }
type Cell<T: Plain> = item(T) | gap(Gap)

pub type SparseList<T: Plain> { cells: List<Cell<T>> }
  claim every at, cell in @cells {
    if cell is :gap(gap) {
      gap.start <= at < gap.end <= @cells.size
        and every index in Int(gap.start)..Int(gap.end) { @cells[index] is :gap(_) }
    }
  }

pub fn SparseList.new(capacity: Size) -> SparseList<T> {
  claim result.size() == 0

  var cells = List<Cell<T>>()
  cells.reserve(capacity)
  SparseList { cells }
}

// This counts the items that have been removed too.
pub fn SparseList.size(self) -> Size { @cells.size }

pub fn SparseList.get(self, index: Int) -> T? {
  if @cells.get(index) is some(:item(item)) { item } else { none }
}

pub fn SparseList.push(edit self, item: T) {
  claim @size() == (old self).size() + 1
  claim every index: Int {
    identical(
      @get(index),
      if index == (old self).size() { some(item) } else { (old self).get(index) },
    )
  }

  @cells.push(:item(item))
}

pub fn SparseList.remove(edit self, index: Int) -> T {
  claim identical((old self).get(index), some(result)) and @get(index) is none
  claim @size() == (old self).size()
  claim every other: Int {
    other == index or identical(@get(other), (old self).get(other))
  }

  item = @get(index) else panic("an item is removed only once")
  start = if @cells.get(index - 1) is some(:gap(earlier)) { earlier.start } else { u32(index) }
  end = if @cells.get(index + 1) is some(:gap(later)) { later.end } else { u32(index + 1) }
  gap = Gap { start, end }
  @cells[start] = :gap(gap)
  @cells[index] = :gap(gap)
  @cells[end - 1] = :gap(gap)
  item
}

// Returns the first item at or after an index, with its own index. That takes constant time from 0,
// or from just after an item.
pub fn SparseList.first_from(self, start: Size) -> (Size, T)? {
  claim if result is some((found, item)) { start <= found and identical(@get(found), some(item)) }
  claim every index in start..(result?.0 else @size()) { @get(index) is none }

  var at = start
  loop {
    invariant start <= at and every index in start..at { @get(index) is none }

    match try @cells.get(at) {
      :item(item) => return (at, item)
      :gap(gap) => at = gap.end
    }
  }
}

// What a test keeps behind a port, to note what its tasks did. This isn't a .tests file, since the
// scripts in test/ use it too.

pub data Counter { value: Int = 0 }

// Returns the count from before this one.
pub fn Counter.add(edit self) -> Int { replace(edit @value, @value + 1) }

pub fn Counter.count(self) -> Int { @value }

// A count for each key.
pub data Counters<K: Key + Copy + Owned> { values: Map<K, Int> = Map() }

// Returns the key's count from before this one.
pub fn Counters.add(edit self, key: K) -> Int { @values.put(key, @count(key) + 1) else 0 }

pub fn Counters.count(self, key: K) -> Int { @values.get(key) else 0 }

// Entries in the order that they were added.
pub data History<T: Copy + Owned> { entries: List<T> = [] }

pub fn History.add(edit self, take entry: T) { @entries.push(entry) }

pub fn History.all(self) -> List<T> { @entries }

// Jobs in order of urgency. It's a heap, since adding to a SortedMap isn't proved never to panic.

// A job's id, and its rank when it was entered. The job with the lower rank is the more urgent.
pub data Entry { rank: (Moment, Int), id: Text }

pub type Ranking { heap: Heap<Entry> }
  claim is_in_heap_order(@heap)

spec fn is_in_heap_order(heap: Heap<Entry>) -> Bool {
  opaque
  is_heap(heap.items(), comes_first)
}

fn comes_first(entry: Entry, other: Entry) -> Bool { entry.rank < other.rank }

pub spec fn Ranking.has(self, entry: Entry) -> Bool { @heap.items().has(entry) }

pub fn Ranking.of(take entries: List<Entry>) -> Ranking {
  claim every entry in old entries { result.has(entry) }

  Ranking { heap: Heap.of(entries, comes_first) }
}

pub fn Ranking.size(self) -> Size { @heap.size }

// The most urgent entry, or none if there are none.
pub fn Ranking.first(self) -> read Entry? {
  claim every entry: Entry {
    if @has(entry) { result is some(first) and first.rank <= entry.rank }
  }

  @heap.peek()
}

pub fn Ranking.add(edit self, take entry: Entry) {
  claim @has(old entry)
  claim every other: Entry {
    if (old self).has(other) { @has(other) }
  }

  @heap.push(entry, comes_first)
}

pub fn Ranking.drop_first(edit self) {
  claim @size() == max((old self).size() - 1, 0)
  claim every other: Entry {
    if (old self).has(other) { @has(other) or (old self).first() == other }
  }

  @heap.pop(comes_first)
}

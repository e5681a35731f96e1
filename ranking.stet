// Jobs in order of urgency. It's a heap, since adding to a SortedMap isn't proved never to panic.
//
// A job that's larger than a stage's limit can be set aside, until that limit rises far enough.

must not panic

// A job's due date and its number in the order of arrival. The lower rank is the more urgent.
pub type Rank = (Moment, Int)

// A job's id, and its rank when it was entered.
pub data Entry { rank: Rank, id: Text }

// An entry that has been set aside, and its job's share of the stage that it's too large for.
data Oversized { entry: Entry, share: Int }

pub type Ranking {
  heap: Heap<Entry>,
  // The entries that are out of the order, by the stage whose limit they wait for.
  aside: Map<Text, List<Oversized>>,
  // How many entries there are, counting those that are set aside.
  pub readonly size_with_aside: Int,
}
  claim is_in_heap_order(@heap)
  claim @size_with_aside == @heap.size + @aside.values().sum(list => list.size)

spec fn is_in_heap_order(heap: Heap<Entry>) -> Bool {
  opaque
  is_heap(heap.items(), comes_first)
}

fn comes_first(entry: Entry, other: Entry) -> Bool { entry.rank < other.rank }

pub spec fn Ranking.has_in_order(self, entry: Entry) -> Bool { @heap.items().has(entry) }

pub spec fn Ranking.has_aside(self, entry: Entry, stage: Str, share: Int) -> Bool {
  @aside.get(stage) is some(list) and list.has(Oversized { entry, share })
}

pub spec fn Ranking.keeps_aside(self, before: Ranking) -> Bool {
  every entry: Entry {
    every stage: Text {
      every share: Int {
        if before.has_aside(entry, stage, share) { @has_aside(entry, stage, share) }
      }
    }
  }
}

pub spec fn Ranking.size_in_order(self) -> Int { @heap.size }

pub fn Ranking.of(take entries: List<Entry>) -> Ranking {
  claim every entry in old entries { result.has_in_order(entry) }
  claim result.size_with_aside == old entries.size

  size_with_aside = entries.size
  Ranking { heap: Heap.of(entries, comes_first), aside: Map(), size_with_aside }
}

// The most urgent entry that isn't set aside, or none if there are none.
pub fn Ranking.first(self) -> read Entry? {
  claim every entry: Entry {
    if @has_in_order(entry) { result is some(first) and first.rank <= entry.rank }
  }

  @heap.peek()
}

pub fn Ranking.add(edit self, take entry: Entry) {
  proved require @size_with_aside < Int.max_value()
  claim @has_in_order(old entry)
    and @size_with_aside == old @size_with_aside + 1
    and @keeps_aside(old self)
  claim every other: Entry {
    if (old self).has_in_order(other) { @has_in_order(other) }
  }

  @heap.push(entry, comes_first)
  @size_with_aside += 1
}

pub fn Ranking.drop_first(edit self) {
  proved require @size_in_order() > 0
  claim @size_in_order() == (old self).size_in_order() - 1
    and @size_with_aside == old @size_with_aside - 1
    and @keeps_aside(old self)
  claim every other: Entry {
    if (old self).has_in_order(other) { @has_in_order(other) or (old self).first() == other }
  }

  @heap.pop(comes_first)
  @size_with_aside -= 1
}

// Takes the first entry out of the order, until this stage's limit is at least `share`.
pub fn Ranking.set_first_aside(edit self, stage: Str, share: Int) {
  proved require @size_in_order() > 0
  claim @size_in_order() == (old self).size_in_order() - 1
    and @size_with_aside == old @size_with_aside
    and @keeps_aside(old self)
  claim (old self).first() is some(first) and @has_aside(first, stage, share)
  claim every other: Entry {
    if (old self).has_in_order(other) { @has_in_order(other) or (old self).first() == other }
  }

  entry = @heap.pop(comes_first) else panic("there's a first entry")
  @aside.get_or_insert(stage, []).push(Oversized { entry, share })
}

// Puts the entries that were set aside for this stage back in the order, if they're within `limit`.
pub fn Ranking.bring_back(edit self, stage: Str, limit: Int) {
  claim @size_with_aside == old @size_with_aside
  claim every entry: Entry {
    if (old self).has_in_order(entry) { @has_in_order(entry) }
  }

  claim every entry: Entry {
    every name: Text {
      every share: Int {
        if (old self).has_aside(entry, name, share) {
          if name == stage and share <= limit {
            @has_in_order(entry)
          } else {
            @has_aside(entry, name, share)
          }
        }
      }
    }
  }

  list = @aside.swap_remove(stage) else return
  var left = List<Oversized>()
  spec items = list
  for at, item in take list {
    invariant is_in_heap_order(@heap) and @heap.size + left.size == old @heap.size + at
    invariant every entry: Entry {
      if (old self).has_in_order(entry) { @heap.items().has(entry) }
    }

    invariant every seen in items[..at] {
      if seen.share <= limit { @heap.items().has(seen.entry) } else { left.has(seen) }
    }

    if item.share <= limit { @heap.push(item.entry, comes_first) } else { left.push(item) }
  }

  @aside[stage] = left
}

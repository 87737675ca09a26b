// The nodes that a search for shortest routes has yet to go on from, nearest first.

pub data Visit { distance: i128, node: Int }

// A search may begin with a visit to every node. Sorting those is faster than passing them through
// the heap, and keeps it small.
pub type Visits {
  sorted: List<Visit>,  // The nearest is last.
  heap: Heap<Visit> = Heap(),
}

pub spec fn Visits.items(self) -> [Visit] { @sorted + @heap.items() }

pub fn Visits.of(take first: List<Visit>) -> Visits {
  claim never panics
  claim terminates
  claim is_permutation(result.items(), old first)

  first.sort_with((a, b) => is_nearer(b, a))
  Visits { sorted: first }
}

pub fn Visits.push(edit self, visit: Visit) {
  claim never panics
  claim terminates
  claim is_permutation(@items(), (old self).items() + [visit])

  @heap.push(visit, is_nearer)
}

pub fn Visits.pop(edit self) -> Visit? {
  claim never panics
  claim terminates
  claim if result is some(visit) {
    is_permutation(@items() + [visit], (old self).items())
  } else {
    (old self).items().is_empty()
  }

  if @sorted.last() is some(last) and not (@heap.peek() is some(top) and is_nearer(top, last)) {
    return @sorted.pop()
  }

  @heap.pop(is_nearer)
}

fn is_nearer(a: Visit, b: Visit) -> Bool { a.distance < b.distance }

// Any order gives the same distances in the end, so only a test sees that it's the nearest first.
test "visits come out nearest first" (first: [u8], later: [u8]) {
  var waiting = Visits.of(first.map(distance => Visit { distance, node: 0 }))
  for distance in later { waiting.push(Visit { distance, node: 1 }) }
  for distance in (first + later).sorted() { expect waiting.pop()?.distance == i128(distance) }
  expect waiting.pop() is none
}

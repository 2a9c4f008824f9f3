// The squares that a search has yet to visit, lowest rank first.

data Entry { rank: Int, square: Size }

// Ties go by square, so that a search always gives the same answer.
fn comes_first(a: Entry, b: Entry) -> Bool {
  a.rank < b.rank or (a.rank == b.rank and a.square < b.square)
}

pub type Frontier { heap: Heap<Entry>, pub readonly is_waiting: List<Bool> }

pub fn Frontier.new(square_count: Size) -> Frontier {
  Frontier { heap: Heap(), is_waiting: List.filled(square_count, false) }
}

// A square that's already waiting is still visited just once, at the lower of its ranks.
pub fn Frontier.add(edit self, square: Size, rank: Int) {
  @is_waiting[square] = true
  @heap.push(Entry { rank, square }, comes_first)
}

pub fn Frontier.next(edit self) -> Size? {
  while @heap.pop(comes_first) is some(entry) {
    if replace(edit @is_waiting[entry.square], false) { return entry.square }
  }

  none
}

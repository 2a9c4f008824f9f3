// The squares that a search has yet to visit, lowest rank first.

data Entry { rank: Int, square: Size }

// Ties go by square, so that a search always gives the same answer.
fn comes_first(a: Entry, b: Entry) -> Bool {
  a.rank < b.rank or (a.rank == b.rank and a.square < b.square)
}

pub type Frontier { heap: Heap<Entry>, pub readonly is_waiting: List<Bool> }
  claim every square in 0..@is_waiting.size {
    if @is_waiting[square] {
      any entry in @heap.items() { entry.square == square }
    }
  }

pub fn Frontier.new(square_count: Size) -> Frontier {
  claim result.is_waiting.size == square_count
    and every is_waiting in result.is_waiting { not is_waiting }

  Frontier { heap: Heap(), is_waiting: List.filled(square_count, false) }
}

// A square that's already waiting is still visited just once, at the lower of its ranks.
pub fn Frontier.add(edit self, square: Size, rank: Int) {
  claim @is_waiting.size == (old @is_waiting).size
  claim every other in 0..@is_waiting.size {
    @is_waiting[other] == (other == square or (old @is_waiting)[other])
  }

  @is_waiting[square] = true
  @heap.push(Entry { rank, square }, comes_first)
}

pub fn Frontier.next(edit self) -> Size? {
  claim @is_waiting.size == (old @is_waiting).size
  claim if result is some(square) { square < @is_waiting.size }
  claim every other in 0..@is_waiting.size {
    @is_waiting[other] == (result != other and (old @is_waiting)[other])
  }

  // No square is forgotten.
  claim if result is none {
    every is_waiting in @is_waiting { not is_waiting }
  }

  while @heap.pop(comes_first) is some(entry) {
    if replace(edit @is_waiting[entry.square], false) { return entry.square }
  }

  none
}

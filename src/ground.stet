// What the fire and the crews have done to each square. Only this module can change that.
import server/store

// Minutes since the exercise began.
pub type Minute = Int where 0 <= it <= 1_000_000

// An intact square has the work that's been done on it so far, which protects nothing. The others
// have the minute when it happened.
pub type Patch = intact(Size) | cleared(Minute) | burned(Minute)

pub type Ground { pub readonly patches: List<Patch> }
pub Ground is store.Row
pub Ground is Equal

pub fn Ground.new(square_count: Size) -> Ground {
  Ground { patches: List.filled(square_count, Patch.intact(0)) }
}

// Whether every square that was burned or cleared in `earlier` still is, as of the same minute.
pub fn Ground.follows(self, earlier: Ground) -> Bool {
  @patches.size == earlier.patches.size
    and every square, patch in earlier.patches { patch is :intact(_) or @patches[square] == patch }
}

// Whether all that has burned or been cleared since `earlier` did so after `start`, and by `end`.
pub fn Ground.changed_between(self, earlier: Ground, start: Int, end: Int) -> Bool {
  every square, patch in @patches {
    match patch {
      :intact(_) => true
      :burned(at) | :cleared(at) => earlier.patches.get(square) == patch or start < at <= end
    }
  }
}

// The fire reaches a square. It burns only if it's intact, however much work has been done on it.
pub fn Ground.burn(edit self, square: Size, at: Minute) {
  require square < @patches.size
  claim @follows(old self)
  claim every other, patch in old @patches {
    @patches[other] == if other == square and patch is :intact(_) { :burned(at) } else { patch }
  }

  if @patches[square] is :intact(_) { @patches[square] = :burned(at) }
}

// Adds work to an intact square, which is cleared once it has had all that it needs. Returns
// whether this work finished it.
pub fn Ground.dig(edit self, square: Size, work: Size, needed: Size, at: Minute) -> Bool {
  require square < @patches.size
  claim @follows(old self)
  claim every other, patch in old @patches { other == square or @patches[other] == patch }
  claim result == ((old @patches)[square] is :intact(so_far) and so_far + work >= needed)
  claim if result { @patches[square] == :cleared(at) }
  claim if not result and (old @patches)[square] is :intact(so_far) {
    @patches[square] == :intact(so_far + work)
  }

  :intact(done) = @patches[square] else return false
  is_finished = done + work >= needed
  @patches[square] = if is_finished { :cleared(at) } else { :intact(done + work) }
  is_finished
}

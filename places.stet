// A map from a column's identity to its place in the block. It's on the path of every `get` and
// `set` in those columns, where a Map's own search would cost half as much again.

import ./bits { scrambled }
import ./block { Height }

// The height is 0 unless the column is tall.
pub data Place { slot: Size, height: Height = 0 }

data Hint { id: Int, place: Place }

pub type Places {
  by_id: Map<Int, Place> = Map(),
  // A copy of the latest entry whose identity has each bucket.
  hints: List<Hint?> = [],
}
  claim every bucket, hint in @hints {
    if hint is some(Hint { id, place }) { bucket == bucket_of(id) and @by_id.get(id) == place }
  }

const buckets = 256

pub fn Places.new() -> Places {
  claim every id: Int { result.at(id) is none }

  Places {}
}

pub spec fn Places.at(self, id: Int) -> Place? { @by_id.get(id) }

pub inline fn Places.get(self, id: Int) -> Place? {
  claim result == @at(id)

  if @hints.get(bucket_of(id)) is some(some(hint)) and hint.id == id { return hint.place }
  try @by_id.get(id)
}

pub fn Places.put(edit self, id: Int, place: Place) {
  claim every other: Int {
    @at(other) == if other == id { some(place) } else { (old self).at(other) }
  }

  @by_id[id] = place
  @hints.grow_to(buckets, none)
  @hints[bucket_of(id)] = Hint { id, place }
}

pub fn Places.remove(edit self, id: Int) {
  claim every other: Int {
    @at(other) == if other == id { none } else { (old self).at(other) }
  }

  @by_id.swap_remove(id)
  if edit @hints.get(bucket_of(id)) is some(hint) and hint?.id == id { hint = none }
}

inline fn bucket_of(id: Int) -> Int { Int(scrambled(id) >> 24) }

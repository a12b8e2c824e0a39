import random

test "places agree with a plain Map, whatever the guesses are" (seed: u64) {
  var rng = random.new(seed), places = Places.new(), plain = Map<Int, Place>()
  for slot in 0..200 {
    id = rng.below(60) << (10 * rng.below(3))
    expect places.get(id) == plain.get(id)
    if rng.below(3) == 0 {
      places.remove(id)
      plain.swap_remove(id)
    } else {
      places.put(id, Place { slot })
      plain[id] = Place { slot }
    }
  }

  for id, place in plain { expect places.get(id) == place }
}

import random

test "a tree finds what a search from the start does, at every depth" (seed: u32) {
  var rng = random.new(seed)
  size = [1, 15, 16, 17, 256, 257, 4096, 4097][rng.below(8)]
  var tree = MaxTree.new(size), plain = List.filled(size, u32(0))

  // A few places are changed again and again, so that the largest numbers often fall.
  places = List.filled_by(12, _ => rng.below(size)) + [0, size - 1]
  for _ in 0..60 {
    (at, value) = (places[rng.below(places.size)], u32(rng.below(20)))
    if rng.below(3) == 0 {
      tree.raise(at, value)
      plain[at] = max(plain[at], value)
    } else {
      tree.set(at, value)
      plain[at] = value
    }

    least = u32(rng.between(1, 20))
    expect tree.find(least) == plain.find_where(number => number >= least)
  }
}

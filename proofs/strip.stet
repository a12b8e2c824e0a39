// Lemmas about counting a strip's bits.

part of strip

proof fn one_bit(word: u64, k: Int) {
  spec mask = u64(1) << k

  require 0 <= k < 64

  claim (word & mask != 0) == has_bit(word, k)
  claim every j in 0..64 { has_bit(word | mask, j) == (has_bit(word, j) or j == k) }
  claim every j in 0..64 { has_bit(word & ~mask, j) == (has_bit(word, j) and j != k) }
}

proof fn one_more_bit(word: u64, k: Int) {
  require 0 <= k < 63
  claim (word & ((u64(1) << (k + 1)) - 1)).count_ones()
    == (word & ((u64(1) << k) - 1)).count_ones() + Int(has_bit(word, k))
}

proof fn the_top_bit(word: u64) {
  claim word.count_ones() == (word & ((u64(1) << 63) - 1)).count_ones() + Int(has_bit(word, 63))
}

proof fn counts_within_a_word(filled: [u64; words], word: Int, k: Int) {
  require 0 <= word < words and 0 <= k < 64
  decreases k
  claim set_before(filled, 64 * word + k)
    == set_before(filled, 64 * word) + (filled[word] & ((u64(1) << k) - 1)).count_ones()

  if k > 0 {
    counts_within_a_word(filled, word, k - 1)
    one_more_bit(filled[word], k - 1)
  }
}

proof fn counts_a_word(filled: [u64; words], word: Int) {
  require 0 <= word < words
  claim set_before(filled, 64 * word + 64)
    == set_before(filled, 64 * word) + filled[word].count_ones()

  counts_within_a_word(filled, word, 63)
  the_top_bit(filled[word])
}

proof fn ranks_are_in_order(filled: [u64; words]) {
  claim every j in 0..=strip_height {
    every i in 0..j {
      set_before(filled, i) + Int(is_set(filled, i)) <= set_before(filled, j)
    }
  }
}

proof fn none_between(filled: [u64; words], first: Int, end: Int) {
  require 0 <= first <= end and every k in first..end { not is_set(filled, k) }
  decreases end
  claim every k in first..=end { set_before(filled, k) == set_before(filled, first) }

  if first < end { none_between(filled, first, end - 1) }
}

// Changing some bits leaves the earlier ranks alone, and changes all the later ones equally.
proof fn same_outside(a: [u64; words], b: [u64; words], first: Int, end: Int) {
  require 0 <= first <= end <= strip_height
  require every k in 0..strip_height { first <= k < end or is_set(a, k) == is_set(b, k) }
  claim every k in 0..=first { set_before(a, k) == set_before(b, k) }
  claim every k in end..=strip_height {
    set_before(a, k) - set_before(a, end) == set_before(b, k) - set_before(b, end)
  }
}

// Operations on masks, each of which says what it does to every bit.

import masks { clear_first_set_bit, first_set_bit }

pub inline fn is_bit_set(mask: u64, k: Int) -> Bool {
  require 0 <= k < 64
  claim result == has_bit(mask, k)

  mask & (u64(1) << k) != 0
}

pub inline fn with_bit(mask: u64, k: Int) -> u64 {
  require 0 <= k < 64
  claim every j in 0..64 { has_bit(result, j) == (has_bit(mask, j) or j == k) }

  mask | (u64(1) << k)
}

pub inline fn without_bit(mask: u64, k: Int) -> u64 {
  require 0 <= k < 64
  claim every j in 0..64 { has_bit(result, j) == (has_bit(mask, j) and j != k) }

  mask & ~(u64(1) << k)
}

pub inline fn union(a: u64, b: u64) -> u64 {
  claim every k in 0..64 { has_bit(result, k) == (has_bit(a, k) or has_bit(b, k)) }

  a | b
}

pub inline fn without_first_bit(mask: u64) -> u64 {
  claim mask == 0 or result < mask
  claim every k in 0..64 {
    has_bit(result, k) == (has_bit(mask, k) and k != first_set_bit(mask))
  }

  clear_first_set_bit(mask)
}

// Returns `count` bits from `k` on, shifted down to the bottom.
pub inline fn bits_from(mask: u64, k: Int, count: Int) -> u64 {
  require 0 <= k < 64 and 0 < count <= 64
  claim every j in 0..64 { has_bit(result, j) == (j < count and has_bit(mask, k + j)) }

  (mask >> k) & (u64.max_value() >> (64 - count))
}

// Counts the bits from `k` upward that are all set, or all clear.
pub inline fn streak_up(mask: u64, k: Int, is_set: Bool) -> Int {
  require 0 <= k < 64
  claim 0 <= result <= 64 - k and (result == 64 - k or has_bit(mask, k + result) != is_set)
  claim every j in 0..64 {
    if k <= j < k + result { has_bit(mask, j) == is_set }
  }

  others = if is_set { ~mask } else { mask }
  min((others >> k).trailing_zeros(), 64 - k)
}

// The same, from `k` downward.
pub inline fn streak_down(mask: u64, k: Int, is_set: Bool) -> Int {
  require 0 <= k < 64
  claim 0 <= result <= k + 1 and (result == k + 1 or has_bit(mask, k - result) != is_set)
  claim every j in 0..64 {
    if k - result < j <= k { has_bit(mask, j) == is_set }
  }

  others = if is_set { ~mask } else { mask }
  min((others <<% (63 - k)).leading_zeros(), k + 1)
}

// Whether `rest` is what a loop over a mask's bits has left, once it has passed the first `done`.
pub spec fn is_rest_of(rest: u64, mask: u64, done: Int) -> Bool {
  0 <= done <= 64 and every k in 0..64 { has_bit(rest, k) == (k >= done and has_bit(mask, k)) }
}

pub proof fn full_mask_has_every_bit() {
  claim every k in 0..64 { has_bit(u64.max_value(), k) }
}

// Spreads out numbers that follow a pattern, such as consecutive ones.
pub inline fn scrambled(number: Int) -> u32 {
  u32((u64.wrap(number) *% 0x9E37_79B9_7F4A_7C15) >> 32)
}

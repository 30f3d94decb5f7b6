// Why vertical counters count. Each lemma goes by induction on a counter's low `n` bits, so the
// proof is the same for every width.
part of debounce

spec fn two_to(n: Int) -> Int {
  claim result >= 1

  if n <= 0 { 1 } else { 2 * two_to(n - 1) }
}

spec fn word_at(words: [u64], i: Int) -> u64 { words.get(i) else 0 }

spec fn flip_at(flips: [Mask], i: Int) -> u64 {
  if (flips.get(i) else 0) == 0 { 0 } else { u64.max_value() }
}

spec fn starting_value(flips: [Mask], n: Int) -> Int {
  claim 0 <= result < two_to(n)

  if n <= 0 { return 0 }
  starting_value(flips, n - 1) + if flip_at(flips, n - 1) == 0 { two_to(n - 1) } else { 0 }
}

spec fn counter_value(counters: [u64], flips: [Mask], key: Int, n: Int) -> Int {
  claim 0 <= result < two_to(n)

  if n <= 0 { return 0 }
  is_set = has_bit(word_at(counters, n - 1) ^ flip_at(flips, n - 1), key)
  counter_value(counters, flips, key, n - 1) + if is_set { two_to(n - 1) } else { 0 }
}

// The keys whose counters carry into bit n, when those in `reset` are reset and then one is added.
spec fn carry_into(counters: [u64], flips: [Mask], reset: u64, n: Int) -> u64 {
  if n <= 0 { return u64.max_value() }
  bit = (word_at(counters, n - 1) | reset) ^ flip_at(flips, n - 1)
  carry_into(counters, flips, reset, n - 1) & bit
}

proof fn two_to_is_shift(n: Int) {
  require n >= 0

  claim two_to(n) == 1 << n

  if n > 0 { two_to_is_shift(n - 1) }
}

proof fn starting_value_is_complement(flips: [Mask], inverted: u64, n: Int) {
  require 0 <= n <= flips.size, n <= max_bits
  require every i in 0..n { (flips[i] != 0) == has_bit(inverted, i) }

  claim starting_value(flips, n) == two_to(n) - 1 - Int(inverted) % (1 << n)

  if n > 0 {
    starting_value_is_complement(flips, inverted, n - 1)
    two_to_is_shift(n - 1)
    prove Int(inverted) % (1 << n)
      == Int(inverted) % (1 << (n - 1)) + (if has_bit(inverted, n - 1) { 1 << (n - 1) } else { 0 })
  }
}

proof fn one_word_advances(stored: u64, flip: u64, reset: u64, carry: u64, key: Int) {
  require 0 <= key < 64, flip == 0 or flip == u64.max_value()

  spec is_set = if has_bit(reset, key) { flip == 0 } else { has_bit(stored ^ flip, key) }

  claim has_bit(carry & ((stored | reset) ^ flip), key) == (has_bit(carry, key) and is_set) by bits
  claim has_bit(((stored | reset) ^ carry) ^ flip, key) == (is_set != has_bit(carry, key)) by bits
}

// A counter is reset if its key is in `reset`. Then it goes up by one, or overflows if it's full.
proof fn one_counter_advances(
  before: [u64],
  after: [u64],
  flips: [Mask],
  reset: u64,
  key: Int,
  n: Int,
) {
  require 0 <= key < 64, 0 <= n <= flips.size, before.size == flips.size, after.size == flips.size
  require every i in 0..n {
    after[i] == (before[i] | reset) ^ carry_into(before, flips, reset, i)
  }

  spec value = if has_bit(reset, key) {
    starting_value(flips, n)
  } else {
    counter_value(before, flips, key, n)
  }

  spec overflows = has_bit(carry_into(before, flips, reset, n), key)

  claim overflows == (value + 1 == two_to(n))
  claim counter_value(after, flips, key, n) == if overflows { 0 } else { value + 1 }

  if n > 0 {
    one_counter_advances(before, after, flips, reset, key, n - 1)
    spec carry = carry_into(before, flips, reset, n - 1)
    one_word_advances(before[n - 1], flip_at(flips, n - 1), reset, carry, key)
  }
}

// The rest is about a change of settling time.

// One key's number, in words that have no flips.
spec fn value_of(words: [u64], key: Int, n: Int) -> Int {
  claim 0 <= result < two_to(n)

  if n <= 0 { return 0 }
  value_of(words, key, n - 1) + if has_bit(word_at(words, n - 1), key) { two_to(n - 1) } else { 0 }
}

// The keys whose numbers carry into bit n, when `amount` is added to each.
spec fn sum_carry(words: [u64], amount: u64, n: Int) -> u64 {
  if not (0 < n <= 64) { return 0 }
  word = word_at(words, n - 1)
  carry = sum_carry(words, amount, n - 1)
  if has_bit(amount, n - 1) { word | carry } else { word & carry }
}

spec fn sum_word(words: [u64], amount: u64, i: Int) -> u64 {
  word = word_at(words, i)
  (if has_bit(amount, i) { ~word } else { word }) ^ sum_carry(words, amount, i)
}

proof fn one_number_adds(before: [u64], after: [u64], amount: u64, key: Int, n: Int) {
  require 0 <= key < 64, 0 <= n <= after.size, n <= max_bits
  require every i in 0..n { after[i] == sum_word(before, amount, i) }

  spec overflows = has_bit(sum_carry(before, amount, n), key)

  claim value_of(after, key, n) + (if overflows { two_to(n) } else { 0 })
    == value_of(before, key, n) + Int(amount) % (1 << n)

  if n > 0 {
    one_number_adds(before, after, amount, key, n - 1)
    two_to_is_shift(n - 1)
    prove Int(amount) % (1 << n)
      == Int(amount) % (1 << (n - 1)) + (if has_bit(amount, n - 1) { 1 << (n - 1) } else { 0 })
  }
}

// A counter with more bits, which are all 1, is just as far from overflowing.
proof fn widening_keeps_room(
  counters: [u64],
  flips: [Mask],
  words: [u64],
  key: Int,
  in_use: Int,
  n: Int,
) {
  require 0 <= key < 64, 0 <= in_use, 0 <= n <= words.size
  require every i in 0..n {
    words[i] == if i < in_use { word_at(counters, i) ^ flip_at(flips, i) } else { u64.max_value() }
  }

  claim two_to(n) - value_of(words, key, n)
    == two_to(min(n, in_use)) - counter_value(counters, flips, key, min(n, in_use))

  if n > 0 {
    widening_keeps_room(counters, flips, words, key, in_use, n - 1)
  }
}

// So is one with fewer, if it's close enough to overflowing that the others were all 1.
proof fn low_bits_are_enough(counters: [u64], flips: [Mask], key: Int, in_use: Int, n: Int) {
  require 0 <= key < 64, 0 <= in_use <= n

  spec room = two_to(n) - counter_value(counters, flips, key, n)

  claim two_to(in_use) <= two_to(n)
  claim if room <= two_to(in_use) {
    room == two_to(in_use) - counter_value(counters, flips, key, in_use)
  }

  if n > in_use { low_bits_are_enough(counters, flips, key, in_use, n - 1) }
}

proof fn setting_every_bit_fills(
  words: [u64],
  counters: [u64],
  flips: [Mask],
  full: u64,
  key: Int,
  n: Int,
) {
  require 0 <= key < 64, 0 <= n <= counters.size
  require every i in 0..n {
    counters[i] == (word_at(words, i) | full) ^ flip_at(flips, i)
  }

  claim counter_value(counters, flips, key, n)
    == if has_bit(full, key) { two_to(n) - 1 } else { value_of(words, key, n) }

  if n > 0 {
    setting_every_bit_fills(words, counters, flips, full, key, n - 1)
  }
}

// Why vertical counters count. Each lemma goes by induction on a counter's low `n` bits, so the
// proof is the same for every width.
part of debounce

spec fn two_to(n: Int) -> Int {
  claim result >= 1

  if n <= 0 { 1 } else { 2 * two_to(n - 1) }
}

spec fn is_uniform(start: [u64]) -> Bool {
  every word in start { word == 0 or word == u64.max_value() }
}

spec fn word_at(words: [u64], i: Int) -> u64 { words.get(i) else 0 }

spec fn starting_value(start: [u64], n: Int) -> Int {
  claim 0 <= result < two_to(n)

  if n <= 0 { return 0 }
  starting_value(start, n - 1) + if word_at(start, n - 1) != 0 { two_to(n - 1) } else { 0 }
}

spec fn counter_value(counters: [u64], start: [u64], key: Int, n: Int) -> Int {
  claim 0 <= result < two_to(n)

  if n <= 0 { return 0 }
  is_set = has_bit(word_at(counters, n - 1) ^ word_at(start, n - 1), key)
  counter_value(counters, start, key, n - 1) + if is_set { two_to(n - 1) } else { 0 }
}

// The keys whose counters carry into bit n when one is added.
spec fn carry_into(counters: [u64], start: [u64], n: Int) -> u64 {
  if n <= 0 { return u64.max_value() }
  carry_into(counters, start, n - 1) & (word_at(counters, n - 1) ^ word_at(start, n - 1))
}

proof fn two_to_is_shift(n: Int) {
  require n >= 0

  claim two_to(n) == 1 << n

  if n > 0 { two_to_is_shift(n - 1) }
}

proof fn starting_value_is_low_bits(start: [u64], first: u64, n: Int) {
  require 0 <= n <= start.size, n < 63
  require every i in 0..n { (start[i] != 0) == has_bit(first, i) }

  claim starting_value(start, n) == Int(first) % (1 << n)

  if n > 0 {
    starting_value_is_low_bits(start, first, n - 1)
    two_to_is_shift(n - 1)
    prove Int(first) % (1 << n)
      == Int(first) % (1 << (n - 1)) + (if has_bit(first, n - 1) { 1 << (n - 1) } else { 0 })
  }
}

proof fn cleared_counters_are_reset(counters: [u64], start: [u64], n: Int) {
  require 0 <= n <= counters.size, n <= start.size, is_uniform(start)
  require every word in counters { word == 0 }

  claim every key in 0..64 {
    counter_value(counters, start, key, n) == starting_value(start, n)
  }

  if n > 0 { cleared_counters_are_reset(counters, start, n - 1) }
}

proof fn one_word_advances(stored: u64, start: u64, carry: u64, kept: u64, key: Int) {
  require 0 <= key < 64, start == 0 or start == u64.max_value()

  claim has_bit(carry & (stored ^ start), key)
    == (has_bit(carry, key) and has_bit(stored ^ start, key)) by bits
  claim has_bit(((stored ^ carry) & kept) ^ start, key)
    == (if has_bit(kept, key) {
      has_bit(stored ^ start, key) != has_bit(carry, key)
    } else {
      start != 0
    }) by bits
}

// A counter overflows just if it's full. It goes up by one if its key is in `kept`, or else resets.
proof fn one_counter_advances(
  before: [u64],
  after: [u64],
  start: [u64],
  kept: u64,
  key: Int,
  n: Int,
) {
  require 0 <= key < 64, 0 <= n <= start.size, before.size == start.size, after.size == start.size
  require is_uniform(start)
  require every i in 0..n {
    after[i] == (before[i] ^ carry_into(before, start, i)) & kept
  }

  spec value = counter_value(before, start, key, n)
  spec overflows = has_bit(carry_into(before, start, n), key)

  claim overflows == (value + 1 == two_to(n))
  claim counter_value(after, start, key, n)
    == if not has_bit(kept, key) {
      starting_value(start, n)
    } else if overflows {
      0
    } else {
      value + 1
    }

  if n > 0 {
    one_counter_advances(before, after, start, kept, key, n - 1)
    one_word_advances(before[n - 1], start[n - 1], carry_into(before, start, n - 1), kept, key)
  }
}

// What the vertical counters' words stand for.
part of debounce

spec fn two_to(n: Int) -> Int {
  claim result >= 1

  if n <= 0 { 1 } else { 2 * two_to(n - 1) }
}

spec fn word_at(words: [u64], i: Int) -> u64 { words.get(i) else 0 }

spec fn flip_at(flips: [Mask], i: Int) -> u64 {
  if (flips.get(i) else 0) == 0 { 0 } else { u64.max_value() }
}

spec fn starting_value(flips: [Mask], n: Int) -> Int {
  claim 0 <= result < two_to(n)

  if n <= 0 { return 0 }
  starting_value(flips, n - 1) + if flip_at(flips, n - 1) == 0 { two_to(n - 1) } else { 0 }
}

spec fn counter_value(counters: [u64], flips: [Mask], key: Int, n: Int) -> Int {
  claim 0 <= result < two_to(n)

  if n <= 0 { return 0 }
  is_set = has_bit(word_at(counters, n - 1) ^ flip_at(flips, n - 1), key)
  counter_value(counters, flips, key, n - 1) + if is_set { two_to(n - 1) } else { 0 }
}

// What the vertical counters' words stand for.
part of debounce

spec fn two_to(n: Int) -> Int {
  claim result >= 1

  if n <= 0 { 1 } else { 2 * two_to(n - 1) }
}

spec fn is_uniform(flips: [u64]) -> Bool {
  every word in flips { word == 0 or word == u64.max_value() }
}

spec fn word_at(words: [u64], i: Int) -> u64 { words.get(i) else 0 }

spec fn starting_value(flips: [u64], n: Int) -> Int {
  claim 0 <= result < two_to(n)

  if n <= 0 { return 0 }
  starting_value(flips, n - 1) + if word_at(flips, n - 1) == 0 { two_to(n - 1) } else { 0 }
}

spec fn counter_value(counters: [u64], flips: [u64], key: Int, n: Int) -> Int {
  claim 0 <= result < two_to(n)

  if n <= 0 { return 0 }
  is_set = has_bit(word_at(counters, n - 1) ^ word_at(flips, n - 1), key)
  counter_value(counters, flips, key, n - 1) + if is_set { two_to(n - 1) } else { 0 }
}

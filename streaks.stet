// The vertical arithmetic that carries each key's streak across a change of settling time. A scan
// uses none of it.
part of debounce

// A counter starts `settle_scans` short of overflowing, so adding that leaves just the streak.
fn read_streaks(
  edit streaks: [u64],
  counters: [u64],
  flips: [Mask],
  bits_in_use: Int,
  settle_scans: SettleScans,
) {
  spec bits = streaks.size

  require streaks.size == counters.size == flips.size, flips.size <= max_bits
  proved require 0 <= bits_in_use <= bits
  proved require settle_scans == two_to(bits_in_use) - starting_value(flips, bits_in_use)

  claim every key in 0..64 {
    streak = counter_value(counters, flips, key, bits_in_use) - starting_value(flips, bits_in_use)
    streak < 0 or value_of(streaks, key, bits) == streak
  }

  for i in 0..streaks.size {
    // A bit that isn't in use would always have been 1.
    streaks[i] = if i < bits_in_use { counters[i] ^ widened(flips[i]) } else { u64.max_value() }
  }

  proof two_to_is_shift(bits_in_use)
  prove every key in 0..64 {
    two_to(bits) - value_of(streaks, key, bits)
      == two_to(bits_in_use) - counter_value(counters, flips, key, bits_in_use)
  } by {
    widening_keeps_room(counters, flips, streaks, key, bits_in_use, bits)
  }

  _ = add_to_each(edit streaks, u64(settle_scans))
}

// Sets each counter to its starting value plus its streak. One that would overflow is left full, so
// that it does on the next scan.
fn load_counters(edit counters: [u64], streaks: [u64], flips: [Mask], settle_scans: SettleScans) {
  spec bits = counters.size
  spec short = min(bits, short_bits)

  require streaks.size == counters.size == flips.size, flips.size <= max_bits
  require settle_scans <= 1 << counters.size

  claim every key in 0..64 {
    counter_value(counters, flips, key, bits)
      == two_to(bits) - settle_scans + min(value_of(streaks, key, bits), settle_scans - 1)
  }

  // A short time leaves the same room in the bits that a scan uses.
  claim every key in 0..64 {
    room = two_to(bits) - counter_value(counters, flips, key, bits)
    room > two_to(short) or room == two_to(short) - counter_value(counters, flips, key, short)
  } by {
    low_bits_are_enough(counters, flips, key, short, bits)
  }

  proof two_to_is_shift(bits)
  counters.copy_from(streaks)
  overflowed = add_to_each(edit counters, u64((1 << counters.size) - settle_scans))
  spec sums = counters
  for i in 0..counters.size { counters[i] = (counters[i] | overflowed) ^ widened(flips[i]) }
  prove every key in 0..64 {
    counter_value(counters, flips, key, bits)
      == if has_bit(overflowed, key) { two_to(bits) - 1 } else { value_of(sums, key, bits) }
  } by {
    setting_every_bit_fills(sums, counters, flips, overflowed, key, bits)
  }
}

// Adds `amount` to sixty-four numbers that are stored vertically, and returns those that overflow.
fn add_to_each(edit words: [u64], amount: u64) -> u64 {
  spec bits = words.size

  require words.size <= max_bits

  claim every key in 0..64 {
    value_of(words, key, bits) + (if has_bit(result, key) { two_to(bits) } else { 0 })
      == value_of(old words, key, bits) + Int(amount) % (1 << bits)
  }

  var carry: u64 = 0
  for i in 0..words.size {
    // The words that are done hold the low bits of the sums.
    invariant every j in 0..i { words[j] == sum_word(old words, amount, j) }
    invariant carry == sum_carry(old words, amount, i)

    word = words[i]
    if ((amount >> i) & 1) == 1 {
      (words[i], carry) = (~word ^ carry, word | carry)
    } else {
      (words[i], carry) = (word ^ carry, word & carry)
    }
  }

  prove every key in 0..64 {
    value_of(words, key, bits) + (if has_bit(carry, key) { two_to(bits) } else { 0 })
      == value_of(old words, key, bits) + Int(amount) % (1 << bits)
  } by {
    one_number_adds(old words, words, amount, key, bits)
  }

  carry
}

import random
import ./plain

const all_keys = u64.max_value()

fn accepted_after_each(settle_scans: Int, scans: [u64]) -> List<u64> {
  var debouncer = Debouncer<2>.new(settle_scans)
  scans.map(contacts => debouncer.scan(contacts))
}

test accepted_after_each {
  // A press and a release each take the settling time.
  3, [1, 1, 1, 0, 0, 0] => [0, 0, 1, 1, 1, 0]
  // One scan that agrees starts the count again.
  3, [1, 1, 0, 1, 1, 1] => [0, 0, 0, 0, 0, 1]
  // Each key has its own count.
  3, [1, 3, 3, 2, 2, 2] => [0, 0, 1, 3, 3, 2]
  // Glitches on different keys don't add up.
  2, [1, 2, 1, 2, 1, 2] => [0, 0, 0, 0, 0, 0]
  1, [5, 0, 7]          => [5, 0, 7]
}

test "a settling time that the counters can't hold is refused" {
  scans = each(Int.min_value(), -1, 0, 9, Int.max_value())
  expect Debouncer<3>.new(scans) fails BadSettlingTime { max_scans: 8, .. }
}

test "the refusal says what's allowed" {
  expect "{BadSettlingTime { scans: 9, max_scans: 8 }}"
    == "the settling time is 9 scans, but these counters allow 1 to 8"
}

// Presses and releases every key, each time after a glitch that's one scan too short.
fn expect_exact_settling<bits>(settle_scans: Int) {
  var debouncer = Debouncer<bits>.new(settle_scans)
  for to in [all_keys, 0] {
    from = ~to
    for _ in 1..settle_scans { expect debouncer.scan(to) == from }
    expect debouncer.scan(from) == from
    for _ in 1..settle_scans { expect debouncer.scan(to) == from }
    expect debouncer.scan(to) == to
  }
}

test "keys settle on exactly the right scan, at every settling time of 8 bits" {
  for settle_scans in 1..=256 { expect_exact_settling<8>(settle_scans) }
}

test "a settling time of more than 16 bits is counted out in full" {
  expect_exact_settling<17>(each(65_537, 70_000, 1 << 17))
}

test "so is one of more than a million scans, in the widest counters" {
  expect_exact_settling<62>(1_100_000)
}

test "the narrowest and the widest counters work too" {
  expect_exact_settling<0>(1)
  expect_exact_settling<16>(65_536)
  expect_exact_settling<62>(5)
  expect_exact_settling<62>(1000)
  expect Debouncer<62>.new(1 << 62) succeeds
}

// Each contact keeps its state for a random run of up to twice the settling time.
fn expect_same_as_plain<bits>(settle_scans: Int, seed: u64) {
  var debouncer = Debouncer<bits>.new(settle_scans), counters = plain.Counters.new(settle_scans)
  var rng = random.new(seed), contacts: u64 = 0, next_flips = [0; 64]
  for now in 0..12 * settle_scans {
    for key in 0..64 {
      if next_flips[key] > now { continue }
      contacts ^= u64(1) << key
      next_flips[key] = now + rng.between(1, 2 * settle_scans)
    }

    expect debouncer.scan(contacts) == counters.scan(contacts)
  }
}

test "busy contacts match sixty-four separate counters" (seed: u64) {
  expect_same_as_plain<1>(1 + Int(seed % 2), seed)
  expect_same_as_plain<3>(1 + Int(seed % 8), seed)
  expect_same_as_plain<5>(1 + Int(seed % 32), seed)
}

// Every counter of more than 3 bits gets a time that it counts in three words, and one that it
// counts in all of them.
fn expect_same_as_plain_up_to<bits>(seed: u64) {
  expect_same_as_plain<bits>(min(1 + Int(seed % 8), 1 << bits), seed)
  expect_same_as_plain<bits>(min(9 + Int(seed % 8), 1 << bits), seed)
  if bits > 0 { expect_same_as_plain_up_to<bits - 1>(seed) }
}

test "they match at every width" { expect_same_as_plain_up_to<62>(each(0, 4, 7)) }

test "they match when the settling time has more than 16 bits" {
  set_time_limit(120s)
  expect_same_as_plain<17>(70_000, seed: 1)
}

// Busy contacts hardly ever all agree with their keys, so this is what tries that shortcut.
test "every history of two contacts over six scans matches separate counters" {
  settle_scans = each(1..=4)
  for history in 0..1 << 12 {
    var debouncer = Debouncer<2>.new(settle_scans), counters = plain.Counters.new(settle_scans)
    for now in 0..6 {
      // The two contacts are the word's first and last.
      contacts = u64((history >> (2 * now)) & 3).rotate_right(1)
      expect debouncer.scan(contacts) == counters.scan(contacts)
    }
  }
}

import random
import ./plain

const all_keys = u64.max_value()

fn accepted_after_each(settle_scans: Int, scans: [u64]) -> List<u64> {
  var debouncer = Debouncer<2>.new(settle_scans)
  scans.map(contacts => debouncer.scan(contacts))
}

test accepted_after_each {
  // A press and a release each take the settling time.
  3, [1, 1, 1, 0, 0, 0] => [0, 0, 1, 1, 1, 0]
  // One scan that agrees starts the streak again.
  3, [1, 1, 0, 1, 1, 1] => [0, 0, 0, 0, 0, 1]
  // Each key has its own streak.
  3, [1, 3, 3, 2, 2, 2] => [0, 0, 1, 3, 3, 2]
  // Glitches on different keys don't add up.
  2, [1, 2, 1, 2, 1, 2] => [0, 0, 0, 0, 0, 0]
  1, [5, 0, 7]          => [5, 0, 7]
}

test "a settling time that the counters can't hold is refused" {
  scans = each(Int.min_value(), -1, 0, 9, Int.max_value())
  expect Debouncer<3>.new(scans) fails BadSettlingTime { max_scans: 8, .. }
}

test "the refusal says what's allowed" {
  expect "{BadSettlingTime { scans: 9, max_scans: 8 }}"
    == "the settling time is 9 scans, but these counters allow 1 to 8"
}

// Presses and releases every key, each time after a glitch that's one scan too short.
fn expect_exact_settling<bits>(settle_scans: Int) {
  var debouncer = Debouncer<bits>.new(settle_scans)
  for to in [all_keys, 0] {
    from = ~to
    for _ in 1..settle_scans { expect debouncer.scan(to) == from }
    expect debouncer.scan(from) == from
    for _ in 1..settle_scans { expect debouncer.scan(to) == from }
    expect debouncer.scan(to) == to
  }
}

test "keys settle on exactly the right scan, at every settling time of 8 bits" {
  for settle_scans in 1..=256 { expect_exact_settling<8>(settle_scans) }
}

test "a settling time of more than 16 bits is counted out in full" {
  expect_exact_settling<17>(each(65_537, 70_000, 1 << 17))
}

test "so is one of more than a million scans, in the widest counters" {
  expect_exact_settling<62>(1_100_000)
}

test "the narrowest and the widest counters work too" {
  expect_exact_settling<0>(1)
  expect_exact_settling<16>(65_536)
  expect_exact_settling<62>(5)
  expect_exact_settling<62>(1000)
  expect Debouncer<62>.new(1 << 62) succeeds
}

// Each contact keeps its state for a random run of up to twice the settling time.
fn expect_same_as_plain<bits>(settle_scans: Int, seed: u64) {
  var debouncer = Debouncer<bits>.new(settle_scans), counters = plain.Counters.new(settle_scans)
  var rng = random.new(seed), contacts: u64 = 0, next_flips = [0; 64]
  for now in 0..12 * settle_scans {
    for key in 0..64 {
      if next_flips[key] > now { continue }
      contacts ^= u64(1) << key
      next_flips[key] = now + rng.between(1, 2 * settle_scans)
    }

    expect debouncer.scan(contacts) == counters.scan(contacts)
  }
}

test "busy contacts match sixty-four separate counters" (seed: u64) {
  expect_same_as_plain<1>(1 + Int(seed % 2), seed)
  expect_same_as_plain<3>(1 + Int(seed % 8), seed)
  expect_same_as_plain<5>(1 + Int(seed % 32), seed)
}

// Every counter of more than 3 bits gets a time that it counts in three words, and one that it
// counts in all of them.
fn expect_same_as_plain_up_to<bits>(seed: u64) {
  expect_same_as_plain<bits>(min(1 + Int(seed % 8), 1 << bits), seed)
  expect_same_as_plain<bits>(min(9 + Int(seed % 8), 1 << bits), seed)
  if bits > 0 { expect_same_as_plain_up_to<bits - 1>(seed) }
}

test "they match at every width" { expect_same_as_plain_up_to<62>(each(0, 4, 7)) }

test "they match when the settling time has more than 16 bits" {
  set_time_limit(120s)
  expect_same_as_plain<17>(70_000, seed: 1)
}

// Busy contacts hardly ever all agree with their keys, so this is what tries that shortcut.
test "every history of two contacts over six scans matches separate counters" {
  settle_scans = each(1..=4)
  for history in 0..1 << 12 {
    var debouncer = Debouncer<2>.new(settle_scans), counters = plain.Counters.new(settle_scans)
    for now in 0..6 {
      // The two contacts are the word's first and last.
      contacts = u64((history >> (2 * now)) & 3).rotate_right(1)
      expect debouncer.scan(contacts) == counters.scan(contacts)
    }
  }
}

// The keys that are down after each scan. A stretch is a settling time, and the scans that follow
// it.
fn accepted_through_changes(stretches: [(Int, List<u64>)]) -> List<u64> {
  var debouncer = Debouncer<2>.new(stretches[0].0), accepted = List<u64>()
  for at, (settle_scans, scans) in stretches {
    if at > 0 { debouncer.set_settle_scans(settle_scans) }
    for contacts in scans { accepted.push(debouncer.scan(contacts)) }
  }

  accepted
}

test accepted_through_changes {
  // A key that's down stays down, and takes the new time to come up.
  [(1, [1]), (2, [0, 0])]             => [1, 1, 0]
  // A key that's settling keeps its streak, under a longer time or a shorter one.
  [(2, [1]), (4, [1, 1, 1])]          => [0, 0, 0, 1]
  [(4, [1]), (3, [1, 1])]             => [0, 0, 1]
  // If that's already long enough, it settles on the next scan, unless its contact has gone back.
  [(4, [3, 3, 3]), (2, [1])]          => [0, 0, 0, 1]
  [(4, [1, 1]), (2, [0, 1])]          => [0, 0, 0, 0]
  // A time that no scan sees has no effect.
  [(4, [1, 1]), (1, []), (4, [1, 1])] => [0, 0, 0, 1]
}

test "a change to a time that the counters can't hold is refused, and changes nothing" {
  asked = each(Int.min_value(), -1, 0, 9, Int.max_value())
  var debouncer = Debouncer<3>.new(2)
  expect debouncer.scan(1) == 0
  before = debouncer
  expect debouncer.set_settle_scans(asked) fails BadSettlingTime { scans, max_scans: 8 }
    and scans == asked

  expect debouncer == before and debouncer.settle_scans() == 2
}

test "a long streak outlasts changes to the shortest time and the longest" {
  var debouncer = Debouncer<62>.new(100_000)
  for _ in 0..70_000 { expect debouncer.scan(all_keys) == 0 }
  for scans in [1, 1 << 62, 8, 70_002] {
    debouncer.set_settle_scans(scans)
    expect debouncer.settle_scans() == scans and debouncer.accepted == 0
  }

  expect debouncer.scan(all_keys) == 0 and debouncer.scan(all_keys) == all_keys
}

// The times fall on both sides of 8, beyond which a counter uses all of its words.
fn expect_same_as_plain_through_changes<bits>(seed: u64) {
  var debouncer = Debouncer<bits>.new(1), counters = plain.Counters.new(1)
  var rng = random.new(seed), contacts: u64 = 0
  for _ in 0..300 {
    if rng.chance(0.1) {
      for _ in 0..rng.between(1, 3) {
        scans = if rng.chance(0.2) { 1 << bits } else { rng.between(1, min(20, 1 << bits)) }
        debouncer.set_settle_scans(scans)
        counters.settle_scans = scans
      }
    }

    contacts ^= rng.next() & rng.next() & rng.next()
    if rng.chance(0.02) { contacts = debouncer.accepted }
    expect debouncer.scan(contacts) == counters.scan(contacts)
    expect debouncer.settle_scans() == counters.settle_scans
  }

  if bits > 0 { expect_same_as_plain_through_changes<bits - 1>(seed) }
}

test "busy contacts match separate counters at every width, while the settling time changes" {
  expect_same_as_plain_through_changes<62>(each(1, 2, 3))
}

test "a streak of any length matches a separate counter, through any two changes" {
  streak = each(0..16)
  for first in 1..=16 {
    for second in 1..=16 {
      var debouncer = Debouncer<4>.new(16), counters = plain.Counters.new(16)
      for _ in 0..streak { expect debouncer.scan(1) == counters.scan(1) }
      debouncer.set_settle_scans(first)
      debouncer.set_settle_scans(second)
      counters.settle_scans = second
      for _ in streak..=16 { expect debouncer.scan(1) == counters.scan(1) }
    }
  }
}

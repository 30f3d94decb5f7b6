// Debounces sixty-four contacts at once, with vertical counters.
//
// Keys are passed as a word with a bit for each, in which 1 means closed, or down.

pub module

part streaks
part proofs/debounce

// The widest counters that are allowed, since the longest settling time has to fit in an Int.
internal const max_bits = 62

// Each key has a counter of `bits` bits, which allows a settling time of up to 2^bits scans.
//
// A counter starts at 2^bits - settle_scans, and goes up by one on each scan that differs from the
// key's accepted state. So it overflows just as the key settles, and the last carry says which keys
// change, with nothing to compare.
pub type Debouncer<bits> {
  // The keys that are down, after debouncing.
  pub readonly accepted: u64,
  last_contacts: u64,
  // Word i has bit i of every key's counter, XORed with `flips`. That way setting a key's bits
  // resets its counter, which takes one operation a word where reloading it would take three.
  //
  // A counter only means something while its key differs. The others hold whatever they like, and
  // are reset when their contacts next change.
  counters: [u64; bits],
  // Mask i is all ones if bit i of a counter's starting value is 0, and otherwise all zeros.
  flips: [Mask; bits],
  // If this is true, the counters act as if `bits` were at most `short_bits`.
  is_short: Bool,
  // Whether `saved_streaks` is up to date. It fits here, in what would be padding.
  are_streaks_saved: Bool,
  settle_scans: SettleScans,
  // Word i has bit i of every key's streak, which is how many scans in a row have differed from it.
  //
  // A counter can't hold a streak that has reached the settling time, as one can when that time is
  // shortened. So a change saves the streaks here, in case there's another before the next scan.
  // Letting the counters overflow into one more word would be smaller, but scans would be slower.
  saved_streaks: [u64; bits],
}
  claim @settle_scans == two_to(bits) - starting_value(@flips, bits)
  claim @settle_scans == two_to(@bits_in_use()) - starting_value(@flips, @bits_in_use())
  claim every key in 0..64 {
    0 <= @streak_in_counter(key) == min(@streak(key), @settle_scans - 1)
  }

// Takes one scan of the contacts, and returns the keys that are now accepted as down.
pub inline fn Debouncer.scan<bits>(edit self, contacts: u64) -> u64 {
  claim never allocates
  claim never panics
  claim terminates
  claim result == @accepted and @settle_scans() == (old self).settle_scans()

  // Each key does what an ordinary counter of its own would.
  claim every key in 0..64 {
    @counter(key) == (old self).counter(key).after(has_bit(contacts, key), @settle_scans())
  }

  changed = contacts ^ replace(edit @last_contacts, contacts)

  // Most scans of a real keyboard end here.
  if contacts == @accepted { return @accepted }

  // Resets the counters of the contacts that changed, and adds one to every counter. Nothing here
  // depends on which keys settled in the last scan, so the processor can overlap the two.
  var carry = u64.max_value()
  for i in 0..bits {
    invariant i <= @bits_in_use() and carry == carry_into(old @counters, @flips, changed, i)

    if i == short_bits and @is_short { break }
    stored = @counters[i] | changed
    next_carry = carry & (stored ^ widened(@flips[i]))
    @counters[i] = stored ^ carry
    carry = next_carry
  }

  @are_streaks_saved = false
  @accepted ^= (contacts ^ @accepted) & carry
  prove every key in 0..64 {
    @counter(key) == (old self).counter(key).after(has_bit(contacts, key), @settle_scans())
  } by {
    one_counter_advances(old @counters, @counters, @flips, changed, key, @bits_in_use())
  }

  @accepted
}

// Starts with every key up. A key changes state once `settle_scans` scans in a row have differed
// from it, so 1 turns debouncing off.
pub fn Debouncer.new<bits>(settle_scans: Int) -> Debouncer<bits> fails BadSettlingTime {
  // The second line stops an importer's release.
  require bits <= max_bits
  proved require bits <= max_bits

  claim never panics
  claim terminates
  claim succeeds == (1 <= settle_scans <= 1 << bits)
  claim if fails BadSettlingTime { scans, max_scans: most } {
    scans == settle_scans and most == 1 << bits
  }

  claim if succeeds {
    result.settle_scans() == settle_scans and result.accepted == 0
  }

  claim if succeeds {
    every key in 0..64 { result.counter(key).streak == 0 }
  }

  check_settle_scans(settle_scans, max_scans: 1 << bits)
  (flips, is_short) = preset_for<bits>(settle_scans)
  Debouncer {
    accepted: 0,
    last_contacts: 0,
    counters: [0; bits],
    flips,
    is_short,
    are_streaks_saved: false,
    settle_scans,
    saved_streaks: [0; bits],
  }
}

// The settling time can be changed between any two scans, and applies from the next. Each key keeps
// its streak, so one that has already differed for that long changes state if it differs once more.
pub fn Debouncer.set_settle_scans<bits>(edit self, settle_scans: Int) fails BadSettlingTime {
  claim never panics
  claim terminates
  claim succeeds == (1 <= settle_scans <= 1 << bits)
  claim if fails BadSettlingTime { scans, max_scans: most } {
    scans == settle_scans and most == 1 << bits
  }

  claim if succeeds { @settle_scans() == settle_scans } else { identical(self, old self) }
  claim @accepted == old @accepted
  claim every key in 0..64 { @counter(key) == (old self).counter(key) }

  check_settle_scans(settle_scans, max_scans: 1 << bits)
  if not @are_streaks_saved {
    read_streaks(edit @saved_streaks, @counters, @flips, @bits_in_use(), @settle_scans)
    @are_streaks_saved = true
  }

  @settle_scans = settle_scans
  (@flips, @is_short) = preset_for<bits>(settle_scans)
  load_counters(edit @counters, @saved_streaks, @flips, settle_scans)
}

// The settling time that's in force.
pub fn Debouncer.settle_scans<bits>(self) -> Int { @settle_scans }

pub data BadSettlingTime { scans: Int, max_scans: Int }

BadSettlingTime is Shown {
  fn text(self) -> Text {
    "the settling time is {@scans} scans, but these counters allow 1 to {@max_scans}"
  }
}

fn check_settle_scans(scans: Int, max_scans: Int) fails BadSettlingTime {
  claim succeeds == (1 <= scans <= max_scans)

  if not (1 <= scans <= max_scans) { fail BadSettlingTime { scans, max_scans } }
}

type SettleScans = Int where it >= 1

// A settling time that fits in this many bits leaves the rest of a wider counter unused. Testing
// for that once is quicker than testing before each bit.
const short_bits = 3

// Returns the `flips` and `is_short` that a settling time needs.
fn preset_for<bits>(settle_scans: SettleScans) -> ([Mask; bits], Bool) {
  proved require settle_scans <= 1 << bits

  spec short = min(bits, short_bits)

  claim settle_scans == two_to(bits) - starting_value(result.0, bits)
  claim result.1 == (settle_scans <= 1 << short_bits)
  claim if result.1 {
    settle_scans == two_to(short) - starting_value(result.0, short)
  }

  // These are the starting value's bits, inverted.
  inverted = u64(settle_scans - 1)
  var flips: [Mask; bits] = [0; bits]
  for i in 0..bits {
    flips[i] = if ((inverted >> i) & 1) == 1 { -1 } else { 0 }
  }

  proof starting_value_is_complement(flips, inverted, bits)
  (flips, settle_scans <= 1 << short_bits)
}

fn Debouncer.bits_in_use<bits>(self) -> Int {
  if @is_short { min(bits, short_bits) } else { bits }
}

// Stands for a word of all zeros or all ones, in an eighth of the space.
type Mask = i8 where -1 <= it <= 0

inline fn widened(mask: Mask) -> u64 { u64.wrap(Int(mask)) }

// The claims above are written in terms of these definitions, which are never compiled.

// One key's ordinary counter. Its streak is how many scans in a row have differed from its state.
pub spec data Counter { is_down: Bool, streak: Int }

pub spec fn Counter.after(self, is_closed: Bool, settle_scans: Int) -> Counter {
  if is_closed == @is_down or @streak + 1 >= settle_scans {
    Counter { is_down: is_closed, streak: 0 }
  } else {
    Counter { is_down: @is_down, streak: @streak + 1 }
  }
}

// Reads one key's counter out of the words.
pub spec fn Debouncer.counter<bits>(self, key: Int) -> Counter {
  Counter { is_down: has_bit(@accepted, key), streak: @streak(key) }
}

spec fn Debouncer.streak<bits>(self, key: Int) -> Int {
  if has_bit(@last_contacts, key) == has_bit(@accepted, key) { return 0 }
  if @are_streaks_saved { value_of(@saved_streaks, key, bits) } else { @streak_in_counter(key) }
}

// As much of a key's streak as its counter holds.
spec fn Debouncer.streak_in_counter<bits>(self, key: Int) -> Int {
  if has_bit(@last_contacts, key) == has_bit(@accepted, key) { return 0 }
  counter_value(@counters, @flips, key, @bits_in_use()) - starting_value(@flips, @bits_in_use())
}

// Debounces sixty-four contacts at once, with vertical counters.
//
// Keys are passed as a word with a bit for each, in which 1 means closed, or down.

pub module

// Each key has a counter of `bits` bits, which allows a settling time of up to 2^bits scans.
//
// A counter starts at 2^bits - settle_scans, and goes up by one on each scan that differs from the
// key's accepted state. So it overflows just as the key settles, and the last carry says which keys
// change, with nothing to compare.
pub type Debouncer<bits> {
  // The keys that are down, after debouncing.
  pub readonly accepted: u64,
  // Word i has bit i of every key's starting value, so it's all ones or all zeros.
  start: [u64; bits],
  // Word i has bit i of every key's counter, XORed with `start`. That way clearing a key's bits
  // resets its counter, which takes one operation a word where reloading it would take three.
  counters: [u64; bits],
}

pub data BadSettlingTime { scans: Int, max_scans: Int }

BadSettlingTime is Shown {
  fn text(self) -> Text {
    "the settling time is {@scans} scans, but these counters allow 1 to {@max_scans}"
  }
}

// Starts with every key up. A key changes state once `settle_scans` scans in a row have differed
// from it, so 1 turns debouncing off.
pub fn Debouncer.new<bits>(settle_scans: Int) -> Debouncer<bits> fails BadSettlingTime {
  require bits < 63  // The longest settling time has to fit in an Int.

  max_scans = 1 << bits
  if not (1 <= settle_scans <= max_scans) {
    fail BadSettlingTime { scans: settle_scans, max_scans }
  }

  first = u64(max_scans - settle_scans)
  var start = [u64(0); bits]
  for i in 0..bits {
    start[i] = if ((first >> i) & 1) == 1 { u64.max_value() } else { 0 }
  }

  Debouncer { accepted: 0, start, counters: [0; bits] }
}

// Takes one scan of the contacts, and returns the keys that are now accepted as down.
pub inline fn Debouncer.scan<bits>(edit self, contacts: u64) -> u64 {
  differing = contacts ^ @accepted

  // Most scans of a real keyboard end here, which about halves the average time.
  if differing == 0 {
    @counters = [0; bits]
    return @accepted
  }

  // Adds one to every counter. Those of the keys that don't differ are reset below.
  var carry = u64.max_value()
  for i in 0..bits {
    stored = @counters[i]
    @counters[i] = stored ^ carry
    carry &= stored ^ @start[i]
  }

  still_counting = differing & ~carry
  for i in 0..bits { @counters[i] &= still_counting }
  @accepted ^= differing & carry
  @accepted
}

// The slow and obvious version that the tests compare the package with. It's written from SPEC.md
// and NOTES.md, and must share no code with the package.

// Sixty-four ordinary separate counters. The settling time can be changed between scans.
pub type Counters { pub settle_scans: Int, is_down: [Bool; 64], streaks: [Int; 64] }

pub fn Counters.new(settle_scans: Int) -> Counters {
  Counters { settle_scans, is_down: [false; 64], streaks: [0; 64] }
}

pub fn Counters.scan(edit self, contacts: u64) -> u64 {
  var accepted: u64 = 0
  for key in 0..64 {
    is_closed = ((contacts >> key) & 1) == 1
    @streaks[key] = if is_closed == @is_down[key] { 0 } else { @streaks[key] + 1 }
    if @streaks[key] >= @settle_scans {
      @is_down[key] = is_closed
      @streaks[key] = 0
    }

    if @is_down[key] { accepted |= u64(1) << key }
  }

  accepted
}

// The keys that have been down since all keys were last up, found by looking back through these
// accepted states.
pub fn stroke_so_far(history: [u64]) -> u64 {
  var chord: u64 = 0
  for keys_down in reverse history {
    if keys_down == 0 { break }
    chord |= keys_down
  }

  chord
}

// The chord that's due after the last of these accepted states.
pub fn chord_due(history: [u64]) -> u64? {
  if history.size < 2 or history.last() != 0 or history[history.size - 2] == 0 { return none }
  stroke_so_far(history[..history.size - 1])
}

// Either way of sending, with each key looked at by itself.
pub data Strokes {
  is_first_up: Bool = false,
  holdable: u64 = 0,
  is_down: [Bool; 64] = [false; 64],
  is_own: [Bool; 64] = [false; 64],
  is_leftover: [Bool; 64] = [false; 64],
}

pub fn Strokes.pending(self) -> u64 {
  if not @is_own.has(true) { return 0 }
  var chord: u64 = 0
  for key in 0..64 {
    is_held = @is_first_up and @is_leftover[key] and ((@holdable >> key) & 1) == 1
    if @is_own[key] or is_held { chord |= u64(1) << key }
  }

  chord
}

pub fn Strokes.scan(edit self, keys_down: u64) -> u64? {
  was_down = @is_down
  var is_own_key_up = false
  for key in 0..64 {
    @is_down[key] = ((keys_down >> key) & 1) == 1
    if @is_own[key] and not @is_down[key] { is_own_key_up = true }
  }

  has_ended = is_own_key_up and (@is_first_up or not @is_down.has(true))
  chord = if has_ended { some(@pending()) } else { none }
  for key in 0..64 {
    if has_ended and @is_own[key] {
      @is_own[key] = false
      @is_leftover[key] = was_down[key]
    }

    if not @is_down[key] { @is_leftover[key] = false }
    if @is_down[key] and not was_down[key] { @is_own[key] = true }
  }

  chord
}

// Gathers debounced keys into chords. A stroke begins when a key goes down, and ends when all keys
// are up again.

pub module

pub type Gatherer {
  // The keys of the stroke so far, or 0 between strokes.
  pub readonly pending: u64,
}

pub fn Gatherer.new() -> Gatherer {
  claim result.pending == 0

  Gatherer { pending: 0 }
}

// Takes the keys that are down now. If that ends a stroke, it returns the stroke's chord.
pub inline fn Gatherer.add(edit self, keys_down: u64) -> u64? {
  claim result == if keys_down == 0 and old @pending != 0 { some(old @pending) } else { none }
  claim @pending == if keys_down == 0 { 0 } else { old @pending | keys_down }

  // These two tests compile to a quicker scanning loop than a single condition does.
  if keys_down != 0 {
    @pending |= keys_down
    return none
  }

  if @pending == 0 { return none }
  replace(edit @pending, 0)
}

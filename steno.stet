// Turns scans of a stenotype's chattering contacts into clean chords.
//
// Scans and chords are words with a bit for each of sixty-four keys, in which 1 means closed, or
// down. Which bit stands for which key is up to the caller.

pub module

import ./chords { Gatherer }
import ./debounce { Debouncer }

pub type BadSettlingTime = debounce.BadSettlingTime

// Each key has a counter of `bits` bits, which allows a settling time of up to 2^bits scans. Fewer
// bits make a keyboard smaller, and can make a scan quicker.
pub type Keyboard<bits> { debouncer: Debouncer<bits>, gatherer: Gatherer }
  // The gatherer has already seen the keys that are down, so a quiet scan can skip it.
  claim @gatherer.pending == (@gatherer.pending | @debouncer.accepted)
  claim if @debouncer.accepted == 0 { @gatherer.pending == 0 }

// Starts with every key up. A key changes state once `settle_scans` scans in a row have differed
// from it, so 1 turns debouncing off.
pub fn Keyboard.new<bits>(settle_scans: Int) -> Keyboard<bits> fails BadSettlingTime {
  // The longest settling time has to fit in an Int. The second line stops an importer's release.
  require bits < 63
  proved require bits < 63

  claim never panics
  claim terminates
  claim succeeds == (1 <= settle_scans <= 1 << bits)
  claim if fails BadSettlingTime { scans, max_scans: most } {
    scans == settle_scans and most == 1 << bits
  }

  claim if succeeds {
    result.settle_scans() == settle_scans
      and result.keys_down() == 0
      and result.pending_chord() == 0
  }

  claim if succeeds {
    every key in 0..64 { result.counter(key).streak == 0 }
  }

  Keyboard { debouncer: Debouncer<bits>.new(settle_scans), gatherer: Gatherer.new() }
}

// Takes one scan of the contacts. If that ends a stroke, it returns the stroke's chord.
pub inline fn Keyboard.scan<bits>(edit self, contacts: u64) -> u64? {
  claim never allocates
  claim never panics
  claim terminates
  claim @settle_scans() == (old self).settle_scans()

  // Each key does what an ordinary counter of its own would.
  claim every key in 0..64 {
    @counter(key) == (old self).counter(key).after(has_bit(contacts, key), @settle_scans())
  }

  claim result
    == if @keys_down() == 0 and (old self).pending_chord() != 0 {
      some((old self).pending_chord())
    } else {
      none
    }

  claim @pending_chord()
    == if @keys_down() == 0 { 0 } else { (old self).pending_chord() | @keys_down() }

  // If every contact agrees with its key, no key can change, so there's nothing to gather.
  is_quiet = contacts == @debouncer.accepted
  keys_down = @debouncer.scan(contacts)
  if is_quiet { none } else { @gatherer.add(keys_down) }
}

// The keys that are down now, after debouncing.
pub fn Keyboard.keys_down<bits>(self) -> u64 { @debouncer.accepted }

// The keys of the stroke so far, including any that have been released, or 0 between strokes.
pub fn Keyboard.pending_chord<bits>(self) -> u64 { @gatherer.pending }

// These let a proof speak of the debouncer, and are never compiled.

pub spec fn Keyboard.settle_scans<bits>(self) -> Int { @debouncer.settle_scans() }

pub spec fn Keyboard.counter<bits>(self, key: Int) -> debounce.Counter { @debouncer.counter(key) }

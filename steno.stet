// Turns scans of a stenotype's chattering contacts into clean chords.
//
// Scans and chords are words with a bit for each of sixty-four keys, in which 1 means closed, or
// down. Which bit stands for which key is up to the caller.

pub module

import ./chords { Gatherer }
import ./debounce { Debouncer, max_bits }

pub type BadSettlingTime = debounce.BadSettlingTime
pub type Sending = chords.Sending

// Each key has a counter of `bits` bits, which allows a settling time of up to 2^bits scans. Fewer
// bits make a keyboard smaller, and can make a scan quicker.
pub type Keyboard<bits> {
  debouncer: Debouncer<bits>,
  gatherer: Gatherer,
  // This keeps the answer of `Gatherer.is_due`, so that a quiet scan needn't work it out.
  is_due: Bool,
}
  // The gatherer has already seen the keys that are down, so a quiet scan can skip it unless a
  // chord is due.
  claim @gatherer.down == @debouncer.accepted
  claim @is_due == chords.ends_stroke(@gatherer.sending, @gatherer.own, @debouncer.accepted)

// Starts with every key up, all-up sending and no holdable keys. A key changes state once
// `settle_scans` scans in a row have differed from it, so 1 turns debouncing off.
pub fn Keyboard.new<bits>(settle_scans: Int) -> Keyboard<bits> fails BadSettlingTime {
  // The second line stops an importer's release.
  require bits <= max_bits
  proved require bits <= max_bits

  claim never panics
  claim terminates
  claim succeeds == (1 <= settle_scans <= 1 << bits)
  claim if fails BadSettlingTime { scans, max_scans: most } {
    scans == settle_scans and most == 1 << bits
  }

  claim if succeeds {
    result.settle_scans() == settle_scans
      and result.keys_down() == 0
      and result.pending_chord() == 0
      and result.sending() == :all_up
      and result.holdable() == 0
  }

  claim if succeeds {
    every key in 0..64 { result.counter(key).streak == 0 }
  }

  Keyboard { debouncer: Debouncer<bits>.new(settle_scans), gatherer: Gatherer.new(), is_due: false }
}

// The settling time can be changed between any two scans, and applies from the next. A key that's
// part-way through settling keeps its streak. It refuses the same times as `new`.
pub fn Keyboard.set_settle_scans<bits>(edit self, settle_scans: Int) fails BadSettlingTime {
  claim never panics
  claim terminates
  claim succeeds == (1 <= settle_scans <= 1 << bits)
  claim if fails BadSettlingTime { scans, max_scans: most } {
    scans == settle_scans and most == 1 << bits
  }

  claim if succeeds { @settle_scans() == settle_scans } else { identical(self, old self) }
  claim @sending() == (old self).sending() and @holdable() == (old self).holdable()
  claim @keys_down() == (old self).keys_down() and @own_keys() == (old self).own_keys()
  claim @pending_chord() == (old self).pending_chord()
  claim every key in 0..64 { @counter(key) == (old self).counter(key) }

  @debouncer.set_settle_scans(settle_scans)
}

// The sending and the holdable keys can also be changed between any two scans. A change applies
// from the next scan, and the pending chord shows it at once.
pub fn Keyboard.set_sending<bits>(edit self, sending: Sending) {
  claim never panics
  claim @sending() == sending and @holdable() == (old self).holdable()
  claim @has_same_keys_as(old self)

  @gatherer.set_sending(sending)
  @is_due = @gatherer.is_due()
}

// Under first-up, a holdable key that stays down after its chord is in the following chords too.
pub fn Keyboard.set_holdable<bits>(edit self, keys: u64) {
  claim never panics
  claim @sending() == (old self).sending() and @holdable() == keys
  claim @has_same_keys_as(old self)

  @gatherer.set_holdable(keys)
}

// Takes one scan of the contacts. If that ends a stroke, it returns the stroke's chord.
pub inline fn Keyboard.scan<bits>(edit self, contacts: u64) -> u64? {
  claim never allocates
  claim never panics
  claim terminates
  claim @settle_scans() == (old self).settle_scans()
  claim @sending() == (old self).sending() and @holdable() == (old self).holdable()

  // Each key does what an ordinary counter of its own would.
  claim every key in 0..64 {
    @counter(key) == (old self).counter(key).after(has_bit(contacts, key), @settle_scans())
  }

  claim result
    == if chords.ends_stroke(@sending(), (old self).own_keys(), @keys_down()) {
      some((old self).pending_chord())
    } else {
      none
    }

  // A press on the scan that ends a stroke begins the next one.
  claim @own_keys()
    == (if result is none { (old self).own_keys() } else { 0 })
      | (@keys_down() & ~(old self).keys_down())

  // If every contact agrees with its key, no key can change, so there's nothing to gather.
  is_quiet = contacts == @debouncer.accepted
  keys_down = @debouncer.scan(contacts)
  if is_quiet and not @is_due { return none }
  @is_due = false
  @gatherer.add(keys_down)
}

// The keys that are down now, after debouncing.
pub fn Keyboard.keys_down<bits>(self) -> u64 { @debouncer.accepted }

// The chord that would come out if the next scan ended the stroke, or 0 between strokes.
pub fn Keyboard.pending_chord<bits>(self) -> u64 {
  claim result == chords.chord_so_far(@sending(), @holdable(), @own_keys(), @keys_down())

  @gatherer.pending
}

pub fn Keyboard.settle_scans<bits>(self) -> Int { @debouncer.settle_scans() }

pub fn Keyboard.sending<bits>(self) -> Sending { @gatherer.sending }

pub fn Keyboard.holdable<bits>(self) -> u64 { @gatherer.holdable }

// These let a proof speak of the debouncer and the gatherer, and are never compiled.

pub spec fn Keyboard.counter<bits>(self, key: Int) -> debounce.Counter { @debouncer.counter(key) }

pub spec fn Keyboard.own_keys<bits>(self) -> u64 { @gatherer.own }

// Whether two keyboards differ in nothing but their sending and their holdable keys.
pub spec fn Keyboard.has_same_keys_as<bits>(self, other: Keyboard<bits>) -> Bool {
  @settle_scans() == other.settle_scans()
    and @keys_down() == other.keys_down()
    and @own_keys() == other.own_keys()
    and every key in 0..64 { @counter(key) == other.counter(key) }
}

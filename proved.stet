// Rules about a whole history of scans. Each is about the last scan of any list, and so about every
// scan.
//
// Three functions each drive a real keyboard, and return a report that their claims are about. The
// rules' numbers are those in NOTES.md.
// - `follow_key` goes from contacts to keys, while any setting changes (rules 1 to 4).
// - `follow_chords` goes from keys to chords, while any setting changes (rules 5 to 7).
// - `follow_writer` goes straight from contacts to chords, while no setting changes.
//
// This file is only here for its proofs, and the package's users can't import it.
import ./chords
import ./debounce { Counter, max_bits }
import ./steno { Keyboard, Sending }

part proofs/proved

// One call by firmware that changes its settings whenever it likes.
pub type Step = scan(u64) | set_sending(Sending) | set_holdable(u64) | set_settle_scans(Int)

// From contacts to keys.

// What one key's ordinary counter holds after these scans, each under its own settling time.
spec fn counter_after(times: [Int], scans: [u64], key: Int) -> Counter {
  contacts = scans.last() else return Counter { is_down: false, streak: 0 }
  settle_scans = times.last() else return Counter { is_down: false, streak: 0 }
  before = counter_after(times[..times.size - 1], scans[..scans.size - 1], key)
  before.after(has_bit(contacts, key), settle_scans)
}

// Whether a key's contact read this way in each of the last `length` scans.
spec fn stayed(scans: [u64], length: Int, key: Int, is_closed: Bool) -> Bool {
  0 <= length <= scans.size
    and every at in scans.size - length..scans.size { has_bit(scans[at], key) == is_closed }
}

data KeyReport {
  // Each scan's contacts, and the settling time that had last been accepted before it.
  scans: List<u64>,
  times: List<Int>,
  // The keys that were down before the last scan, and at the end.
  before: u64,
  after: u64,
  // The settling time that was last accepted, and what the keyboard says that it is.
  chosen: Int,
  read_back: Int,
}

// Only the claims use `key`.
fn follow_key<bits>(settle_scans: Int, steps: [Step], key: Int) -> KeyReport {
  require 0 <= key < 64

  claim never panics
  claim succeeds == (1 <= settle_scans <= 1 << bits)

  // Rule 4: the time that's read back is the last one accepted, which the claims below go by too.
  claim if succeeds { result.read_back == result.chosen }

  // Rule 1: the key is where an ordinary counter of its own would have it.
  claim if succeeds {
    has_bit(result.after, key) == counter_after(result.times, result.scans, key).is_down
  }

  // Rule 2: a glitch never presses or releases it. This and the next don't mention the counter, so
  // they'd catch a slip in its definition.
  claim if succeeds and has_bit(result.before, key) != has_bit(result.after, key) {
    result.times.last() is some(time)
      and stayed(result.scans, time, key, has_bit(result.after, key))
  }

  // Rule 3: a steady contact always registers.
  claim if succeeds and result.times.last() is some(time) {
    not stayed(result.scans, time, key, not has_bit(result.after, key))
  }

  var keyboard = Keyboard<bits>.new(settle_scans), chosen = settle_scans
  var scans = List<u64>(), times = List<Int>(), before: u64 = 0
  for step in steps {
    invariant keyboard.settle_scans() == chosen and chosen >= 1
    invariant keyboard.counter(key) == counter_after(times, scans, key)
    invariant has_bit(before, key) == was_down_before_last(times, scans, key)

    match step {
      :scan(contacts) => {
        before = keyboard.keys_down()
        _ = keyboard.scan(contacts)
        scans.push(contacts)
        times.push(chosen)
      }
      :set_sending(sending) => keyboard.set_sending(sending)
      :set_holdable(keys) => keyboard.set_holdable(keys)
      :set_settle_scans(asked) => {
        keyboard.set_settle_scans(asked) catch _ { continue }
        chosen = asked
      }
    }
  }

  proof counter_follows_contact(times, scans, key)
  KeyReport {
    scans,
    times,
    before,
    after: keyboard.keys_down(),
    chosen,
    read_back: keyboard.settle_scans(),
  }
}

// From keys to chords.

data Settings { sending: Sending, holdable: u64 }

// What firmware had chosen before one scan, and what it saw after it.
data Seen { settings: Settings, keys_down: u64, chord: u64? }

spec fn down_after(history: [Seen]) -> u64 {
  seen = history.last() else return 0
  seen.keys_down
}

// The keys that have been pressed since the last chord, or on its scan.
spec fn unsent(history: [Seen]) -> u64 {
  seen = history.last() else return 0
  before = history[..history.size - 1]
  (if seen.chord is none { unsent(before) } else { 0 }) | (seen.keys_down & ~down_after(before))
}

// The keys that were in a chord, and have been down from before that chord's scan until now.
spec fn leftovers(history: [Seen]) -> u64 {
  seen = history.last() else return 0
  before = history[..history.size - 1]
  (leftovers(before) | ((seen.chord else 0) & down_after(before))) & seen.keys_down
}

// What would come out if the next scan ended the stroke.
spec fn next_chord(history: [Seen], settings: Settings) -> u64 {
  if unsent(history) == 0 or settings.sending == :all_up { return unsent(history) }
  unsent(history) | (leftovers(history) & settings.holdable)
}

// A chord comes out just when a stroke ends, and has just the keys that it should.
spec fn follows_the_rules(before: [Seen], seen: Seen) -> Bool {
  has_ended = (unsent(before) & ~seen.keys_down) != 0
    and (seen.settings.sending == :first_up or seen.keys_down == 0)
  seen.chord == if has_ended { some(next_chord(before, seen.settings)) } else { none }
}

// A chord has every press that's waiting, and at least one. So each press is sent as a press just
// once. Any other key in the chord is holdable, and has stayed down since an earlier one.
spec fn does_no_harm(before: [Seen], seen: Seen) -> Bool {
  chord = seen.chord else return true
  unsent(before) != 0
    and (unsent(before) & ~chord) == 0
    and (chord & ~unsent(before) & ~(seen.settings.holdable & leftovers(before))) == 0
}

data ChordsReport { history: List<Seen>, settings: Settings, pending: u64 }

fn follow_chords<bits>(settle_scans: Int, steps: [Step]) -> ChordsReport {
  claim never panics
  claim succeeds == (1 <= settle_scans <= 1 << bits)

  // The pending chord is what would come out if the next scan ended the stroke.
  claim if succeeds {
    result.pending == next_chord(result.history, result.settings)
  }

  // Rules 5 and 6: when a chord comes out, and which keys it has.
  claim if succeeds and result.history.last() is some(seen) {
    follows_the_rules(result.history[..result.history.size - 1], seen)
  }

  // Rule 7: no press is lost or sent twice.
  claim if succeeds and result.history.last() is some(seen) {
    does_no_harm(result.history[..result.history.size - 1], seen)
  }

  // Rule 7 too: no press is still waiting once all keys are up.
  claim if succeeds and down_after(result.history) == 0 { unsent(result.history) == 0 }

  var keyboard = Keyboard<bits>.new(settle_scans), history = List<Seen>()
  var settings = Settings { sending: :all_up, holdable: 0 }
  for step in steps {
    invariant keyboard.sending() == settings.sending and keyboard.holdable() == settings.holdable
    invariant keyboard.keys_down() == down_after(history) and keyboard.own_keys() == unsent(history)

    // The last scan kept the rules, and each key that's down is either unsent or a leftover.
    invariant is_sound(history)

    match step {
      :scan(contacts) => {
        chord = keyboard.scan(contacts)
        seen = Seen { settings, keys_down: keyboard.keys_down(), chord }
        proof scan_keeps_history_sound(history, seen)
        history.push(seen)
      }
      :set_sending(sending) => {
        keyboard.set_sending(sending)
        settings.sending = sending
      }
      :set_holdable(keys) => {
        keyboard.set_holdable(keys)
        settings.holdable = keys
      }
      :set_settle_scans(asked) => keyboard.set_settle_scans(asked) catch _ {}
    }
  }

  ChordsReport { history, settings, pending: keyboard.pending_chord() }
}

// Straight from contacts to chords.

data WriterReport {
  // The index of the first scan after the previous chord.
  start: Int,
  // What the last scan returned, and what was left pending.
  chord: u64?,
  pending: u64,
}

// Whether a key's contact had been closed for the whole settling time, at any scan from `start` on.
spec fn was_held(settle_scans: Int, scans: [u64], start: Int, key: Int) -> Bool {
  if scans.size == 0 or scans.size <= start { return false }
  stayed(scans, settle_scans, key, true)
    or was_held(settle_scans, scans[..scans.size - 1], start, key)
}

spec fn ends_at_rest(settle_scans: Int, scans: [u64]) -> Bool {
  0 <= settle_scans <= scans.size
    and every at in scans.size - settle_scans..scans.size { scans[at] == 0 }
}

// What must never happen to a writer. These claims go straight from the contacts to the chords, so
// they don't depend on what the keyboard says about the keys that are down.
fn follow_writer<bits>(settle_scans: Int, scans: [u64], key: Int) -> WriterReport {
  require 0 <= key < 64

  claim never panics
  claim succeeds == (1 <= settle_scans <= 1 << bits)

  // No key that was held is missing from its chord, and no other key is in it.
  claim if succeeds {
    has_bit(result.chord else result.pending, key)
      == was_held(settle_scans, scans, result.start, key)
  }

  // No chord is empty, or leaves keys behind for the next one.
  claim if succeeds and result.chord is some(keys) { keys != 0 and result.pending == 0 }

  // No chord is held back once the writer has let go.
  claim if succeeds and ends_at_rest(settle_scans, scans) { result.pending == 0 }

  var keyboard = Keyboard<bits>.new(settle_scans), start = 0, chord: u64? = none
  spec var times: [Int] = []
  for at, contacts in scans {
    invariant times.size == at and every time in times { time == settle_scans }
    invariant every each_key in 0..64 {
      keyboard.counter(each_key) == counter_after(times, scans[..at], each_key)
    }

    invariant has_stayed_all_up(keyboard)
    invariant 0 <= start <= at
    invariant if chord is some(keys) { keys != 0 and keyboard.pending_chord() == 0 }
    invariant has_bit(chord else keyboard.pending_chord(), key)
      == was_held(settle_scans, scans[..at], start, key)

    if chord is not none { start = at }
    chord = keyboard.scan(contacts)
    spec times = times + [settle_scans]
    proof counter_follows_contact(times, scans[..at + 1], key)
  }

  proof rest_releases_every_key(settle_scans, times, scans, keyboard.keys_down())
  WriterReport { start, chord, pending: keyboard.pending_chord() }
}

// A generic function is proved for the sizes that it's called with, and this calls each with every
// width up to `bits`.
fn follow_at_widths_up_to<bits>(scans: [u64], steps: [Step]) {
  _ = follow_key<bits>(1, steps, 0)
  _ = follow_chords<bits>(1, steps)
  _ = follow_writer<bits>(1, scans, 0)
  if bits > 0 { follow_at_widths_up_to<bits - 1>(scans, steps) }
}

pub fn follow_at_every_width(scans: [u64], steps: [Step]) {
  follow_at_widths_up_to<max_bits>(scans, steps)
}

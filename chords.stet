// Gathers debounced keys into chords.
//
// A stroke begins with a press, and its own keys are those pressed during it. A key that's still
// down after its chord was sent is a leftover, until it comes up.

pub module

// A stroke ends when every key is up, or else as soon as one of its own keys is.
pub type Sending = all_up | first_up

pub type Gatherer {
  pub readonly sending: Sending,
  // Under first-up, these keys join each chord while they're leftovers.
  pub readonly holdable: u64,
  // The keys that `add` was last given. Those that aren't in `own` are leftovers.
  pub readonly down: u64,
  // The stroke's own keys, or 0 between strokes.
  pub readonly own: u64,
  // The chord that would come out if the next scan ended the stroke, or 0 between strokes.
  pub readonly pending: u64,
}
  claim @pending == chord_so_far(@sending, @holdable, @own, @down)
  claim if @down == 0 { @own == 0 }

// Starts with every key up, all-up sending and no holdable keys.
pub fn Gatherer.new() -> Gatherer {
  claim result.sending == :all_up and result.holdable == 0
  claim result.down == 0 and result.own == 0 and result.pending == 0

  Gatherer { sending: :all_up, holdable: 0, down: 0, own: 0, pending: 0 }
}

// Either setting can be changed at any time. It applies from the next call of `add`, and `pending`
// shows it at once.
pub fn Gatherer.set_sending(edit self, sending: Sending) {
  claim @sending == sending and @holdable == old @holdable
  claim @down == old @down and @own == old @own

  @sending = sending
  @pending = with_held_keys(sending, @own, @down & @holdable)
}

pub fn Gatherer.set_holdable(edit self, keys: u64) {
  claim @sending == old @sending and @holdable == keys
  claim @down == old @down and @own == old @own

  @holdable = keys
  @pending = with_held_keys(@sending, @own, @down & keys)
}

// Takes the keys that are down now. If that ends a stroke, it returns the stroke's chord.
pub inline fn Gatherer.add(edit self, keys_down: u64) -> u64? {
  claim @sending == old @sending and @holdable == old @holdable and @down == keys_down
  claim result == if ends_stroke(@sending, old @own, keys_down) { some(old @pending) } else { none }

  // A press on the scan that ends a stroke begins the next one.
  claim @own == (if result is none { old @own } else { 0 }) | (keys_down & ~(old @down))

  pressed = keys_down & ~replace(edit @down, keys_down)

  // Other shapes of this compile to a slower all-up scan, so run the benchmarks if you change it.
  var chord: u64 = 0
  if @sending == :first_up {
    if ends_first_up_stroke(@own, keys_down) { (chord, @own) = (@pending, 0) }
    @own |= pressed
    @pending = with_held_keys(@sending, @own, keys_down & @holdable)
  } else if keys_down != 0 {
    @own |= pressed
    @pending = @own
    return none
  } else {
    @own = 0
    chord = replace(edit @pending, 0)
  }

  if chord == 0 { none } else { some(chord) }
}

// Whether the next call of `add` would end the stroke even if no key moved, as it can after a
// change to first-up.
internal fn Gatherer.is_due(self) -> Bool {
  claim result == ends_stroke(@sending, @own, @down)

  @sending == :first_up and ends_first_up_stroke(@own, @down)
}

inline fn ends_first_up_stroke(own: u64, keys_down: u64) -> Bool { (own & ~keys_down) != 0 }

inline fn with_held_keys(sending: Sending, own: u64, held: u64) -> u64 {
  if sending == :first_up and own != 0 { own | held } else { own }
}

// The claims above are written in terms of these definitions, which are never compiled.

pub spec fn ends_stroke(sending: Sending, own: u64, keys_down: u64) -> Bool {
  match sending {
    :all_up => own != 0 and keys_down == 0
    :first_up => (own & keys_down) != own
  }
}

pub spec fn chord_so_far(sending: Sending, holdable: u64, own: u64, keys_down: u64) -> u64 {
  leftovers = keys_down & ~own
  if own == 0 or sending == :all_up { own } else { own | (leftovers & holdable) }
}

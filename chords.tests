fn chord_after_each(states: [u64]) -> List<u64?> {
  var gatherer = Gatherer.new()
  states.map(keys_down => gatherer.add(keys_down))
}

test chord_after_each {
  // An idle keyboard makes no chord, and a stroke makes just one.
  [0, 1, 0, 0] => [none, none, 1, none]
  // A key that's released early is still in the chord.
  [1, 3, 2, 0] => [none, none, none, 3]
  // One key takes over from another on the same scan.
  [1, 2, 0]    => [none, none, 3]
  // A key is pressed twice while another is held.
  [3, 2, 3, 0] => [none, none, none, 3]
  // Nothing is left over for the next stroke.
  [1, 0, 2, 0] => [none, 1, none, 2]
  // The same chord twice is two chords.
  [5, 0, 5, 0] => [none, 5, none, 5]
}

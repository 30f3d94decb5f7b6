fn chord_after_each(sending: Sending, holdable: u64, states: [u64]) -> List<u64?> {
  var gatherer = Gatherer.new()
  gatherer.set_sending(sending)
  gatherer.set_holdable(holdable)
  states.map(keys_down => gatherer.add(keys_down))
}

test chord_after_each {
  // An idle keyboard makes no chord, and a stroke makes just one.
  :all_up, 0, [0, 1, 0, 0]         => [none, none, 1, none]
  // A key that's released early is still in the chord.
  :all_up, 0, [1, 3, 2, 0]         => [none, none, none, 3]
  // One key takes over from another on the same scan.
  :all_up, 0, [1, 2, 0]            => [none, none, 3]
  // A key is pressed twice while another is held.
  :all_up, 0, [3, 2, 3, 0]         => [none, none, none, 3]
  // Nothing is left over for the next stroke.
  :all_up, 0, [1, 0, 2, 0]         => [none, 1, none, 2]
  // The same chord twice is two chords.
  :all_up, 0, [5, 0, 5, 0]         => [none, 5, none, 5]
  // The first release sends the chord, and the leftover sends nothing.
  :first_up, 0, [1, 3, 2, 0]       => [none, none, 3, none]
  // A press on the ending scan begins the next stroke.
  :first_up, 0, [1, 2, 0]          => [none, 1, 2]
  // A leftover that comes up doesn't end the next stroke.
  :first_up, 0, [3, 2, 6, 4, 0]    => [none, 3, none, none, 4]
  // Pressing it again is a new press.
  :first_up, 0, [3, 2, 6, 4, 6, 0] => [none, 3, none, none, none, 6]
  // A leftover joins a chord only if it's holdable.
  :first_up, 2, [7, 6, 14, 6]      => [none, 7, none, 10]
  // It can come up on the ending scan, but no sooner.
  :first_up, 2, [3, 2, 6, 0]       => [none, 3, none, 6]
  :first_up, 2, [3, 2, 6, 4, 0]    => [none, 3, none, none, 4]
  // A holdable key that lands on the ending scan isn't a leftover.
  :first_up, 2, [1, 2, 0]          => [none, 1, 2]
}

test "a new gatherer is all-up, with no holdable keys" {
  gatherer = Gatherer.new()
  expect gatherer.sending == :all_up and gatherer.holdable == 0
}

test "the pending chord shows each change of setting at once" {
  var gatherer = Gatherer.new()
  gatherer.set_sending(:first_up)
  expect gatherer.add(3) is none and gatherer.add(1) == 3
  gatherer.set_holdable(1)
  expect gatherer.pending == 0
  expect gatherer.add(5) is none and gatherer.pending == 5
  gatherer.set_holdable(0)
  expect gatherer.pending == 4
  gatherer.set_holdable(1)
  expect gatherer.pending == 5
  gatherer.set_sending(:all_up)
  expect gatherer.pending == 4
  gatherer.set_sending(:first_up)
  expect gatherer.pending == 5 and gatherer.add(1) == 5
}

// A stroke whose second and third keys came up under all-up.
fn changed_after_releases() -> Gatherer {
  var gatherer = Gatherer.new()
  expect gatherer.add(7) is none and gatherer.add(1) is none
  gatherer.set_sending(:first_up)
  gatherer
}

test "a key that's pressed again as its stroke ends is in the next chord too" {
  var gatherer = changed_after_releases()
  expect gatherer.add(3) == 7 and gatherer.add(0) == 2
}

test "a stroke goes on after a change to first-up if all of its keys are down again" {
  var gatherer = changed_after_releases()
  expect gatherer.add(7) is none and gatherer.add(0) == 7
}

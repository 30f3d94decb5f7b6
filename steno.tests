import random
import ./harness { Pair }
import ./proved { Step }
import ./stenotype { Stenotype, Timing }

// Each chord, after the index of the scan that delivered it.
fn deliveries(settle_scans: Int, scans: [u64]) -> List<(Int, u64)> {
  var keyboard = Keyboard<2>.new(settle_scans), delivered = List<(Int, u64)>()
  for now, contacts in scans {
    if keyboard.scan(contacts) is some(chord) { delivered.push((now, chord)) }
  }

  delivered
}

test deliveries {
  // A key chatters as it closes and as it opens.
  2, [1, 0, 1, 1, 0, 1, 0, 0, 1, 0, 0] => [(7, 1)]
  // A glitch makes no chord, and doesn't join one.
  2, [4, 0, 1, 5, 1, 0, 0]             => [(6, 1)]
  // A dropout doesn't split a stroke.
  2, [3, 3, 0, 3, 3, 0, 0]             => [(6, 3)]
  // A contact that hasn't settled when the stroke ends belongs to the next one.
  2, [1, 1, 0, 2, 2, 0, 0]             => [(3, 1), (6, 2)]
  // If it settles on that very scan, the stroke goes on.
  2, [1, 1, 2, 2, 0, 0]                => [(5, 3)]
  // A stuck key holds the chord back.
  2, [3, 3, 1, 1, 1, 1]                => []
  // Once it lets go, the strokes that it held back are one chord, and it's in there too.
  2, [3, 3, 1, 1, 5, 5, 1, 1, 0, 0]    => [(9, 7)]
}

test "a stroke can be watched as it builds up" {
  var keyboard = Keyboard<0>.new(1)
  expect keyboard.scan(3) is none and keyboard.scan(6) is none
  expect keyboard.keys_down() == 6 and keyboard.pending_chord() == 7
  expect keyboard.scan(0) == 7
  expect keyboard.keys_down() == 0 and keyboard.pending_chord() == 0
}

const key_names = "ABCD"

fn keys(names: Str) -> u64 {
  var word: u64 = 0
  for key, name in key_names.bytes {
    if names.has(name) { word |= u64(1) << key }
  }

  word
}

fn names_of(word: u64) -> Text {
  expect word < 16
  var names = ""
  for key, name in key_names.bytes {
    if ((word >> key) & 1) == 1 { names.push(name) }
  }

  if word == 0 { "-" } else { names }
}

// What each scan returned, and the pending chord after it.
data Played { chords: Text, pending: Text }

// Each word has the contacts that are closed on one scan. Here and in the result, "-" means none.
fn play<bits>(edit keyboard: Keyboard<bits>, scans: Str) -> Played {
  var sent = List<Text>(), pending = List<Text>()
  for contacts in scans.words() {
    chord = keyboard.scan(keys(contacts))
    expect chord != 0
    sent.push(names_of(chord else 0))
    pending.push(names_of(keyboard.pending_chord()))
  }

  Played { chords: sent.join(" "), pending: pending.join(" ") }
}

fn keyboard_with(sending: Sending, holdable: Str, settle_scans: Int = 1) -> Keyboard<2> {
  var keyboard = Keyboard<2>.new(settle_scans)
  keyboard.set_sending(sending)
  keyboard.set_holdable(keys(holdable))
  keyboard
}

fn chords_sent(sending: Sending, holdable: Str, settle_scans: Int, scans: Str) -> Text {
  var keyboard = keyboard_with(sending, holdable, settle_scans)
  play(edit keyboard, scans).chords
}

test chords_sent {
  // A roll.
  :first_up, "", 1, "A AB B BC CD D -"         => "- - AB - - CD -"
  :all_up, "", 1, "A AB B BC CD D -"           => "- - - - - - ABCD"
  // A release and a press together.
  :first_up, "", 1, "A B -"                    => "- A B"
  :all_up, "", 1, "A B -"                      => "- - AB"
  // A held key.
  :first_up, "A", 1, "AB A AC A AD -"          => "- AB - AC - AD"
  :first_up, "", 1, "AB A AC A AD -"           => "- AB - C - D"
  // A held key that's let go early.
  :first_up, "A", 1, "AB A AC C -"             => "- AB - - C"
  // D is stuck from power-on.
  :first_up, "", 1, "D AD D BD D CD D -"       => "- - AD - B - C -"
  :all_up, "", 1, "D AD D BD D CD D -"         => "- - - - - - - ABCD"
  // A glitch.
  :first_up, "", 2, "AB AB A AB AB A A A - -"  => "- - - - - - AB - - -"
  // A held key's glitch doesn't take it out of the chord, and another's doesn't put that one in.
  :first_up, "AD", 2, "AB AB A A AC AC CD A A" => "- - - AB - - - - AC"
}

fn first_up_pending(holdable: Str, scans: Str) -> Text {
  var keyboard = keyboard_with(:first_up, holdable)
  play(edit keyboard, scans).pending
}

test first_up_pending {
  "", "A AB B BC CD D -" => "A AB - C CD - -"
  "A", "AB A AC A AD -"  => "AB - AC - AD -"
  "A", "AB A AC C -"     => "AB - AC C -"
}

test "a new keyboard is all-up with no holdable keys, until others are chosen" {
  var keyboard = Keyboard<2>.new(1)
  expect keyboard.sending() == :all_up and keyboard.holdable() == 0
  keyboard.set_sending(:first_up)
  keyboard.set_holdable(5)
  expect keyboard.sending() == :first_up and keyboard.holdable() == 5
}

test "after a change to all-up, a leftover holds a stroke open but joins no chord" {
  (scans, sent) = each(("AC A -", "- - C"), ("A -", "- -"))
  var keyboard = keyboard_with(:first_up, "A")
  expect play(edit keyboard, "AB A").chords == "- AB"
  keyboard.set_sending(:all_up)
  expect play(edit keyboard, scans).chords == sent
}

test "after a change to first-up, a stroke with a key up ends though no contact moves" {
  var keyboard = Keyboard<2>.new(1)
  expect play(edit keyboard, "AB A").chords == "- -"
  keyboard.set_sending(:first_up)
  expect play(edit keyboard, "A -").chords == "AB -"
}

test "a change that's undone before the next scan ends no stroke" {
  var keyboard = Keyboard<2>.new(1)
  expect play(edit keyboard, "AB A").chords == "- -"
  keyboard.set_sending(:first_up)
  keyboard.set_sending(:all_up)
  expect play(edit keyboard, "A -").chords == "- AB"
}

test "a change disturbs no key that's settling" {
  var keyboard = Keyboard<2>.new(3)
  expect play(edit keyboard, "AB AB").pending == "- -"
  keyboard.set_sending(:first_up)
  expect play(edit keyboard, "AB A A").pending == "AB AB AB"
  keyboard.set_holdable(keys("A"))
  expect play(edit keyboard, "A").chords == "AB"
}

test "a bad settling time is refused" {
  expect Keyboard<2>.new(0) fails BadSettlingTime { scans: 0, max_scans: 4 }
  expect Keyboard<2>.new(5) fails BadSettlingTime { scans: 5, max_scans: 4 }
}

test "the settling time can be made longer" {
  var keyboard = Keyboard<3>.new(2)
  expect play(edit keyboard, "A A - -").chords == "- - - A" and keyboard.settle_scans() == 2
  keyboard.set_settle_scans(3)
  expect keyboard.settle_scans() == 3
  expect play(edit keyboard, "B B - B B B - - -").chords == "- - - - - - - - B"
}

test "the settling time can be made shorter" {
  var keyboard = Keyboard<3>.new(3)
  expect play(edit keyboard, "A A A - - -").chords == "- - - - - A"
  keyboard.set_settle_scans(1)
  expect play(edit keyboard, "B -").chords == "- B"
}

test "a stroke goes on through a change of settling time" {
  var keyboard = Keyboard<3>.new(2)
  expect play(edit keyboard, "A A").chords == "- -"
  keyboard.set_settle_scans(3)
  expect keyboard.keys_down() == keys("A") and keyboard.pending_chord() == keys("A")
  expect play(edit keyboard, "AB AB AB - - -").chords == "- - - - - AB"
}

test "a held key stays a leftover through a change of settling time" {
  var keyboard = Keyboard<3>.new(1)
  keyboard.set_sending(:first_up)
  keyboard.set_holdable(keys("A"))
  expect play(edit keyboard, "AB A").chords == "- AB"
  keyboard.set_settle_scans(2)
  expect play(edit keyboard, "AC AC A A - -").chords == "- - - AC - -"
}

test "a refused settling time leaves the last one in force" {
  var keyboard = Keyboard<3>.new(2)
  for asked in [0, -1, 9] {
    expect keyboard.set_settle_scans(asked) fails BadSettlingTime { scans, max_scans: 8 }
      and scans == asked

    expect keyboard.settle_scans() == 2
  }

  expect play(edit keyboard, "A A - -").chords == "- - - A"
  keyboard.set_settle_scans(8)
  expect keyboard.settle_scans() == 8
}

test "a change can use the counters' whole range, whatever time they began with" {
  var keyboard = Keyboard<6>.new(5)
  for scans in [64, 5] {
    keyboard.set_settle_scans(scans)
    stroke = "A ".repeat(scans) + "- ".repeat(scans)
    expect play(edit keyboard, stroke).chords == "- ".repeat(2 * scans - 1) + "A"
  }
}

test "a release that has outlasted a shorter time ends its stroke on the next scan" {
  var keyboard = Keyboard<3>.new(4)
  expect play(edit keyboard, "A A A A - - -").chords == "- - - - - - -"
  keyboard.set_settle_scans(2)
  expect keyboard.keys_down() == keys("A") and keyboard.pending_chord() == keys("A")
  expect play(edit keyboard, "- -").chords == "A -"
}

test "a key still settles if firmware sets the same time before every scan" {
  var keyboard = Keyboard<3>.new(3)
  for contacts in "A A A - -".words() {
    expect play(edit keyboard, contacts).chords == "-"
    keyboard.set_settle_scans(3)
  }

  expect play(edit keyboard, "-").chords == "A"
}

test "a chord that's due after a change to first-up outlasts a change of settling time" {
  var keyboard = Keyboard<3>.new(1)
  expect play(edit keyboard, "AB A").chords == "- -"
  keyboard.set_sending(:first_up)
  keyboard.set_settle_scans(2)
  expect play(edit keyboard, "A").chords == "AB"
}

type SettleScans = Int where 1 <= it <= 8
type RunLength = Int where 1 <= it <= 10

// Some scans in a row that are all the same. None means that every contact is open, which has to be
// common for strokes to end.
data Run { contacts: u64?, scans: RunLength }

test "keys and chords match the plain version" (settle_scans: SettleScans, runs: List<Run>) {
  var pair = Pair<3>.new(settle_scans)
  for run in runs {
    for _ in 0..run.scans { pair.follow(:scan(run.contacts else 0)) }
  }
}

fn typing(seed: u64, scans_per_ms: Size) -> List<u64> {
  timing = Timing {
    roll_scans: 12 * scans_per_ms,
    bounce_scans: 4 * scans_per_ms,
    hold_scans: 10 * scans_per_ms,
    rest_scans: 10 * scans_per_ms,
    glitch_scans: 3 * scans_per_ms,
  }

  var machine = Stenotype.new(seed, timing), scans = List<u64>()
  for chord in [0x8000_0000_0000_0001, seed] {
    machine.strike(chord, contacts => scans.push(contacts))
  }

  scans
}

// The shorter settling times let some chatter and glitches through.
test "simulated typing matches the plain version, scan for scan" (seed: u64) {
  var slow = Pair<3>.new(1 + Int(seed % 8)), fast = Pair<6>.new(1 + Int(seed % 40))
  for contacts in typing(seed, scans_per_ms: 1) { slow.follow(:scan(contacts)) }
  for contacts in typing(seed, scans_per_ms: 8) { fast.follow(:scan(contacts)) }
}

fn follow_every_history(pair: Pair<2>, steps: [Step], length: Int) {
  if length == 0 { return }
  for step in steps {
    var next = copy pair
    next.follow(step)
    follow_every_history(next, steps, length - 1)
  }
}

test "every history of two contacts and the settings, over five steps, matches the plain version" {
  // The two contacts are the word's first and last.
  last: u64 = 1 << 63
  var pair = Pair<2>.new(1)
  pair.follow(:set_holdable(each(0, last)))
  steps: List<Step> = [
    :scan(0),
    :scan(1),
    :scan(last),
    :scan(last + 1),
    :set_sending(:all_up),
    :set_sending(:first_up),
    :set_holdable(1),
  ]

  follow_every_history(pair, steps, 5)
}

test "so does every history of one contact and the settling time, over six steps" {
  steps: List<Step> = [
    :scan(0),
    :scan(1),
    :set_settle_scans(1),
    :set_settle_scans(2),
    :set_settle_scans(4),
    :set_settle_scans(5),
  ]

  follow_every_history(Pair<2>.new(3), steps, 6)
}

// Only a few contacts move, or strokes would hardly ever share keys or end with all of them up.
test "busy contacts match the plain version while the settings change" (seed: u64) {
  chance_of_new_time = each(0.0, 0.2)
  var rng = random.new(seed), pair = Pair<2>.new(1 + Int(seed % 4)), contacts: u64 = 0
  moving = List.filled_by(4, _ => u64(1) << rng.below(64))
  for _ in 0..400 {
    if rng.chance(0.1) { pair.follow(:set_sending(Sending.all[rng.below(2)])) }
    if rng.chance(0.1) { pair.follow(:set_holdable(rng.next())) }
    while rng.chance(chance_of_new_time) { pair.follow(:set_settle_scans(rng.between(0, 5))) }
    for key in moving {
      if rng.chance(0.2) { contacts ^= key }
    }

    pair.follow(:scan(contacts))
  }
}

test "so does any list of steps" (steps: List<Step>) {
  var pair = Pair<2>.new(each(1, 2))
  for step in steps { pair.follow(step) }
}

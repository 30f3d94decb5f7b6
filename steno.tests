// The cases are grouped by rule, and written as scripts for `play`, which harness.tests explains.
import random
import ./harness { Pair, play }
import ./proved { Step }
import ./stenotype { Stenotype, Timing }

// A new keyboard, and its settings.

test "a new keyboard is all-up with no holdable keys, until others are chosen" {
  var keyboard = Keyboard<2>.new(1)
  expect keyboard.sending() == :all_up and keyboard.holdable() == 0
  keyboard.set_sending(:first_up)
  keyboard.set_holdable(5)
  expect keyboard.sending() == :first_up and keyboard.holdable() == 5
}

test "a bad settling time is refused" {
  expect Keyboard<2>.new(0) fails BadSettlingTime { scans: 0, max_scans: 4 }
  expect Keyboard<2>.new(5) fails BadSettlingTime { scans: 5, max_scans: 4 }
}

// A glitch never presses or releases a key.

test "a key that chatters as it closes and opens makes one chord" {
  expect play<2>(2, "A - A A - A - - A - -").chords == "A on 8"
}

test "a glitch makes no chord, and puts no key in one" {
  expect play<2>(2, "C - A AC A - -").chords == "A on 7"
}

test "a dropout doesn't end a stroke" {
  expect play<2>(2, "AB AB - AB AB - -").chords == "AB on 7"
  expect play<2>(2, "first_up AB AB A AB AB A A A - -").chords == "AB on 7"
}

test "a held key's glitch doesn't take it out of a chord, and another's doesn't put that one in" {
  expect play<2>(2, "first_up hold=AD AB AB A A AC AC CD A A").chords == "AB on 4, AC on 9"
}

// But a glitch restarts its key's streak, which can change the chords.

test "a glitch can merge two strokes" {
  expect play<2>(3, "A A A - - - B B B B - - -").chords == "A on 6, B on 13"
  expect play<2>(3, "A A A - - A B B B B - - -").chords == "AB on 13"
}

test "a glitch can split a stroke" {
  expect play<2>(3, "A A A AB B B B B B - - -").chords == "AB on 12"
  expect play<2>(3, "A A A AB B - B B B - - -").chords == "A on 7, B on 12"
}

test "a glitch can lose a short tap" {
  expect play<2>(3, "A A A A A - - -").chords == "A on 8"
  expect play<2>(3, "A A - A A - - -").chords == ""
}

// A stroke ends when every key is up, or under first-up when one of its own keys is.

test "a contact that hasn't settled when the stroke ends belongs to the next one" {
  expect play<2>(2, "A A - B B - -").chords == "A on 4, B on 7"
}

test "a release and a press on one scan carry on an all-up stroke, and begin a first-up one" {
  expect play<2>(2, "A A B B - -").chords == "AB on 6"
  expect play<2>(1, "all_up A B -").chords == "AB on 3"
  expect play<2>(1, "first_up A B -").chords == "A on 2, B on 3"
}

test "strokes that overlap are one chord under all-up, and stay apart under first-up" {
  expect play<2>(1, "all_up A AB B BC CD D -").chords == "ABCD on 7"
  expect play<2>(1, "first_up A AB B BC CD D -").chords == "AB on 3, CD on 6"
}

test "under first-up, an early lift splits a stroke" {
  expect play<2>(1, "first_up A AB B BC C -").chords == "AB on 3, C on 6"
}

test "under first-up, an early landing joins a stroke" {
  expect play<2>(1, "first_up AB ABC C -").chords == "ABC on 3"
}

test "a stuck key holds back every all-up stroke, and is in their one chord when it lifts" {
  expect play<2>(2, "AB AB A A A A").chords == ""
  expect play<2>(2, "AB AB A A AC AC A A - -").chords == "ABC on 10"
  expect play<2>(1, "all_up D AD D BD D CD D -").chords == "ABCD on 8"
}

test "under first-up, a key that's stuck from power-on is in just the first chord" {
  expect play<2>(1, "first_up D AD D BD D CD D -").chords == "AD on 3, B on 5, C on 7"
}

// A chord has its stroke's own keys, and under first-up the holdable leftovers.

test "a leftover is in later chords only if it's holdable" {
  expect play<2>(1, "first_up hold=A AB A AC A AD -").chords == "AB on 2, AC on 4, AD on 6"
  expect play<2>(1, "first_up AB A AC A AD -").chords == "AB on 2, C on 4, D on 6"
}

test "a held key that's let go early isn't in the chord" {
  expect play<2>(1, "first_up hold=A AB A AC C -").chords == "AB on 2, C on 5"
}

test "a stroke can be watched as it builds up" {
  played = play<0>(1, "AB BC -")
  expect played.down == "AB BC -" and played.pending == "AB ABC -" and played.chords == "ABC on 3"
}

test "under first-up, the pending chord has held keys, and no other leftovers" {
  expect play<2>(1, "first_up A AB B BC CD D -").pending == "- A AB - C CD - -"
  expect play<2>(1, "first_up hold=A AB A AC A AD -").pending == "- - AB - AC - AD -"
  expect play<2>(1, "first_up hold=A AB A AC C -").pending == "- - AB - AC C -"
}

// A change of sending or of holdable keys applies from the next scan.

test "after a change to all-up, a leftover holds a stroke open but joins no chord" {
  expect play<2>(1, "first_up hold=A AB A all_up AC A -").chords == "AB on 2, C on 5"
  expect play<2>(1, "first_up hold=A AB A all_up A -").chords == "AB on 2"
}

test "after a change to first-up, a stroke with a key up ends though no contact moves" {
  expect play<2>(1, "AB A first_up A -").chords == "AB on 3"
}

test "a change that's undone before the next scan ends no stroke" {
  expect play<2>(1, "AB A first_up all_up A -").chords == "AB on 4"
}

test "a change disturbs no key that's settling" {
  played = play<2>(3, "AB AB first_up AB A A hold=A A")
  expect played.pending == "- - - AB AB AB AB -" and played.chords == "AB on 6"
}

// Each scan goes by the last settling time that was accepted, and by each key's whole streak.

test "the settling time can be made longer" {
  expect play<3>(2, "A A - - settle=3 B B - B B B - - -").chords == "A on 4, B on 13"
}

test "the settling time can be made shorter" {
  expect play<3>(3, "A A A - - - settle=1 B -").chords == "A on 6, B on 8"
}

test "a change can use the counters' whole range, whatever time they began with" {
  long_stroke = "A ".repeat(64) + "- ".repeat(64)
  expect play<6>(5, "settle=64 {long_stroke} settle=5 A A A A A - - - - -").chords
    == "A on 128, A on 138"
}

// After each call, `play` also checks the refusal and the time that's read back.
test "a refused settling time leaves the last one in force" {
  expect play<3>(2, "settle=0 settle=-1 settle=9 A A - - settle=8").chords == "A on 4"
}

test "a stroke goes on through a change of settling time" {
  played = play<3>(2, "A A settle=3 AB AB AB - - -")
  expect played.down == "- A A A A AB AB AB -" and played.pending == played.down
  expect played.chords == "AB on 8"
}

test "a held key stays a leftover through a change of settling time" {
  expect play<3>(1, "first_up hold=A AB A settle=2 AC AC A A - -").chords == "AB on 2, AC on 6"
}

test "a chord that's due after a change to first-up outlasts a change of settling time" {
  expect play<3>(1, "AB A first_up settle=2 A").chords == "AB on 3"
}

test "a release that has outlasted a shorter time ends its stroke on the next scan" {
  played = play<3>(4, "A A A A - - - settle=2 - -")
  expect played.down == "- - - A A A A A - -" and played.pending == played.down
  expect played.chords == "A on 8"
}

test "a key still settles if firmware sets the same time before every scan" {
  expect play<3>(3, "A settle=3 A settle=3 A settle=3 - settle=3 - settle=3 -").chords == "A on 6"
}

test "a streak isn't scaled, so shortening the time as the scans slow can let a glitch through" {
  expect play<6>(40, "A A A A settle=5 A - - - - -").chords == "A on 10"
}

test "taking as many slow scans as the new time first keeps that glitch out, and loses no press" {
  expect play<6>(40, "A A A A A - - - - settle=5 - - - - -").chords == ""
  expect play<6>(40, "A A A A A A A A A settle=5 A - - - - -").chords == "A on 15"
}

// All of the rules at once, against the plain version.

type SettleScans = Int where 1 <= it <= 8
type RunLength = Int where 1 <= it <= 10

// Some scans in a row that are all the same. None means that every contact is open, which has to be
// common for strokes to end.
data Run { contacts: u64?, scans: RunLength }

test "keys and chords match the plain version" (settle_scans: SettleScans, runs: List<Run>) {
  var pair = Pair<3>.new(settle_scans)
  for run in runs {
    for _ in 0..run.scans { pair.follow(:scan(run.contacts else 0)) }
  }
}

fn typing(seed: u64, scans_per_ms: Size) -> List<u64> {
  timing = Timing {
    roll_scans: 12 * scans_per_ms,
    bounce_scans: 4 * scans_per_ms,
    hold_scans: 10 * scans_per_ms,
    rest_scans: 10 * scans_per_ms,
    glitch_scans: 3 * scans_per_ms,
  }

  var machine = Stenotype.new(seed, timing), scans = List<u64>()
  for chord in [0x8000_0000_0000_0001, seed] {
    machine.strike(chord, contacts => scans.push(contacts))
  }

  scans
}

// The shorter settling times let some chatter and glitches through.
test "simulated typing matches the plain version, scan for scan" (seed: u64) {
  var slow = Pair<3>.new(1 + Int(seed % 8)), fast = Pair<6>.new(1 + Int(seed % 40))
  for contacts in typing(seed, scans_per_ms: 1) { slow.follow(:scan(contacts)) }
  for contacts in typing(seed, scans_per_ms: 8) { fast.follow(:scan(contacts)) }
}

fn follow_every_history(pair: Pair<2>, steps: [Step], length: Int) {
  if length == 0 { return }
  for step in steps {
    var next = copy pair
    next.follow(step)
    follow_every_history(next, steps, length - 1)
  }
}

test "every history of two contacts and the settings, over five steps, matches the plain version" {
  // The two contacts are the word's first and last.
  last: u64 = 1 << 63
  var pair = Pair<2>.new(1)
  pair.follow(:set_holdable(each(0, last)))
  steps: List<Step> = [
    :scan(0),
    :scan(1),
    :scan(last),
    :scan(last + 1),
    :set_sending(:all_up),
    :set_sending(:first_up),
    :set_holdable(1),
  ]

  follow_every_history(pair, steps, 5)
}

test "so does every history of one contact and the settling time, over six steps" {
  steps: List<Step> = [
    :scan(0),
    :scan(1),
    :set_settle_scans(1),
    :set_settle_scans(2),
    :set_settle_scans(4),
    :set_settle_scans(5),
  ]

  follow_every_history(Pair<2>.new(3), steps, 6)
}

// Only a few contacts move, or strokes would hardly ever share keys or end with all of them up.
test "busy contacts match the plain version while the settings change" (seed: u64) {
  chance_of_new_time = each(0.0, 0.2)
  var rng = random.new(seed), pair = Pair<2>.new(1 + Int(seed % 4)), contacts: u64 = 0
  moving = List.filled_by(4, _ => u64(1) << rng.below(64))
  for _ in 0..400 {
    if rng.chance(0.1) { pair.follow(:set_sending(Sending.all[rng.below(2)])) }
    if rng.chance(0.1) { pair.follow(:set_holdable(rng.next())) }
    while rng.chance(chance_of_new_time) { pair.follow(:set_settle_scans(rng.between(0, 5))) }
    for key in moving {
      if rng.chance(0.2) { contacts ^= key }
    }

    pair.follow(:scan(contacts))
  }
}

test "so does any list of steps" (steps: List<Step>) {
  var pair = Pair<2>.new(each(1, 2))
  for step in steps { pair.follow(step) }
}

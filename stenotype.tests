import random
import ./steno { Keyboard, Sending }

fn record(seed: u64, timing: Timing, chords: [u64]) -> List<u64> {
  var machine = Stenotype.new(seed, timing), scans = List<u64>()
  for chord in chords { machine.strike(chord, contacts => scans.push(contacts)) }
  scans
}

fn chords_sent(sending: Sending, holdable: u64, settle_scans: Int, scans: [u64]) -> List<u64> {
  var keyboard = Keyboard<4>.new(settle_scans)
  keyboard.set_sending(sending)
  keyboard.set_holdable(holdable)
  scans.filter_map(contacts => keyboard.scan(contacts))
}

test "perfect contacts give a clean hold and a clean rest" {
  timing = Timing { roll_scans: 0, bounce_scans: 0, hold_scans: 3, rest_scans: 2, glitch_scans: 0 }
  expect record(1, timing, [5, 6]) == [5, 5, 5, 0, 0, 6, 6, 6, 0, 0]
}

test "a seed always gives the same scans, and another gives others" {
  expect record(1, Timing {}, [0xff]) == record(1, Timing {}, [0xff])
  expect record(1, Timing {}, [0xff]) != record(2, Timing {}, [0xff])
}

fn struck_checksum(seed: u64) -> u64 {
  var checksum: u64 = 0
  for contacts in record(seed, Timing {}, [1, 0xff, 0, 0xf0f0, u64.max_value()]) {
    checksum = (checksum *% 31 +% contacts).rotate_right(7)
  }

  checksum
}

// Users' tests depend on a seed's strokes, so these must never change.
test struck_checksum {
  1 => 10885491766865108285
  2 => 4993876261433302486
  3 => 1505983992812620531
}

test "chatter alone, or glitches alone, spoil the chords if the settling time is too short" {
  struck = List.filled(50, u64(1))
  scans = record(1, each(Timing { glitch_scans: 0 }, Timing { bounce_scans: 0 }), struck)
  expect chords_sent(:all_up, 0, 1, scans).size > struck.size
  expect chords_sent(:all_up, 0, 5, scans) == struck
}

// The tests of the keyboard count on the simulator, and would still pass if it got tamer. So these
// three expect it to use the whole of each range in its Timing, and no more.

test "each contact lands, lifts and chatters over the whole of the time that it's allowed" {
  timing = Timing { roll_scans: 3, bounce_scans: 6, hold_scans: 2, rest_scans: 2, glitch_scans: 0 }
  is_press = each(true, false)
  half_stroke = 3 + 6 + 2
  scans = record(1, timing, List.filled(200, u64.max_value()))
  expect scans.size == 200 * 2 * half_stroke

  for key in 0..64 {
    var first_touches = Set<Int>(), bounces = Set<Int>()
    for stroke in scans.chunks(2 * half_stroke) {
      half = if is_press { stroke[..half_stroke] } else { stroke[half_stroke..] }
      has_moved = half.map(contacts => (((contacts >> key) & 1) == 1) == is_press)
      first_touch = has_moved.find(true) else panic("the contact should move")
      first_touches.add(first_touch)
      if has_moved[first_touch..].find_last_where(moved => not moved) is some(at) {
        bounces.add(at + 1)
      }
    }

    // The shortest bounce is one touch and one miss.
    expect first_touches == Set.of([0, 1, 2, 3]) and bounces == Set.of([2, 3, 4, 5, 6])
  }
}

test "a contact moves in every way that's allowed, whatever its neighbor does" {
  timing = Timing { roll_scans: 1, bounce_scans: 3, hold_scans: 2, rest_scans: 2, glitch_scans: 0 }
  is_press = each(true, false)
  half_stroke = 1 + 3 + 2
  var pairs = Set<(Text, Text)>()
  for stroke in record(1, timing, List.filled(500, u64.max_value())).chunks(2 * half_stroke) {
    moves = if is_press { stroke[..4] } else { stroke[half_stroke..half_stroke + 4] }
    drawings = List.filled_by(64, key => drawing(moves, key, is_press))
    for key in 1..64 { pairs.add((drawings[key - 1], drawings[key])) }
  }

  // It first touches on the first scan or the second, and the two scans after that can be anything.
  allowed = ["####", "##_#", "#_##", "#__#", "_###", "_##_", "_#_#", "_#__"]
  expect pairs.size == allowed.size * allowed.size
  expect pairs.all(pair => allowed.has(pair.0) and allowed.has(pair.1))
}

// Has a # for each scan in which a key's contact reads this way, and a _ for each other scan.
fn drawing(scans: [u64], key: Int, is_closed: Bool) -> Text {
  var line = ""
  for contacts in scans {
    line.push(if (((contacts >> key) & 1) == 1) == is_closed { '#' } else { '_' })
  }

  line
}

data Glitch { contacts: u64, start: Int, length: Int }

test "half of all holds and rests have a glitch, on any one contact, at any time and length" {
  timing = Timing { roll_scans: 0, bounce_scans: 0, hold_scans: 4, rest_scans: 4, glitch_scans: 3 }
  chord: u64 = 0xffff_0000_ffff_0000
  var machine = Stenotype.new(1, timing)
  var in_holds = List<Glitch>(), in_rests = List<Glitch>()
  for _ in 0..2000 {
    var scans = List<u64>()
    machine.strike(chord, contacts => scans.push(contacts))
    hold_size = 1 + (scans.find_last_where(contacts => contacts == chord) else 0)
    expect scans[..hold_size].count(contacts => contacts == chord) == timing.hold_scans
    expect scans[hold_size..].count(contacts => contacts == 0) == timing.rest_scans
    if glitch_in(scans[..hold_size], chord) is some(glitch) { in_holds.push(glitch) }
    if glitch_in(scans[hold_size..], 0) is some(glitch) { in_rests.push(glitch) }
  }

  for glitches in [in_holds, in_rests] {
    expect 900 <= glitches.size <= 1100
    expect Set.of(glitches.map(glitch => glitch.contacts))
      == Set.of(List.filled_by(64, key => u64(1) << key))
    expect Set.of(glitches.map(glitch => glitch.start)) == Set.of([1, 2, 3])
    expect Set.of(glitches.map(glitch => glitch.length)) == Set.of([1, 2, 3])
  }
}

fn glitch_in(scans: [u64], steady: u64) -> Glitch? {
  expect scans.first() == steady and scans.last() == steady
  start = try scans.find_where(contacts => contacts != steady)
  length = scans.count(contacts => contacts != steady)
  expect scans[start..start + length].all(contacts => contacts == scans[start])
  Glitch { contacts: scans[start] ^ steady, start, length }
}

type SettleScans = Int where 1 <= it <= 16
type RollScans = Int where 0 <= it <= 20

// How many scans kinder each part of a timing is than it has to be.
data Slack { bounce: u8, hold: u8, rest: u8, glitch: u8 }

const no_slack = Slack { bounce: 0, hold: 0, rest: 0, glitch: 0 }

// A timing that's promised to work with this settling time. With no slack, it's the worst one.
fn promised_timing(
  settle_scans: SettleScans,
  roll_scans: RollScans,
  slack: Slack = no_slack,
) -> Timing {
  Timing {
    roll_scans,
    bounce_scans: settle_scans - 1 - Int(slack.bounce) % settle_scans,
    hold_scans: 2 * settle_scans + Int(slack.hold),
    rest_scans: 2 * settle_scans + Int(slack.rest),
    glitch_scans: settle_scans - 1 - Int(slack.glitch) % settle_scans,
  }
}

test "each chord that's struck comes out once, under the worst timing that's promised to work" (
  seed: u64,
  settle_scans: SettleScans,
  roll_scans: RollScans,
  struck: List<u64>,
) {
  timing = promised_timing(settle_scans, roll_scans)

  // Striking no keys gives only glitches.
  expect chords_sent(:all_up, 0, settle_scans, record(seed, timing, struck))
    == struck.filter(chord => chord != 0)
}

test "and under any other timing that's promised to work" (
  seed: u64,
  settle_scans: SettleScans,
  roll_scans: RollScans,
  slack: Slack,
  struck: List<u64>,
) {
  timing = promised_timing(settle_scans, roll_scans, slack)
  expect chords_sent(:all_up, 0, settle_scans, record(seed, timing, struck))
    == struck.filter(chord => chord != 0)
}

data Unplugged {}

test "a stroke stops at its closure's first failure" {
  var machine = Stenotype.new(1), scans = 0
  expect machine.strike(1, _ => {
    scans += 1
    if scans == 3 { fail Unplugged {} }
  }) fails Unplugged {}

  expect scans == 3
}

fn record_roll(seed: u64, timing: Timing, overlap_scans: SteadyScans, passage: [u64]) -> List<u64> {
  var machine = Stenotype.new(seed, timing), scans = List<u64>()
  machine.roll(passage, overlap_scans, contacts => scans.push(contacts))
  scans
}

// The different ways that perfect contacts roll a passage, with a digit for each scan.
fn perfect_rolls(passage: [u64]) -> List<Text> {
  timing = Timing { roll_scans: 0, bounce_scans: 0, hold_scans: 4, rest_scans: 3, glitch_scans: 0 }
  rolls = List.filled_by(
    100,
    seed => record_roll(u64(seed), timing, 2, passage).map(contacts => "{contacts}").join(""),
  )
  Set.of(rolls).keys().sorted()
}

test perfect_rolls {
  []     => [""]
  // Either key can be the one that's still down when the next stroke lands.
  [3, 4] => ["3333111554444000", "3333222664444000"]
  // So can several, but the next stroke always has a key to begin with.
  [7, 1] => ["7777222331111000", "7777444551111000", "7777666771111000"]
  // A key that two strokes share comes up in between, even if they share them all.
  [3, 1] => ["3333222331111000"]
  [3, 3] => ["3333111332223333000", "3333222331113333000"]
  // Nothing overlaps a stroke of one key, or a pause.
  [1, 6] => ["11110006666000"]
  [3, 0] => ["33330000000000"]
}

test "a roll chatters as keys land and lift, and glitches in every steady part" {
  // Both keys are in every stroke, so each lands and lifts once a stroke if its contact is perfect.
  passage = List.filled(200, u64(3))
  chattering = record_roll(1, Timing { glitch_scans: 0 }, 10, passage)
  for key in 0..2 { expect drawing(chattering, key, true).count("_#") > 250 }

  var seen_with_glitch = Set<u64>()
  for contacts in record_roll(1, Timing { bounce_scans: 0 }, 10, passage) {
    if contacts > 3 { seen_with_glitch.add(contacts & 3) }
  }

  expect seen_with_glitch.has_all(Set.of([1, 2, 3]))
}

// Chords of the four lowest keys often repeat, contain each other, or have one key or none.
fn passage_of(words: [u64], has_few_keys: Bool) -> List<u64> {
  words.map(word => if has_few_keys { word % 16 } else { word })
}

test "first-up gives back a rolled passage, under each timing that's promised to work" (
  seed: u64,
  settle_scans: SettleScans,
  roll_scans: RollScans,
  slack: Slack?,
  overlap: u8,
  holdable: u64,
  words: List<u64>,
) {
  timing = promised_timing(settle_scans, roll_scans, slack else no_slack)
  passage = passage_of(words, each(true, false))
  scans = record_roll(seed, timing, 2 + Int(overlap), passage)
  expect chords_sent(:first_up, holdable, settle_scans, scans)
    == passage.filter(chord => chord != 0)
}

// A glitch seldom hits a given key at the worst time, so this has every key in use, and many
// strokes.
test "first-up gives back a long passage under the worst timing, with the shortest overlap" {
  settle_scans = each(1, 2, 3, 5)
  timing = promised_timing(settle_scans, roll_scans: each(0, 3))
  var rng = random.new(1)
  passage = List.filled_by(500, _ => rng.next())
  scans = record_roll(1, timing, 2, passage)
  expect chords_sent(:first_up, u64.max_value(), settle_scans, scans) == passage
}

test "every stroke of two keys or more overlaps the next, so all-up makes one chord of them" (
  seed: u64,
  words: List<u64>,
) {
  passage = passage_of(words, each(true, false)).filter(chord => chord.count_ones() >= 2)
  var every_key: u64 = 0
  for chord in passage { every_key |= chord }
  expect chords_sent(:all_up, 0, 5, record_roll(seed, Timing {}, 10, passage))
    == [every_key].filter(chord => chord != 0)
}

test "a roll stops at its closure's first failure" {
  var machine = Stenotype.new(1), scans = 0
  expect machine.roll([3, 12], 10, _ => {
    scans += 1
    if scans == 200 { fail Unplugged {} }
  }) fails Unplugged {}

  expect scans == 200
}

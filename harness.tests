// Drives a keyboard for steno.tests, and compares it with the plain version after every call.
import ./plain
import ./proved { Step }
import ./steno { BadSettlingTime, Keyboard, Sending }

// A keyboard and the plain version, which are expected to agree.
pub type Pair<bits> {
  keyboard: Keyboard<bits>,
  // What the keyboard's last scan returned.
  last_chord: u64? = none,
  counters: plain.Counters,
  strokes: plain.Strokes,
  // The keys that were down after each scan. It's none once first-up has been chosen.
  all_up_history: List<u64>?,
}

pub fn Pair.new<bits>(settle_scans: Int) -> Pair<bits> {
  Pair {
    keyboard: Keyboard<bits>.new(settle_scans),
    counters: plain.Counters.new(settle_scans),
    strokes: plain.Strokes {},
    all_up_history: some([]),
  }
}

pub fn Pair.follow<bits>(edit self, step: Step) {
  match step {
    :scan(contacts) => {
      @last_chord = @keyboard.scan(contacts)
      keys_down = @counters.scan(contacts)
      expect @last_chord == @strokes.scan(keys_down) and @keyboard.keys_down() == keys_down

      // All-up has a second plain version, which looks back over the scans.
      if edit @all_up_history is some(history) {
        history.push(keys_down)
        expect @last_chord == plain.chord_due(history)
        expect @keyboard.pending_chord() == plain.stroke_so_far(history)
      }
    }
    :set_sending(sending) => {
      @keyboard.set_sending(sending)
      @strokes.is_first_up = sending == :first_up
      if sending == :first_up { @all_up_history = none }
    }
    :set_holdable(holdable) => {
      @keyboard.set_holdable(holdable)
      @strokes.holdable = holdable
    }
    :set_settle_scans(asked) if 1 <= asked <= 1 << bits => {
      @keyboard.set_settle_scans(asked)
      @counters.settle_scans = asked
    }
    :set_settle_scans(asked) => {
      expect @keyboard.set_settle_scans(asked) fails BadSettlingTime { scans, max_scans }
        and scans == asked
        and max_scans == 1 << bits
    }
  }

  expect @keyboard.settle_scans() == @counters.settle_scans
  expect @keyboard.pending_chord() == @strokes.pending()
}

// What a script gave. `down` and `pending` have a word for each word of the script.
pub data Played { chords: Text, down: Text, pending: Text }

// Plays a script on a new keyboard. Each word is one call:
// - "AB" is a scan with those contacts closed, and "-" is one with none.
// - "all_up" and "first_up" choose the sending, "hold=AB" the holdable keys, and "settle=3" the
//   settling time.
//
// The chords read like "A on 3, BC on 7", where the first scan is 1 and only scans are numbered.
pub fn play<bits>(settle_scans: Int, script: Str) -> Played {
  var pair = Pair<bits>.new(settle_scans), scans = 0
  var chords = List<Text>(), down = List<Text>(), pending = List<Text>()
  for word in script.words() {
    step = step_for(word)
    pair.follow(step)
    if step is :scan(_) {
      scans += 1
      if pair.last_chord is some(chord) { chords.push("{names_of(chord)} on {scans}") }
    }

    down.push(names_of(pair.keyboard.keys_down()))
    pending.push(names_of(pair.keyboard.pending_chord()))
  }

  Played { chords: chords.join(", "), down: down.join(" "), pending: pending.join(" ") }
}

fn step_for(word: Str) -> Step {
  if Sending.from_name(word) is some(sending) { return :set_sending(sending) }
  if word.strip_prefix("hold=") is some(names) { return :set_holdable(keys(names)) }
  time = word.strip_prefix("settle=") else return :scan(keys(word))
  :set_settle_scans(time.to_int() else panic("a settling time should be a number"))
}

const key_names = "ABCD"

fn keys(names: Str) -> u64 {
  if names == "-" { return 0 }
  var word: u64 = 0
  for name in names.bytes {
    word |= u64(1) << (key_names.find(name) else panic("a script should only use keys A to D"))
  }

  word
}

fn names_of(word: u64) -> Text {
  expect word < 16
  var names = ""
  for key, name in key_names.bytes {
    if ((word >> key) & 1) == 1 { names.push(name) }
  }

  if word == 0 { "-" } else { names }
}

// Writes a sentence on a simulated stenotype, and shows what debouncing does to its scans. Then it
// rolls the sentence, and shows what each way of sending makes of that.
import steno { Keyboard, Sending }
import steno/stenotype { Stenotype, Timing }

const settle_scans = 8

// The keys in steno order: the left hand, the thumbs and then the right hand. Key i is bit i.
const layout = "STKPWHRAO*EUFRPBLGTSDZ"
const right_hand = 12  // This is the position of its first key.

// The contacts are worn, and a stroke is quick enough to fit across a terminal.
const timing = Timing { roll_scans: 6, bounce_scans: 7, hold_scans: 18, rest_scans: 18 }

data Word { english: Text, chord: u64 }

// Finds keys by their letters, among those from `first` on.
fn keys(letters: Str, first: Size = 0) -> u64 {
  var chord: u64 = 0
  for letter in letters.bytes {
    offset = layout[first..].find(letter) else panic("the letter should be on the keyboard")
    chord |= u64(1) << (first + offset)
  }

  chord
}

fn has_key(chord: u64, key: Int) -> Bool { ((chord >> key) & 1) == 1 }

fn tape_line(chord: u64) -> Text {
  var line = ""
  for key, letter in layout.bytes {
    line.push(if has_key(chord, key) { letter } else { ' ' })
  }

  line
}

fn waveform(scans: [u64], key: Int) -> Text {
  var line = ""
  for scan in scans {
    line.push(if has_key(scan, key) { '#' } else { '_' })
  }

  line
}

fn show_one_stroke(word: Word) {
  var machine = Stenotype.new(seed: 1, timing), keyboard = Keyboard<3>.new(settle_scans)
  var raw = List<u64>(), clean = List<u64>(), delivery = ""
  machine.strike(word.chord, contacts => {
    if keyboard.scan(contacts) is not none { delivery = "{" ".repeat(raw.size)}^ chord" }
    raw.push(contacts)
    clean.push(keyboard.keys_down())
  })

  Console.print("The stroke for \"{word.english}\", with a column for each scan:\n")
  for key, letter in layout.bytes {
    if not has_key(word.chord, key) { continue }
    Console.print("{Char(letter)} raw    {waveform(raw, key)}")
    Console.print("  clean  {waveform(clean, key)}")
  }

  Console.print("         {delivery}")
}

fn show_tape(sentence: [Word]) {
  var machine = Stenotype.new(seed: 1, timing)
  var keyboard = Keyboard<3>.new(settle_scans), undebounced = Keyboard<0>.new(1), noisy_chords = 0

  Console.print("\nThe paper tape:\n")
  for word in sentence {
    machine.strike(word.chord, contacts => {
      if keyboard.scan(contacts) is some(chord) {
        Console.print("|{tape_line(chord)}|  {word.english}")
      }

      if undebounced.scan(contacts) is not none { noisy_chords += 1 }
    })
  }

  Console.print("\nWithout debouncing, those {sentence.size} strokes make {noisy_chords} chords.")
}

fn show_roll(sentence: [Word]) {
  var machine = Stenotype.new(seed: 1, timing), scans = List<u64>()
  machine.roll(
    sentence.map(word => word.chord),
    overlap_scans: 16,
    contacts => scans.push(contacts),
  )

  Console.print("\nThe same sentence, rolled so that its strokes overlap:")
  show_chords("all-up", :all_up, scans, sentence)
  show_chords("first-up", :first_up, scans, sentence)
}

fn show_chords(title: Str, sending: Sending, scans: [u64], dictionary: [Word]) {
  var keyboard = Keyboard<3>.new(settle_scans)
  keyboard.set_sending(sending)

  Console.print("")
  for contacts in scans {
    chord = keyboard.scan(contacts) else continue
    english = dictionary.first_where(word => word.chord == chord)?.english else "?"
    Console.print("{title.pad_end(8)}  |{tape_line(chord)}|  {english}")
  }
}

fn main() {
  the = Word { english: "the", chord: keys("T", right_hand) }
  cat = Word { english: "cat", chord: keys("KA") | keys("T", right_hand) }
  sat = Word { english: "sat", chord: keys("SA") | keys("T", right_hand) }
  on = Word { english: "on", chord: keys("O") | keys("PB", right_hand) }
  mat = Word { english: "mat", chord: keys("PHA") | keys("T", right_hand) }
  sentence = [the, cat, sat, on, the, mat]

  show_one_stroke(cat)
  show_tape(sentence)
  show_roll(sentence)
}

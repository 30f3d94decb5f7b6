// Drives a keyboard for steno.tests, and compares it with the plain version after every call.
import ./plain
import ./proved { Step }
import ./steno { BadSettlingTime, Keyboard }

// A keyboard and the plain version, which are expected to agree.
pub type Pair<bits> {
  keyboard: Keyboard<bits>,
  counters: plain.Counters,
  strokes: plain.Strokes,
  // The keys that were down after each scan. It's none once first-up has been chosen.
  all_up_history: List<u64>?,
}

pub fn Pair.new<bits>(settle_scans: Int) -> Pair<bits> {
  Pair {
    keyboard: Keyboard<bits>.new(settle_scans),
    counters: plain.Counters.new(settle_scans),
    strokes: plain.Strokes {},
    all_up_history: some([]),
  }
}

pub fn Pair.follow<bits>(edit self, step: Step) {
  match step {
    :scan(contacts) => {
      chord = @keyboard.scan(contacts)
      keys_down = @counters.scan(contacts)
      expect chord == @strokes.scan(keys_down) and @keyboard.keys_down() == keys_down

      // All-up has a second plain version, which looks back over the scans.
      if edit @all_up_history is some(history) {
        history.push(keys_down)
        expect chord == plain.chord_due(history)
        expect @keyboard.pending_chord() == plain.stroke_so_far(history)
      }
    }
    :set_sending(sending) => {
      @keyboard.set_sending(sending)
      @strokes.is_first_up = sending == :first_up
      if sending == :first_up { @all_up_history = none }
    }
    :set_holdable(holdable) => {
      @keyboard.set_holdable(holdable)
      @strokes.holdable = holdable
    }
    :set_settle_scans(asked) if 1 <= asked <= 1 << bits => {
      @keyboard.set_settle_scans(asked)
      @counters.settle_scans = asked
    }
    :set_settle_scans(asked) => {
      expect @keyboard.set_settle_scans(asked) fails BadSettlingTime { scans, max_scans }
        and scans == asked
        and max_scans == 1 << bits
    }
  }

  expect @keyboard.settle_scans() == @counters.settle_scans
  expect @keyboard.pending_chord() == @strokes.pending()
}

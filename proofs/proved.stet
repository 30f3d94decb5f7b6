// Why ordinary counters and the gatherer keep the rules in proved.stet. No lemma mentions `bits`,
// so each is proved once and not for each width.
part of proved

// These are for `follow_key`.

spec fn was_down_before_last(times: [Int], scans: [u64], key: Int) -> Bool {
  if times.size == 0 or scans.size == 0 { return false }
  counter_after(times[..times.size - 1], scans[..scans.size - 1], key).is_down
}

// A streak is exactly the scans at the end that differ from the key's state.
proof fn streak_is_last_run(times: [Int], scans: [u64], key: Int) {
  require 0 <= key < 64, times.size == scans.size

  spec counter = counter_after(times, scans, key)

  claim stayed(scans, counter.streak, key, not counter.is_down)
  claim counter.streak == scans.size
    or has_bit(scans[scans.size - counter.streak - 1], key) == counter.is_down

  if scans.size > 0 {
    streak_is_last_run(times[..times.size - 1], scans[..scans.size - 1], key)
  }
}

proof fn counter_follows_contact(times: [Int], scans: [u64], key: Int) {
  require 0 <= key < 64, times.size == scans.size, every time in times { time >= 1 }

  spec is_down = counter_after(times, scans, key).is_down

  claim if times.last() is some(time) { not stayed(scans, time, key, not is_down) }
  claim if was_down_before_last(times, scans, key) != is_down {
    times.last() is some(time) and stayed(scans, time, key, is_down)
  }

  if scans.size > 0 {
    streak_is_last_run(times[..times.size - 1], scans[..scans.size - 1], key)
  }
}

// These are for `follow_chords`.

spec fn is_sound(history: [Seen]) -> Bool {
  seen = history.last() else return true
  before = history[..history.size - 1]
  leftovers(history) == (seen.keys_down & ~unsent(history))
    and (seen.keys_down != 0 or unsent(history) == 0)
    and follows_the_rules(before, seen)
    and does_no_harm(before, seen)
}

// A scan that does what `Keyboard.scan` claims keeps the rules.
proof fn scan_keeps_history_sound(before: [Seen], seen: Seen) {
  spec sending = seen.settings.sending
  spec holdable = seen.settings.holdable

  require is_sound(before)
  require seen.chord
    == if chords.ends_stroke(sending, unsent(before), seen.keys_down) {
      some(chords.chord_so_far(sending, holdable, unsent(before), down_after(before)))
    } else {
      none
    }

  claim is_sound(before + [seen])

  spec own = unsent(before)
  spec was_down = down_after(before)
  prove leftovers(before) == (was_down & ~own)
  words_keep_the_rules(own, was_down, seen.keys_down, holdable)
  prove does_no_harm(before, seen)
}

proof fn words_keep_the_rules(own: u64, was_down: u64, down: u64, holdable: u64) {
  spec left = was_down & ~own
  spec pressed = down & ~was_down
  spec chord = own | (left & holdable)

  claim ((own & down) != own) == ((own & ~down) != 0) by bits
  claim (own & ~chord) == 0 and (chord & ~own & ~(holdable & left)) == 0 by bits
  claim (left & down) == (down & ~(own | pressed)) by bits
  claim ((left | (own & was_down)) & down) == (down & ~pressed) by bits
  claim ((left | (chord & was_down)) & down) == (down & ~pressed) by bits
}

// These are for `follow_writer`, which also uses `counter_follows_contact`.

// A keyboard whose sending has never been changed has no leftovers.
spec fn has_stayed_all_up<bits>(keyboard: Keyboard<bits>) -> Bool {
  keyboard.sending() == :all_up
    and keyboard.own_keys() == (keyboard.own_keys() | keyboard.keys_down())
}

proof fn rest_releases_every_key(settle_scans: Int, times: [Int], scans: [u64], keys_down: u64) {
  require settle_scans >= 1, times.size == scans.size, every time in times { time == settle_scans }
  require every key in 0..64 {
    has_bit(keys_down, key) == counter_after(times, scans, key).is_down
  }

  claim if ends_at_rest(settle_scans, scans) { keys_down == 0 }

  if ends_at_rest(settle_scans, scans) {
    prove every key in 0..64 { not has_bit(keys_down, key) } by {
      counter_follows_contact(times, scans, key)
    }
  }
}

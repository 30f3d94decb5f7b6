// Why an ordinary counter keeps the rules in proved.stet. Nothing here mentions `bits`, so it's
// proved once and not for each width.
part of proved

// A streak is exactly the scans at the end that differ from the key's state.
proof fn streak_is_last_run(settle_scans: Int, scans: [u64], key: Int) {
  require 0 <= key < 64, settle_scans >= 1

  spec counter = counter_after(settle_scans, scans, key)

  claim 0 <= counter.streak < settle_scans
  claim stayed(scans, counter.streak, key, not counter.is_down)
  claim counter.streak == scans.size
    or has_bit(scans[scans.size - counter.streak - 1], key) == counter.is_down

  if scans.size > 0 {
    streak_is_last_run(settle_scans, scans[..scans.size - 1], key)
  }
}

proof fn counter_follows_steady_contact(settle_scans: Int, scans: [u64], key: Int) {
  require 0 <= key < 64, settle_scans >= 1

  spec is_down = counter_after(settle_scans, scans, key).is_down

  claim not stayed(scans, settle_scans, key, not is_down)
  claim if scans.size > 0
      and counter_after(settle_scans, scans[..scans.size - 1], key).is_down != is_down {
    stayed(scans, settle_scans, key, is_down)
  }

  if scans.size > 0 {
    streak_is_last_run(settle_scans, scans[..scans.size - 1], key)
  }
}

proof fn rest_releases_every_key(settle_scans: Int, scans: [u64], keys_down: u64) {
  require settle_scans >= 1
  require every key in 0..64 {
    has_bit(keys_down, key) == counter_after(settle_scans, scans, key).is_down
  }

  claim if ends_at_rest(settle_scans, scans) { keys_down == 0 }

  if ends_at_rest(settle_scans, scans) {
    prove every key in 0..64 { not has_bit(keys_down, key) } by {
      counter_follows_steady_contact(settle_scans, scans, key)
    }
  }
}

# Notes

## Open questions
None.

## Rules that must always hold
1. Each key behaves as if it had an ordinary counter of its own, scan for scan, whatever the other keys do and however the settings change. That counter holds the key's *streak*, which is how many scans in a row have differed from it.
2. A glitch shorter than the settling time never presses or releases a key, though it restarts that key's streak.
3. A contact that stays put for the settling time always registers, and no later than that.
4. Each scan goes by the last settling time that was accepted, which is also the time read back, and by each key's whole streak, scans from before a change included. So a time that's refused, or replaced before the next scan, has no effect.
5. Each chord comes out exactly once, on the scan that ends its stroke. Under all-up, that's the first to leave every key up, leftovers too. Under first-up, it's the first to leave one of the stroke's own keys up.
6. A chord has its stroke's own keys. Under first-up it also has each holdable leftover that was down just before the ending scan. It has no others, so a key is in a later chord without a new press only if it's holdable and has stayed down since.
7. However the settings are changed, each press is among the own keys of exactly one chord. No chord is made only of leftovers, and none is still waiting once all keys are up.
8. Under either way of sending, a scan never allocates, panics or hangs, and a hundred million of them take seconds at most.

"Press", "up" and "down" mean after debouncing. A stroke's own keys are those pressed during it. A leftover is a key that's still down after its chord was sent, until it comes up.

## Other rules
- A contact that has closed but not yet settled doesn't keep a stroke open, and belongs to the next one.
- If one key's release and another's press are accepted on the same scan, an all-up stroke goes on. If that scan ends a first-up stroke, the press begins the next one.
- A key that's pressed twice in one stroke is in the chord once.
- A leftover never begins a stroke, or ends a first-up one. Pressing it again is a new press.
- After a change to first-up, an open stroke that has already had a release ends on the next scan, even if no key moves. It goes on only if that scan has all of its own keys down again.
- Keys that are down at power-on count as presses, once they settle.

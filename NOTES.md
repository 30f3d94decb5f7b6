# Notes

## Open questions
None.

## Rules that must always hold
1. Each key behaves as if it had an ordinary counter of its own, scan for scan, whatever the other keys do and however the settings change.
2. A glitch shorter than the settling time never registers, either as a press or as a release. So under either way of sending, it never ends a stroke or joins a chord.
3. A key that stays put for the settling time always registers, and no later than that.
4. Each chord comes out exactly once, on the scan that ends its stroke. Under all-up, that's the first to leave every key up, leftovers too. Under first-up, it's the first to leave one of the stroke's own keys up.
5. A chord has its stroke's own keys. Under first-up it also has each holdable leftover that was down just before the ending scan. It has no others.
6. However the settings are changed, each press is among the own keys of exactly one chord. No chord is made only of leftovers, and none is still waiting once all keys are up.
7. A key is in a later chord without a new press only if it's holdable, and has stayed down since.
8. Under either way of sending, a scan never allocates, panics or hangs, and a hundred million of them take seconds at most.
9. A refused settling time changes nothing, and the time read back is always the last one accepted.

Each scan goes by the settling time that's in force for it, and counts the scans from before a change too. A stroke's own keys are those pressed during it. A leftover is a key that's still down after its chord was sent, until it comes up.

## Other rules
- "Press", "up" and "down" mean after debouncing. A contact that has closed but not yet settled doesn't keep a stroke open, and belongs to the next one.
- If one key's release and another's press are accepted on the same scan, an all-up stroke goes on. If that scan ends a first-up stroke, the press begins the next one.
- A key that's pressed twice in one stroke is in the chord once.
- A leftover never begins a stroke, or ends a first-up one. Pressing it again is a new press.
- After a change to first-up, an open stroke that has already had a release ends on the next scan, even if no key moves. It goes on only if that scan has all of its own keys down again.
- A change of settling time moves no key and sends no chord. It allows and refuses the same times as a new keyboard does.
- A key that's part-way through settling keeps its count across a change of settling time, as rules 1 to 3 need. The count is of scans, and isn't scaled.
- If that count has already reached the new time, the key changes state on the next scan, so long as its contact still differs.
- Of several settling times that are accepted between two scans, only the last has any effect.
- Keys that are down at power-on count as presses, once they settle.
- There's no timeout for a stuck key. It holds all-up back for as long as it's stuck, and under first-up it's a leftover after one chord.
- When the simulator rolls a passage, a stroke of just one key doesn't overlap the next.
- Testing is enough for the simulator and the speed, and the package has no C interface.

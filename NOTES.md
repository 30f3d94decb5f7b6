# Notes

## Open questions
- **Do keys that are down at power-on make a chord?** SPEC.md doesn't say. They do: every key starts up, so they count as presses once they settle. The alternative is to ignore each key until it has been seen up.
- **Should a stuck key be given up on?** SPEC.md delivers a chord only "once all keys are up", so a stuck key holds the chord back for as long as it's stuck. Firmware can mask that contact out of its scans, but then all the strokes since it stuck come out as one chord, with the stuck key in it, unless the firmware also makes a new `Keyboard`. The alternative is to give up on a key after a set time.

## Rules that must always hold
1. Each key behaves as if it had an ordinary counter of its own, scan for scan, whatever the other keys do.
2. A glitch shorter than the settling time never registers, either as a press or as a release.
3. A key that stays put for the settling time always registers, and no later than that.
4. Each chord comes out exactly once, on the scan that accepts the stroke's last release.
5. A chord has every key that was accepted during its stroke, and no others.
6. A scan never allocates, panics or hangs, and a hundred million of them take seconds at most.

## Other rules
- "All keys are up" means their accepted states. A contact that has closed but not yet settled doesn't keep a stroke open, and belongs to the next one.
- If one key's release and another's press are accepted on the same scan, the stroke goes on.
- A key that's pressed twice in one stroke is in the chord once.

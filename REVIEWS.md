# Reviews

## 2027-01-09, at 31d0694
One small bug, in what's shown. No panic, lost ride or wrong total was seen.

### Bug: "CLOSING OUT!" on a wave that isn't, in place of a rebound's callout
- **Input.** Against a rival, after a wipeout and before two rides have scored, make a rebound just
  behind the edge, under the falling lip. For one example, play `0 --rival club` at 80 by 24, and
  look on every tick. In the water, follow the advice. On a wave, press ↑ below 30% of the face and
  ↓ above 70%, and never kick out. Unless the board is still coming round, reverse when it's heading
  for the peak, or is 3 to 7 m from the edge at over 5 m/s. At 2:45, with 4106 ticks left, a cutback
  scores 100.
- **Right answer.** "Cutback +100, rebound". README.md says that a rebound on either side of the
  edge is called out, and that the callouts say what's happening. NOTES.md asks for advice to kick
  out here, which is right, but the wave isn't closing out: alone, the advice would be to ride on.
- **What it did.** The callout said "CLOSING OUT! Press Space", and the bottom line "CLOSING OUT!
  Space to kick out and keep your points." The rebound was never called out, though it scored. For a
  zigzagging player on reefs 0 to 399, that warning covered 59 of 4,050 rebounds as they were made,
  and the warning of a real closeout covered 22 more.

### For the owner to decide
1. **In a very large terminal, holding a key all but stops the game.** README.md warns only that keys
   can lag, but ↓ has to be held to catch a wave. With 30 repeats a second for 15 s, the heat's clock
   moved 1 to 6 s at 380 by 100, and stayed at 4:00 at 480 by 135, where `p` then took 8 s or more.
   It kept time at 270 by 70, and at all these sizes with no key held.
2. **A rebound on a climb waits for its pace,** which is the open question in NOTES.md. That's no
   rare case: it was 1,974 of those 4,050 rebounds. The wait was under a second. Only 4 were never
   paid, all on rides that had reached the beach, so none was seen to cost a ride.
3. **The same press at the lip can score less nearer the edge,** since it's "off the lip" only where
   the face is steep. On reef 0, alone, follow the advice into waves, and press ↑ below 30% of the
   face and ↓ from 85%. One ride gets 30 at 10 m from the edge, and then 35 at 14 m. Rule 5 allows it
   only if a top turn and one off the lip aren't "the same turn".

### What was tried
- **Rule 7,** with players other than the tests' own. They looked every tick on reefs 0 to 1499,
  every 12 on 0 to 999, and every 5 on the last 1,496 reefs. Each reef was surfed alone and against
  each rival, alternating arms. All of those heats got two scoring rides.
- **Win rates,** looking every 2, 3, 4, 6 and 12 ticks: 92 to 100 against the novice, 35 to 60
  against the club surfer and 0 to 5 against the pro, all within NOTES.md's limits.
- **1,000 whole heats** of zigzagging, or of random keys and wandering over the reef. Every heat
  ended, and no wave was caught twice. Pace stayed under 11 m/s and the water over 1.3 m deep, well
  within the limits of the proofs about pace.
- **The built program** on a terminal: bad and repeated arguments, no terminal, no color, a pause,
  resizing down to nothing and back, a 5 s stop in mid-heat, and a hangup.
- **The proofs,** by making slips in a scratch copy and proving the files concerned. These all got
  through: foam that never reaches a paddler, a rival with a shorter tow and a stronger stroke, more
  pace from a drop on a broken wave, a reversal that costs 50%, a top turn worth 90, arrows that do
  nothing, and a heat of 24 s. The program has none of them, but they aren't ruled out by proof.

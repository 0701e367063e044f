# Reviews

## 2027-01-09, at 31d0694
One small bug, in what's shown. No panic, lost ride or wrong total was seen.

### Bug: "CLOSING OUT!" on a wave that isn't, in place of a rebound's callout
- **Input.** Against a rival, after a wipeout and before two rides have scored, make a rebound just
  behind the edge, under the falling lip. For one example, play `0 --rival club` at 80 by 24, and
  look on every tick. In the water, follow the advice. On a wave, press ↑ below 30% of the face and
  ↓ above 70%, and never kick out. Unless the board is still coming round, reverse when it's heading
  for the peak, or is 3 to 7 m from the edge at over 5 m/s. At 2:45, with 4106 ticks left, a cutback
  scores 100.
- **Right answer.** "Cutback +100, rebound". README.md says that a rebound on either side of the
  edge is called out, and that the callouts say what's happening. NOTES.md asks for advice to kick
  out here, which is right, but the wave isn't closing out: alone, the advice would be to ride on.
- **What it did.** The callout said "CLOSING OUT! Press Space", and the bottom line "CLOSING OUT!
  Space to kick out and keep your points." The rebound was never called out, though it scored. For a
  zigzagging player on reefs 0 to 399, that warning covered 59 of 4,050 rebounds as they were made,
  and the warning of a real closeout covered 22 more.

### For the owner to decide
1. **In a very large terminal, holding a key all but stops the game.** README.md warns only that keys
   can lag, but ↓ has to be held to catch a wave. With 30 repeats a second for 15 s, the heat's clock
   moved 1 to 6 s at 380 by 100, and stayed at 4:00 at 480 by 135, where `p` then took 8 s or more.
   It kept time at 270 by 70, and at all these sizes with no key held.
2. **A rebound on a climb waits for its pace,** which is the open question in NOTES.md. That's no
   rare case: it was 1,974 of those 4,050 rebounds. The wait was under a second. Only 4 were never
   paid, all on rides that had reached the beach, so none was seen to cost a ride.
3. **The same press at the lip can score less nearer the edge,** since it's "off the lip" only where
   the face is steep. On reef 0, alone, follow the advice into waves, and press ↑ below 30% of the
   face and ↓ from 85%. One ride gets 30 at 10 m from the edge, and then 35 at 14 m. Rule 5 allows it
   only if a top turn and one off the lip aren't "the same turn".

### What was tried
- **Rule 7,** with players other than the tests' own. They looked every tick on reefs 0 to 1499,
  every 12 on 0 to 999, and every 5 on the last 1,496 reefs. Each reef was surfed alone and against
  each rival, alternating arms. All of those heats got two scoring rides.
- **Win rates,** looking every 2, 3, 4, 6 and 12 ticks: 92 to 100 against the novice, 35 to 60
  against the club surfer and 0 to 5 against the pro, all within NOTES.md's limits.
- **1,000 whole heats** of zigzagging, or of random keys and wandering over the reef. Every heat
  ended, and no wave was caught twice. Pace stayed under 11 m/s and the water over 1.3 m deep, well
  within the limits of the proofs about pace.
- **The built program** on a terminal: bad and repeated arguments, no terminal, no color, a pause,
  resizing down to nothing and back, a 5 s stop in mid-heat, and a hangup.
- **The proofs,** by making slips in a scratch copy and proving the files concerned. These all got
  through: foam that never reaches a paddler, a rival with a shorter tow and a stronger stroke, more
  pace from a drop on a broken wave, a reversal that costs 50%, a top turn worth 90, arrows that do
  nothing, and a heat of 24 s. The program has none of them, but they aren't ruled out by proof.

## 2027-01-09, second review, at 70395fc
Two small bugs, both in what the player is told. No panic, lost ride or wrong total was seen. The
simulated players here follow the advice, and unless it says otherwise they look on every tick, and
press ↑ below 30% of the face and ↓ above 70%.

### Bug: "The next wave will break outside you", of a wave that breaks inside
- **Input.** Run `tmp/main 91`, press Space, and read the bottom two lines.
- **Right answer.** Advice that's true of the wave. The water here is deeper than the wave breaks in,
  so by rule 1 it arrives unbroken. It may be wise to move out, but not for the reason that's given.
- **What it did.** Under "Depth 3.3 m   Next 1.8 m, breaks at depth 2.9 m", it said "The next wave
  will break outside you. Paddle out ↑." The wave broke 7.5 m inside. A player who stays put, and
  holds ↓ at "PADDLE!", catches it. Of reefs 0 to 999, 109 open with that advice, and on every one
  the wave broke inside, by 1.4 to 9.4 m. That misleads a player who is learning the line.

### Bug: README.md says "One who turns tighter than that wins more", and they can lose every heat
- **Input.** On reefs 0 to 99, press ↑ below 38% of the face and ↓ above 62%.
- **Right answer.** By README.md, more wins than at 30% and 70%, which has 100 against the novice and
  65 against the club surfer. Or else README.md should say how tight is too tight.
- **What it did.** That player won none against either, and in 21 of the 200 heats didn't get two
  scoring rides. It's much the same at 40% and 60%. The sentence does hold at 35% and 65% (100 and 88
  wins), and for a player who looks three times a second.

### For the owner to decide
1. **Missing a small wave can cost over a third of the heat.** README.md says that "that particular
   wave" can be missed, but it's the advice that says to paddle too early, and the miss leaves you
   inside the break for the next ones. On reef 146, alone, the player missed six waves running, from
   3:20 to 1:51, with "PADDLE!" shown for five. On reefs 0 to 499, "Good spot" and then "PADDLE!"
   missed 55 of 241 waves under 1.2 m, and 3 heats had a minute without a wave. It happens to the
   rival too: on reef 83 the pro can go 106 s without one.
2. **Your own wipeout after the horn is never reported,** if yours is the last ride. The results come
   up at once, and say how the rival's last ride ended but not yours. On reef 6, a ride of 258 points
   went from "White water!" straight to results that had no word of it.
3. **With 16 colors, as under `TERM=xterm` or `linux`, waves in deep water can't be seen** in the
   view or on either chart, and no face turns green. README.md promises only 24-bit, 256 or none, but
   the game starts without a warning. With no color they show in the view, but still on neither
   chart: see `NO_COLOR=1 tmp/main 6` at 3:57, where 24-bit color has a dark line for a crest.
4. **A slow link slows the game.** At 80 by 24 in 24-bit color it sends about 750 kB a second. With ↓
   held for 15 s, the clock kept time at 2 Mbit/s, but moved 4 s at 1 Mbit/s and 1 s at half that.

### What was tried
- **Rule 7 on every reef that's given at random,** 0 to 9999: both arms, alone and against each rival,
  looking every tick and every 8. All 160,000 heats got two scoring rides.
- **Keys that come late,** by 0.24 or 0.32 s, and wider turns, on reefs 0 to 199. Every heat got two
  scoring rides. So did each rival against a player who never moves, on reefs 0 to 499.
- **Whether the advice on a wave is true,** alone on reefs 0 to 499. "CLOSING OUT!" came only near the
  end of an arm, and no advice to reverse pointed the wrong way from the nearest edge.
- **The screen** on every seventh tick of whole heats, at six sizes from 50 by 14 to 200 by 15 and
  132 by 43. The surfer was always in view, and no line of readings or advice passed 78 columns.
- **The built program:** a whole heat against the club surfer in real time, where the horn came at
  240.0 s and the totals, the scores needed and the verdict were right, and then `v` and `r`. Also
  Ctrl-Z and `fg` while surfing and paused, Ctrl-C, redirected input and output, 256 colors, a paste,
  function keys, arrows in application mode, and 3,000 keys at once.

# Notes

## Rules that must always hold
1. A wave breaks where it's too tall for the water beneath it, counting the tide, and nowhere else.
2. Waves slow and steepen as the water gets shallower.
3. I can learn the line: the same wave on the same tide breaks in the same place.
4. Dropping down the face gives me pace, and climbing it costs me pace.
5. A turn nearer the breaking edge never scores less than the same turn further away. A top turn
   and one off the lip are different turns.
6. My total is the sum of my two highest completed rides, so nothing I try later can lower it.
7. Every reef that I'm given can be surfed by following the advice. Against any rival, that still
   gets me two scoring rides.
8. No cutback scores unless the board really went a meter back, and none scores twice.
9. No wave is ridden by both me and the rival, and nobody catches one while the other's call on it
   stands.
10. The rival plays fair: its total is the sum of its two highest completed rides, really ridden,
    and it never changes the sea or my ride.
11. The same reef, rival and keys at the same ticks give the same heat.
12. A reversal gives pace only by scoring as a rebound. Each rebound gives its 1 m/s once, and only
    to the ride that made it.
13. What the advice says of a wave is true of it.

## Other rules
These are the ones that neither SPEC.md nor README.md gives.

### The sea
- Waves are 1.1 to 2.1 m, in sets of three or four. The tide moves 0.4 m either side of its mean.
- Each arm of a reef ends either in a channel, where the wave fades, or in a closeout.
- White water pushes a paddler only a few meters towards the beach. Foam that's too low to push a
  paddler is still white water to a rider.

### Rides
- It's safe to be low under a falling lip, but not high beside it.
- A climb through white water can stop the board dead.
- On a ride's last tick, a cutback whose meter is made still counts, and a rebound's pace comes in
  time to save a board that would have stalled.
- A tow takes you back to where you began. After a wipeout, it takes 9 seconds instead of 5.
- The tick that runs the clock out is the last that can catch a wave. Quitting abandons any ride
  that's under way.

### Priority
- Paddling towards the beach, for a call, lasts as long as the stroke: 0.6 s from the last ↓.
- The holder has one call at a time. It stands even if they stop paddling or the wave breaks, until
  the crest passes them or they catch a wave. The other can catch it from the tick after it passes.
- If we catch different waves on the same tick, the holder hands over priority. If both tows end on
  the same tick, the holder keeps it.

### Advice
- "PADDLE!" comes when the crest is within 12 m, or within eight times the wave's height if that's
  less.
- "The next wave will break outside you" is said only if it has broken in line with me, or if on the
  present tide there's water shallow enough to break it between its crest and me, counting where I
  sit. Any other advice to paddle out says "Barely deep enough for this wave. Paddle out ↑."
- After the horn, there's no advice about catching waves.
- A closeout is still warned of while the board comes round from a reversal.
- Against a rival, the advice to bank a ride stops once two rides have scored. Until then, after a
  wipeout, it comes as soon as the lip falls on a ride that has points. It's urgent, says "The lip
  is falling! Space keeps your points." and puts nothing over the picture.

### Screens
- How my ride ended is below the picture for the whole tow, and over it for the first 2 seconds, or
  6 after a wipeout.
- The clock is black on yellow from 0:30.
- The results say how each surfer's last ride ended, unless they caught no wave. If the results
  don't fit on the screen, they lose the blank line under the verdict, or when I'm alone, the one
  above the total.
- After the results, `r` surfs the same reef again. There and on the title, `n` goes to the next
  reef, which after 4294967295 is 0. Both keep the choice of rival. Nothing is saved.
- The current heat's totals are printed on the way out, with the name of that heat's rival. On the
  title, that's the heat which Space would start. After Ctrl-C, the exit code is 130.

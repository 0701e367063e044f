# Notes

## Rules that must always hold
1. A wave breaks where it's too tall for the water beneath it, counting the tide, and nowhere else.
2. Waves slow and steepen as the water gets shallower.
3. I can learn the line: the same wave on the same tide breaks in the same place.
4. Dropping down the face gives me pace, and climbing it costs me pace.
5. A turn nearer the breaking edge never scores less than the same turn further away. A top turn
   and one off the lip are different turns.
6. My total is the sum of my two highest completed rides, so nothing I try later can lower it.
7. Every reef that I'm given can be surfed by following the advice. Against any rival, that still
   gets me two scoring rides.
8. No cutback scores unless the board really went a meter back, and none scores twice.
9. No wave is ridden by both me and the rival, and nobody catches one while the other's call on it
   stands.
10. The rival plays fair: its total is the sum of its two highest completed rides, really ridden, and
    it never changes the sea or my ride.
11. The same reef, rival and keys at the same ticks give the same heat.
12. Each rebound gives its 1 m/s once, and only to the ride that made it.
13. A reversal that doesn't score as a cutback gives no pace.
14. What the advice says of a wave is true of it.

## Other rules
- A completed ride is one that the surfer ends on their feet, by kicking out or by riding until the
  wave leaves them. A wipeout isn't one, and scores nothing.
- A session is a heat of four minutes.
- A ride that's under way when time runs out may be finished, and counts, whether it's mine or the
  rival's. Quitting abandons it. The tick that runs the clock out is the last that can catch a wave.
- A ride's score is the sum of its turns, so a ride without turns is completed with 0.
- A turn's key press needs some pace, out of white water. A top or bottom turn also needs 30% of the
  face since the last one, and a cutback 4 m since the last reversal, whether or not those scored.
- A turn scores nothing on a wave with no breaking edge. For a cutback that's judged as the meter is
  made, and there's no second chance.
- A cutback whose meter is made on the tick that ends the ride counts.
- A cutback that scores 5 m or less from the edge is a rebound. Its pace comes at the end of that
  tick, in time to save a board that would have stalled. On a climb it comes on the first tick that
  drops or is level, as along the lip, and it's lost if the ride ends first.
- "PADDLE!" comes when the crest is within 12 m, or within eight times the wave's height if that's
  less. Over reefs 0 to 499, obeying "Good spot" and then "PADDLE!" misses at most 1 in 50 waves
  under 1.2 m, and 1 in 50 of the rest, at once or three times a second.
- "The next wave will break outside you" is said only if it has broken in line with me, or if on the
  present tide there's water shallow enough to break it between its crest and me, counting where I
  sit. Any other advice to paddle out says "Barely deep enough for this wave. Paddle out ↑."
- After any reversal, even one that can't score, the advice asks for no other until the meter is
  made, unless the wave has already broken where you are. It still warns of a closeout meanwhile.
- Drag slows a board that's level or climbing, but never outweighs a drop, even in white water. There
  a climb can stop the board dead.
- It's safe to be low under a falling lip, but not high beside it. You can't kick out in white water.
- A ride is also completed when you run out of pace, leave the side of the reef or near the beach.
- After a ride you're towed back to where you began. That takes 5 seconds, or 9 after a wipeout.
- White water that's at least 0.3 m high pushes a paddler a few meters towards the beach, and does
  no other harm. Lower foam passes under a paddler, but is still white water to a rider.
- Waves are 1.1 to 2.1 m, in sets of three or four. The tide moves 0.4 m either side of its mean.
- Each arm of a reef ends either in a channel, where the wave fades, or in a closeout.
- The results say how each surfer's last ride ended, unless they caught no wave. If the results don't
  fit on the screen, they lose a blank line.
- After the results, `r` surfs the same reef again. There and on the title, `n` goes to the next
  reef, which after 4294967295 is 0. Both keep the choice of rival. Nothing is saved.
- The current heat's totals are printed on the way out, with the name of that heat's rival. On the
  title, that's the heat which Space would start.
- Over reefs 0 to 99, a player who follows the advice beats the novice at least 80 times, the club
  surfer 30 to 70 times, and the pro at most 20.
- Paddling towards the beach, for a call, lasts as long as the stroke: 0.6 s from the last ↓.
- The holder has one call at a time. It stands even if they stop paddling or the wave breaks, until
  the crest passes them or they catch a wave. The other can catch it from the tick after it passes.
- If we catch different waves on the same tick, the holder hands over priority. If both tows end on
  the same tick, the holder keeps it.
- Whenever my next wave is one that the rival has caught or called, the advice says so and nothing
  else. After the horn, it gives no advice about catching waves.
- Against a rival, after a wipeout and until two rides have scored, the advice is to kick out as soon
  as the lip falls on a ride that has points. Otherwise the waves that are left could all be lost.
  It's urgent, says "The lip is falling! Space keeps your points." and puts nothing over the picture.

# Just Ahead of the Break

This is a surfing game for the terminal. Sets of waves roll over a generated reef, slowing and
steepening until they break. You learn where that happens, paddle into a wave, and score points by
turning close to its breaking edge. A heat lasts four minutes, and your best two rides make your
total. You can surf alone, or against a computer surfer.

    stet build                # writes tmp/main
    tmp/main                  # a random reef
    tmp/main 6                # reef 6, with the same waves and tide every time
    tmp/main 6 --rival club   # the same, against a computer surfer: novice, club or pro

## Your first wave
The bottom line of the screen tells you what to do next, and reef 6 starts you in the right place.

1. Run `tmp/main 6`, and press Space. The advice is "Good spot. Wait for the wave to come close."
2. At 3:52 on the clock, that changes to "PADDLE! Hold ↓". Hold ↓ until you stand up.
3. Press nothing more. The board drops down the face and slows, and the ride ends with "The wave
   left you: 0 points on the card."
4. A jet ski tows you back, and after 5 seconds you're paddling again.

That ride scored nothing because it had no turns. On your next one, press ↑ when you're near the
bottom of the face and ↓ when you're near the top, over and over. That keeps up your pace, and each
of those turns can score. If you see "CLOSING OUT!", press Space to leave the wave with your points.

## How to play
You look out to sea from the beach side, and the chart on the right shows the reef from above. Pale
water is shallow, and yellow marks where the last wave broke. Your card is the list of your
completed rides.

| Key | In the water | On a wave |
|-|-|-|
| ↓ or s | Paddle in. Hold it to catch a wave | Drop down the face, gaining pace |
| ↑ or w | Paddle out | Climb the face, losing pace |
| ← → or a d | Paddle along the reef | Cut back |
| Space | | Kick out, and keep the ride's points |

`p` pauses and shows the whole reef, and `q` quits. Every letter works as a capital too.

- **Sit just outside the break.** Big waves and low tides break further out. You ride away from the
  peak, so the side that you sit on chooses the arm of the reef.
- **Pump for pace,** with ↑ at the bottom and ↓ at the top. It only pays where the face is steep.
- **Read ahead.** Where the shallows run nearly level on the chart, a whole section falls at once,
  so arrive with a lead. Where they slant towards the beach, there's time to cut back. A face turns
  green just before it falls. The advice "The section ahead is about to fall" can come just after
  that lip has begun to fall.
- **Get out in time.** A second in white water is a wipeout, which loses the ride's points.
  "CLOSING OUT!" means that the wave is broken or about to fall for 30 m on both sides of you. That
  warning takes the place of a turn's callout, and of the advice to bank a ride under a falling lip,
  which you get against a rival after a wipeout.
- **Finish on your feet.** A ride is completed when you kick out, run out of pace, leave the side of
  the reef or get near the beach. One that's under way when time runs out, at the horn, can still be
  finished, and counts.

## Scoring a turn
A ride's score is the sum of its turns. Each is worth its most at the breaking edge, and that fades
to nothing 25 m away. In this table, 0% is the bottom of the face and 100% is the lip.

| Turn | Key | Where it has to be | The run that it needs | Most points |
|-|-|-|-|-|
| Bottom turn | ↑ | At 35% or lower | A drop of 30% of the face | 30 |
| Top turn | ↓ | At 60% or higher | A climb of 30% of the face | 50 |
| Off the lip | ↓ | At 85% or higher, on a face that's about to fall | A climb of 30% of the face | 80 |
| Cutback | ← or → | At any height | 4 m along the wave | 100 |

Every turn also needs a pace of 3.5 m/s as you press the key, and three blocks of the Pace bar are
enough. Nothing scores in white water, or on a wave that has no breaking edge.

The run is measured from the last time that you turned up or down, or for a cutback from your last
reversal, whether or not that scored. **So if you turn too near the middle, you score nothing.**
Turning at 38% and 62% is too tight, and turning at 30% and 70% works well.

- **Bring a cutback round.** It counts once the board has come 1 m back from the furthest that it
  went the old way, and scores by the gap to the edge at that moment, or not at all in white water.
  Reverse again, kick out or lose the wave before then, and there's no cutback, but ↑, ↓ and a pause
  don't spoil it. Every reversal costs 8% of your pace, whether or not it comes to count.
- **Rebound off the break.** A cutback that scores 5 m or less from the edge, on either side of it
  and whichever way you've turned, gives 1 m/s of extra pace, and is called out as in "Cutback +88,
  rebound". That's ordinary pace, and wears off like any other. Climbing always costs pace, so if
  you're on the way up, it comes when you start to drop or reach the lip. No other turn rebounds.

## A heat against a rival
On the title and the results, `v` steps through no rival, the novice, the club surfer and the pro.
The rival surfs by your rules, starting on the left of the peak, and you never collide. It's violet,
or `R` when it's drawn in characters, and on the charts it's a cross where you're a plus. Its form
varies from reef to reef, the club surfer's most of all, and doesn't depend on the score.

**The higher total wins,** then the higher best ride, and otherwise it's a draw. After the horn
nobody catches a wave, and the results wait for any ride that's under way. The screen's second line
shows who has priority, the score that whoever is losing needs from one more ride, the rival's total
and how its last ride ended.

**Priority** settles who gets a wave. One of you always holds it, and the rival has it first.
- A wave that one of you has caught can never be caught by the other.
- The holder calls their next wave by paddling towards the beach with its crest unbroken, uncaught
  and within 12 m behind. The other then can't catch it until its crest has passed the caller.
- The holder hands over priority by catching a wave, or by letting one that they called pass. So to
  keep it, stop paddling in before a wave that you don't want is within 12 m.
- Whoever's tow ends while the other is still riding or being towed takes priority.
- If both would catch a wave on the same tick, the holder gets it.

## Your terminal
The game is best at 80 by 24 or larger, with 24-bit color, and also works with 256 colors. With
fewer, or none, the view and the charts are drawn in characters, and `~` on a chart is an unbroken
crest. The title and the results fit in 50 by 14.

In a very large terminal or on a slow link, keys can lag, and holding one can slow or stop the
clock. The game kept time at 320 by 90, but not at 380 by 100. At 80 by 24, it kept time on a link
of 2 Mbit/s, but not on one of 1 Mbit/s.

## What's proved
Stet's compiler proves the game's main rules, for every reef and whatever you press. In short, you
can rely on these:

- A wave breaks exactly where it's too tall for the water beneath it.
- Dropping gains pace, and climbing loses it.
- The same turn never scores less for being nearer the edge.
- Your total is the sum of your two highest completed rides, and nothing later in the heat lowers
  it.
- The rival catches waves, rides and scores by your rules, and never shares a wave with you.

The next three lists say exactly what's proved, and "Where the proofs stop" gives all their limits.

### The sea
- **Breaking.** A part of a wave breaks exactly when its height reaches 0.78 of the depth there,
  counting the tide, and it stays broken. Nothing that either surfer does changes the sea.
- **Shallow water.** A wave's speed depends only on the water beneath it. Until it breaks, its
  height depends only on that and its swell. A centimeter less water makes it slower, taller and
  steeper.
- **Foam.** White water pushes a paddler exactly when it's at least 0.3 m high and within 5 m behind
  them. Otherwise they move as if no wave were there.

### Your ride
- **Catching.** You catch the next wave exactly when it's steep, unbroken and close behind a board
  that's up to speed, unless priority or the horn forbids it. Every ride starts at 3 m/s, with no
  points and nothing left over from the last, and sets off away from the peak.
- **Pace.** Dropping gains pace, and climbing loses it. Staying level loses it too, unless a rebound
  pays just then. A key press alone never gains any, and a reversal costs some.
- **Turns.** A press of ↑ or ↓ counts exactly when it has all that "Scoring a turn" asks for.
  Holding a key earns nothing more.
- **Points.** A turn is scored by its true gap to the nearest edge of your wave, and within 25 m,
  each meter nearer scores more for the same kind of turn. No turn is changed or lost while the ride
  lasts, and the ride's score is the sum of their points.
- **Cutbacks.** No key press scores one by itself. A reversal has one chance, when the board is
  first 1 m back from the furthest that it went. It counts exactly when you pressed with the pace
  and the run that it needs, you were out of white water both then and now, and the wave has an
  edge. Reversing again cancels it, and ↑ and ↓ don't.
- **Rebounds.** Every cutback that scores 5 m or less from the edge is a rebound, and no other turn
  is. Each adds 1 m/s once, to the ride that made it. That comes at once, or on a climb when the
  board stops rising, if the ride lasts that long. A reversal that doesn't score adds none.
- **Endings.** You can't wipe out on an unbroken face, or complete a ride in white water. Kicking
  out works anywhere but in white water. A ride completes by itself exactly when you're clear of the
  break, and are near the beach, out of pace or off the reef. Each tick, which is a 25th of a second,
  goes by the water where you began it. The horn doesn't end a ride, and no key shortens a tow.
- **Advice.** On an unbroken face, it never asks for a reversal while the board has yet to come a
  meter back from the last one. It says "The lip is falling!" only where it is, on a ride that has
  points.

### The heat
- **The total.** A ride that ends in anything but a wipeout goes on the card once, with its score,
  and nothing else does. The total is the sum of the two highest on the card.
- **The clock.** During a heat nothing lowers your total or starts another reef, and nothing changes
  the heat during a pause. Unless you quit, it ends only when time is up and neither surfer is
  riding.
- **Priority.** No wave is ridden by both of you, and nobody catches one after the horn or while the
  other's call on it stands. Calls are made, priority changes hands and waves are refused just as
  the rules above say, and at no other time.
- **Fair play.** The rival presses at most one key a tick, and all that's proved of your rides and
  your total holds for its own. Your keys don't move it, and all that it can do to you is keep you
  off a wave.
- **Advice against a rival.** Before the horn, it says that your next wave is the rival's exactly
  when the rival has caught or called it. It warns of a closeout exactly when it would if you were
  alone.
- **Winning.** One card beats another exactly when it has the higher total, or the same total and
  the higher best ride. The score that's needed is the smallest that would win with one more ride.

### Where the proofs stop
- The proof about shallow water covers depths from 0.3 to 10 m, and swells from 0.5 to 3 m.
- The proofs about pace cover a surfer on the face at up to 50 m/s, on a wave of up to 10 m, in 0.01
  to 10 m of water. That real rides stay within those limits is only tested. A board below 0.1 m/s
  may have no pace to lose, and a drop of under a millionth of the face isn't counted.
- Indexes and arithmetic that the compiler can't show to be safe are checked at run time, and so is
  that a ride's wave is still in the sea. The proofs are about the calls that pass those checks.

These parts of the game aren't proved, and are only tested:
- reading the keys, keeping time, and all that's shown or printed;
- working out the seabed and the tide;
- which wave is next, and its height and steepness just where you are;
- applying the rule about foam to each wave that comes;
- how a paddler gets up to speed, how the board moves, and how much pace is gained or lost;
- the most that each kind of turn is worth;
- when a broken wave turns white, that it then wipes you out, and how long a tow takes;
- the rest of the advice, including what counts as a closeout;
- where the rival starts, and that it paddles and is towed no faster than you.

## What's only tested
Tests try these on many reefs and inputs, but can't rule out an exception.

- The same wave on the same tide breaks on the same line, whatever other waves there are, and the
  yellow line marks it. Waves come in sets, and stay until they're up the beach.
- Reefs can be surfed: a simulated player who follows the advice completes two scoring rides on
  both arms of reefs 0 to 99, and on a sample of others. They do against each rival too, on reefs 0
  to 99 and on both arms of a sample. An unfair reef could still exist.
- Over reefs 0 to 99 that player beats the novice at least 80 times, the club surfer 30 to 70 times
  and the pro at most 20. The player turns at 30% and 70% of the face, and reacts either at once or
  three times a second.
- The same reef, rival and keys at the same ticks give the same heat.
- The readings, the callouts and the results say what's happening in the game, and both charts show
  the surfers. In characters they show every unbroken crest, except under a surfer's mark.
- Following the advice catches a wave from anywhere, and a "good spot" is one where the next wave
  arrives unbroken and soon stands up. "Too deep", "Barely deep enough" and "will break outside you"
  are true of that wave, on the present tide.
- Obeying "Good spot" and then "PADDLE!" misses at most 1 wave in 50, of any size, whether you react
  at once or three times a second. Alone on reefs 0 to 499 it missed none, of over 270 waves under
  1.2 m and 2,650 bigger ones, as slow/misses.stet counts. From good spots elsewhere on a reef, it
  has missed about 1 in 20,000. A "PADDLE!" with no "Good spot" before it is only a last chance, as
  when a wave is already on you at the end of a tow, or you're inside the break.
- The clock runs only while surfing, so a pause costs no time.
- The screen is drawn at sizes from nothing up to 80 by 24, the keys work, and the terminal is put
  back afterwards. test/run.stet catches a wave in the built program.

# Just Ahead of the Break

A surfing game for the terminal. Sets of waves roll over a generated reef, slowing and steepening
until they break. Pick one, paddle into it and surf along its breaking edge. Your best two rides in
four minutes make your total.

    stet build      # writes tmp/main
    tmp/main        # a random reef
    tmp/main 6      # reef 6, with the same waves and tide every time

It's best at 80 by 24 or larger, with 24-bit color. It also works with 256 colors, or none. Keys
can lag in a very large terminal, such as 480 by 135.

## How to play
You look out to sea from the beach side, and the chart on the right shows the reef from above. Pale
water is shallow, and yellow marks where the last wave broke. The bottom line gives advice.

| Key | In the water | On a wave |
|-|-|-|
| ↓ or s | Paddle in. Hold it to catch a wave | Drop down the face, gaining pace |
| ↑ or w | Paddle out | Climb the face, losing pace |
| ← → or a d | Paddle along the reef | Cut back |
| Space | | Kick out, and keep the ride's points |

`p` pauses and shows the whole reef, and `q` quits. Every letter works as a capital too.

- **Sit just outside the break.** Big waves and low tides break further out. You ride away from the
  peak, so the side that you sit on chooses the arm of the reef.
- **Pump for pace,** with ↑ at the bottom and ↓ at the top. It only pays where the face is steep.
- **Read ahead.** Where the shallows run nearly level on the chart, a whole section falls at once, so
  arrive with a lead. Where they slant towards the beach, there's time to cut back. A face turns
  green just before it falls.
- **Turn near the edge.** A bottom turn is worth up to 30, a top turn 50, one off the lip 80 and a
  cutback 100. That fades to nothing 25 m from the edge.
- **Bring a cutback round.** It counts once the board has come 1 m back from the furthest that it
  went the old way, and scores by the gap to the edge at that moment, or not at all in white water.
  Reverse again, kick out or lose the wave before then, and there's no cutback, but ↑, ↓ and a pause
  don't spoil it. Every reversal costs 8% of your pace, whether or not it comes to count.
- **Get out in time.** A second in white water is a wipeout, which loses the ride's points.

## What's proved
- **Breaking.** At each tick, a part of any wave in the sea breaks exactly when its height reaches
  0.78 of the depth, which is the seabed's there plus the sea's tide, and it stays broken. Nothing
  that the surfer does changes the sea. Working out the seabed and the tide, and showing them, is
  only tested.
- **Shoaling.** A wave's speed comes from the water beneath it alone, and until it breaks, its
  height from that and its swell. A centimeter less water makes it slower, taller and steeper, for
  depths from 0.3 to 10 m and swells from 0.5 to 3 m.
- **Catching.** The next wave is caught exactly when it's steep, unbroken and close behind a board
  that's up to speed. A ride starts with no points and sets off away from the peak. How the board
  gets up to speed, which wave is next, and how steep it is just there, are only tested.
- **Foam.** The next wave pushes a paddler exactly when it's white water of 0.3 m or more, within
  5 m. Otherwise they move just as they would with no wave there. How high the foam is just there,
  and which wave is next, are only tested.
- **Pace.** On every tick of a ride, dropping by a millionth of the face or more gains pace, and
  climbing or staying level loses it. A key press alone never gains any, and a reversal costs some.
  Below 0.1 m/s there may be none to lose, and the proof says only that those leave the board below
  0.1 m/s. That's for a surfer on the face at up to 50 m/s, on a wave of up to 10 m, in 0.01 to 10 m
  of water. That real rides stay within those limits, and how the board moves, are only tested.
- **Turns.** A press of ↑ or ↓ is recorded as a turn exactly when it has the pace and the height
  that the turn needs, out of white water, on a wave that has a breaking edge. Off the lip needs a
  steep face. Holding a key earns nothing more. A turn is recorded with its true gap to the nearest
  edge of the wave that's being ridden, and is never changed or lost while the ride lasts. Within
  25 m, each meter nearer scores more for the same kind of turn. A ride's score is the sum of its
  turns' points. How steep the face is at the surfer, and that foam beside it doesn't flatten it, are
  only tested.
- **Cutbacks.** No key press scores one. A reversal is recorded as a cutback on the first tick that
  leaves the board 1 m back from the furthest that it went, exactly when the press had the pace and
  the run, out of white water, and the board is now out of white water on a wave with an edge.
  Either way it can't score after that. Reversing again cancels it, and ↑ and ↓ don't.
- **Advice.** On an unbroken face, it never asks for a reversal while the board has yet to come a
  meter back from the last one. The rest of the advice is only tested.
- **Endings.** A tick is judged at the place where the surfer began it. If that's an unbroken face
  they don't wipe out, and if it's white water the ride isn't completed. Out of white water, kicking
  out works. Otherwise a ride is completed exactly when the surfer is clear of the break, and is
  near the beach, out of pace or off the reef. The horn doesn't end it, and no key shortens the tow
  after it. When a broken wave turns white, and how long a wipeout and a tow take, are only tested.
- **The total.** A ride that ends in anything but a wipeout goes on the card once, with its score,
  and nothing else does. The total is the sum of the two highest on the card. During a heat nothing
  lowers it or starts another reef, and nothing changes the heat during a pause. Unless you quit, a
  heat ends only when time is up and the last ride is over. Showing the total, and printing it on
  the way out, are only tested.

## What's only tested
- The same wave on the same tide breaks on the same line, whatever other waves there are, and the
  yellow line marks it. Waves come in sets, and stay until they're up the beach.
- Reefs can be surfed: a simulated player who follows the advice completes two scoring rides on
  both arms of reefs 0 to 99, and on a sample of others. An unfair reef could still exist.
- The readings, the callouts and the results say what's happening in the game, and both charts show
  the surfer.
- Following the advice catches a wave from anywhere, and a "good spot" is one where the next wave
  arrives unbroken and soon stands up. That particular wave can still be missed, since a small one
  breaks behind a surfer who paddles too early.
- The clock runs only while surfing, so a pause costs no time.
- The screen, at sizes from nothing up to 80 by 24, the keys, and putting the terminal back.
  test/run.stet catches a wave in the built program.

Indexes and arithmetic that the compiler can't show to be safe are checked at run time, and so is
that a ride's wave is still in the sea. The proofs are about the calls that pass those checks.

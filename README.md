# Just Ahead of the Break

A surfing game for the terminal. Sets of waves roll over a generated reef, slowing and steepening
until they break. Pick one, paddle into it and surf along its breaking edge. Your best two rides in
four minutes make your total.

    stet build      # writes tmp/main
    tmp/main        # a random reef
    tmp/main 6      # reef 6, with the same waves and tide every time

It's best at 80 by 24 or larger, with 24-bit color. It also works with 256 colors, or none.

## How to play
You look out to sea from the beach side, and the chart on the right shows the reef from above. Pale
water is shallow, and yellow marks where the last wave broke. The bottom line gives advice.

| Key | In the water | On a wave |
|-|-|-|
| ↓ or s | Paddle in. Hold it to catch a wave | Drop down the face, gaining pace |
| ↑ or w | Paddle out | Climb the face, losing pace |
| ← → or a d | Paddle along the reef | Cut back |
| Space | | Kick out, and keep the ride's points |

`p` pauses and shows the whole reef, and `q` quits.

- **Sit just outside the break.** Big waves and low tides break further out. You ride away from the
  peak, so the side that you sit on chooses the arm of the reef.
- **Pump for pace,** with ↑ at the bottom and ↓ at the top. It only pays where the face is steep.
- **Read ahead.** Where the shallows run nearly level on the chart, a whole section falls at once, so
  arrive with a lead. Where they slant towards the beach, there's time to cut back. A face turns
  green just before it falls.
- **Turn near the edge.** A bottom turn is worth up to 30, a top turn 50, one off the lip 80 and a
  cutback 100. That fades to nothing 25 m from the edge.
- **Get out in time.** A second in white water is a wipeout, which loses the ride's points.

## What's proved
- At each step, a part of a wave breaks exactly when its height reaches 0.78 of the depth, which is
  the seabed's there plus the tide that it's given, and it stays broken. Working out the height, the
  seabed and the tide is only tested.
- A turn is recorded with its true gap to the nearest breaking edge, and steering never changes an
  earlier turn. Within 25 m, each meter nearer scores more. Which key presses count as turns,
  where the surfer is at the time, and adding up a ride's turns are only tested.
- A ride that ends in anything but a wipeout goes on the card once, with the score that it had, and
  nothing else does. The total is the sum of the two highest on the card, and another ride never
  lowers it. When a ride ends, and how, is only tested.

## What's only tested
- Waves slow and steepen in shallow water, and the same wave on the same tide breaks on the same line.
- Dropping gains pace, climbing costs it, and a wave can't be caught without paddling up to speed.
- Reefs can be surfed: on generated reefs, a simulated player who follows the advice completes two
  scoring rides on either arm.
- The screen, at sizes from nothing up to 80 by 24, the keys, and putting the terminal back.
  test/run.stet catches a wave in the built program.

Indexes and arithmetic that the compiler can't show to be safe are checked at run time.

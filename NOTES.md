# Notes

## Open questions
- **What is a "completed" ride?** The spec doesn't say. Here it's one that the surfer ends on their
  feet, by kicking out or by riding until the wave leaves them. A wipeout scores nothing.
- **How long is a session?** The spec doesn't say. Here it's a heat of four minutes.

## Rules that must always hold
1. A wave breaks where it's too tall for the water beneath it, counting the tide, and nowhere else.
2. Waves slow and steepen as the water gets shallower.
3. I can learn the line: the same wave on the same tide breaks in the same place.
4. Dropping down the face gives me pace, and climbing it costs me pace.
5. A turn nearer the breaking edge never scores less than the same turn further away.
6. My total is the sum of my two highest completed rides, so nothing I try later can lower it.
7. Every reef that I'm given can be surfed.

# Notes

## Rules that must always hold
1. Nobody lies: what the islanders say, every tangle and the story at the end all agree with one
   history of the night.
2. No reason ever clears the person who did it, nobody is given a false reason, and a call that fails
   tells me nothing.
3. If what I've heard and hauled proves someone innocent, some call clears them, and that includes an
   anchor that lies with a severed end.
4. Every seed has exactly one answer, and I can prove it before the tide turns without luck: it's
   enough to keep following leads, whichever of them I pick, or to do as the mate says.
5. I get five hauls among nine places, and only dragging a new place spends one. A typing slip costs
   me nothing.
6. Every seed gives the night that it always has.
7. Whoever did it, and however I played, the first message through is a kind one for them.
8. Until I name someone, nothing that's printed tells me more than the confessions, the meter and my
   hauls do.

## Other rules
- An anchor falls together with its rope, and both severed ends fall at the moment that the
  culprit's anchor does. That anchor never lies with an end, since neither would be on top.
- Following leads takes four or five hauls, or fewer if an anchor that lies with an end clears
  someone. A lucky haul off the leads may be quicker, and a wasted one may leave the night unprovable.
- The radio works after the tide has turned. A call that the evidence doesn't back clears nobody and
  gives nothing away. Such calls and hints cost nothing, but are counted in the mate's closing log.
- A call that says `end` gives the lower-numbered place if there are two. The list of losses marks
  that sleeper "with an end" until the evidence shows whether they were too early or too late.
- "End" is a reason only in a line that has neither "early" nor "late". It also answers the mate's
  "too early, or too late?".
- The mate's hint first names anyone who can be cleared, for any reason. Otherwise she gives the
  lowest-numbered lead, and never a hope of clearing someone who's asleep. Once the tide has turned,
  she calls the naming a guess only if more than one person could have done it.
- Anyone who isn't cleared can be named on a guess, so that a game whose hauls were wasted still has
  an end. Naming someone while others are awake has to be confirmed, and ends the game, right or wrong.
- Quitting, or the end of the input, gives the seed and keeps the answer secret. Nothing is saved.
- People go by name or trade, and any name can be cut to three letters. "Her", "sea" and "she" are
  only taken for names when they stand alone. A line that could mean two places or two people does
  nothing, and nor does an answer to "too early, or too late?" that has a name in it, or "not", "never",
  "isn't" or "wasn't". The question then still stands.
- A haul, a yes and quitting can't be taken back, so they're refused if the line has a spare word,
  apart from "please", "now" and a few that go with a place, such as "at the".

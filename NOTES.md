# Notes

## Open questions
- Should an anchor that's known to lie with a severed end clear its owner, before that place is
  dragged? Today it doesn't, which falls short of rule 3. It's either under that end or over it, so
  it's innocent, but a call has to say "too early" or "too late". The place is always a lead, so this
  only costs a player who has wasted hauls. It comes up in the opening of about two seeds in five,
  and one choice of five places in twenty ends with the culprit known but someone else still awake.
  To see it, play seed 0 and drag 1, 2, 3, 4 and 9. Accepting such a call would need a third kind of
  alibi, and would clear someone before the first haul on those seeds. Refusing such nights would
  change what seeds give.
- SPEC.md doesn't say whether the player may guess. Here a person can only be cleared by proof, but
  anyone who isn't cleared can be named, so that a game whose hauls were wasted still has an end.
- SPEC.md says "a few places". Here that's five hauls among nine places.

## Rules that must always hold
1. Nobody lies: what the islanders say, every tangle and the story at the end all agree with one
   history of the night.
2. I can never clear the person who did it, and nobody is told "too early" or "too late" falsely.
3. If what I've heard and hauled proves someone innocent, I can clear them.
4. Every seed has exactly one answer, and I can prove it before the tide turns without luck: it's
   enough to keep following leads, whichever of them I pick.
5. I get five hauls, and only dragging a new place spends one. A typing slip costs me nothing.
6. The same seed always gives the same night.
7. Whoever did it, and however I played, the first message through is a kind one for them.
8. Until I name someone, nothing that's printed tells me more than the confessions, the meter and my
   hauls do.

## Other rules
- An anchor falls together with its rope, and both severed ends fall at the moment that the
  culprit's anchor does. That anchor never lies with an end, since neither would be on top.
- Following leads takes four or five hauls. A lucky haul off the leads may be quicker, and a wasted
  one may leave the night unprovable.
- The radio works after the tide has turned. A call that the evidence doesn't back clears nobody and
  gives nothing away. Such calls and hints cost nothing, but are counted in the mate's closing log.
- Once the tide has turned, the mate's hint says who is ruled out by an anchor that lies with an end,
  and calls the naming a guess only if more than one person could have done it.
- Naming someone while others are awake has to be confirmed, and ends the game, right or wrong.
- Quitting, or the end of the input, gives the seed and keeps the answer secret. Nothing is saved.
- People go by name or trade, and any name can be cut to three letters. "Her", "sea" and "she" are
  only taken for names when they stand alone. A line that could mean two places or two people does
  nothing, and nor does an answer to "too early, or too late?" that has a name in it, or "not", "never",
  "isn't" or "wasn't". The question then still stands.
- A haul, a yes and quitting can't be taken back, so they're refused if the line has a spare word,
  apart from "please", "now" and a few that go with a place, such as "at the".

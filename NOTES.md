# Notes

## Rules that must always hold
1. Nobody lies: what the islanders say, every tangle and the story at the end all agree with one
   history of the night.
2. No reason or working ever clears the person who did it, and nobody is given a false reason.
3. If what I've heard and hauled proves someone innocent, some call clears them, and that includes an
   anchor that lies with a severed end.
4. Every seed has exactly one answer, and I can prove it before the tide turns without luck: it's
   enough to keep following leads, whichever of them I pick, or to do as the mate says.
5. I get five hauls among nine places, and only dragging a new place spends one. A typing slip, even in
   a working, and following a thing cost nothing: my hauls, who's asleep and the mate's log don't change.
6. Every seed gives the night that it always has.
7. Whoever did it, and however I played, the first message through is a kind one for them.
8. Until I name someone, nothing that's printed tells me more than the confessions, the meter and my
   hauls do, not even a call that fails.
9. On hard, a working is judged for the last person and reason that I gave, and clears them exactly when
   one account or one hauled tangle shows each step. If the ordinary game could clear someone, the hints
   end in a line that does.
10. Without `--hard`, nothing of the hard game shows, and `because` is a word like any other.
11. Following a thing never disagrees with the chart.
12. Which apostrophe I type never changes the reply.
13. A call or a naming never goes to one person when its line names another, with or without "'s",
    outside a working.

## Other rules

### Play
- An anchor falls together with its rope, and both severed ends fall at the moment that the culprit's
  anchor does. That anchor never lies with an end, since neither would be on top.
- A call that says `end` gives the lower-numbered place if there are two. The list of losses marks
  that sleeper "with an end" until the accounts and hauls chain their anchor to an end.
- The mate's hint first names anyone who can be cleared, for any reason. Otherwise she gives the
  lowest-numbered lead. She speaks of a guess only once the tide has turned.
- Only someone who's awake can be named. While others are awake too, the naming has to be confirmed. It
  ends the game, right or wrong.
- Quitting, or the end of the input, gives the seed and keeps the answer secret. Nothing is saved.

### Reading a line
- A question stands through a blank line or a slip, and any command drops it, even a `because` that
  nobody asked for. The exceptions are on hard. A question that asks for a working outlasts the commands
  that README.md lists, and a slip in a working puts that question in place of any other.
- An answer to the mate is a slip if it has a name in it or gives no reason, so `too near the end` is
  one. While someone waits for a working, so is an answer that gives only `end`, such as
  `too close, with an end`.
- A haul, a yes and quitting can't be taken back, so they're slips if the line has a second place or a
  spare word, apart from "please", "now" and a few that go with a place, such as "at the".
- A name that an apostrophe joins to anything but "s", as in "Oskar'll", picks nobody, but still stops
  the line from going to someone else. A place takes no extra "s", and a thing's own words take only "'s".
- A thing's words come in any order, and case, marks and "the" don't matter. Its owner's name or trade
  is whole with or without "'s". So `tam crab` is Tam's crab pot, `crab anchor` is his anchor, and `cra`
  and `crabs` are slips.
- `follow` takes one entry of a working, in both games. So a spare comma is ignored, but a spare word,
  even "please", is a slip, and so are two entries, as in `follow crab, anchor`.

### The hard game
- The title says "hard", and the last line gives `--hard` with the seed.
- An `early` or `late` for someone awake is asked for its working, provable or not, and isn't a hasty
  call. `end,kite,anchor` then counts as beginning with "end", though it has no spaces.
- A working starts at the first `because`. It's ignored if the words before it give `end`, no reason, or
  someone who's asleep.
- The first entry that fits no thing or several is a slip, and is counted as it was typed. Failing that,
  so is a list that's empty, or doesn't run from the end to their anchor or back. A spare comma makes
  no entry.
- A working that's accepted is read out step by step from the end, even if fewer would do. Each step
  cites an account if one shows it, and otherwise the place that was dragged first.
- A hasty call names the first step from the end that isn't shown, true or not. A thing that's given
  twice running is such a step.
- The mate counts her hints about each person, whatever happens between them. The first only names
  them. Later ones give `end` if that would do. Otherwise they give the steps that the ordinary game
  would read out now: one in the second hint, two in the third, and so on until the line is whole.

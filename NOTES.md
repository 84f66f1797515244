# Notes

## Open questions
None.

## Rules that must always hold
1. Nobody lies: what the islanders say, every tangle and the story at the end all agree with one
   history of the night.
2. No reason or working ever clears the person who did it, nobody is given a false reason, and a call
   that fails tells me nothing that I haven't been shown.
3. If what I've heard and hauled proves someone innocent, some call clears them, and that includes an
   anchor that lies with a severed end.
4. Every seed has exactly one answer, and I can prove it before the tide turns without luck: it's
   enough to keep following leads, whichever of them I pick, or to do as the mate says.
5. I get five hauls among nine places, and only dragging a new place spends one. A typing slip costs
   me nothing.
6. Every seed gives the night that it always has.
7. Whoever did it, and however I played, the first message through is a kind one for them.
8. Until I name someone, nothing that's printed tells me more than the confessions, the meter and my
   hauls do.
9. On hard, early or late clears someone exactly when one account or one hauled tangle shows each step
   that I gave. If the ordinary game could clear someone, the hints end in a line that does.
10. Without `--hard`, nothing of the hard game shows, and `because` is a word like any other.
11. Following a thing never disagrees with the chart.
12. Following things never changes my hauls, who's asleep, or the mate's log.
13. Which apostrophe I type never changes the reply.
14. A call or a naming never goes to one person when its line names another, with or without "'s",
    outside a working.
15. A working is judged for the last person and reason that I gave, and a slip in it costs me nothing.

## Other rules
- An anchor falls together with its rope, and both severed ends fall at the moment that the
  culprit's anchor does. That anchor never lies with an end, since neither would be on top.
- Following leads takes four or five hauls, or fewer if an anchor that lies with an end clears
  someone. A lucky haul off the leads may be quicker, and a wasted one may leave the night unprovable.
- The radio works after the tide has turned. A call that the evidence doesn't back clears nobody and
  gives nothing away. Such calls and hints cost nothing, but are counted in the mate's closing log.
- A call that says `end` gives the lower-numbered place if there are two. The list of losses marks
  that sleeper "with an end" until the accounts and hauls chain their anchor to an end.
- An answer to the mate whose "end" isn't a reason, such as `too near the end`, isn't caught, and her
  question still stands.
- The mate's hint first names anyone who can be cleared, for any reason. Otherwise she gives the
  lowest-numbered lead, and never a hope of clearing someone who's asleep. Once the tide has turned,
  she calls the naming a guess only if more than one person could have done it.
- Anyone who isn't cleared can be named on a guess, so that a game whose hauls were wasted still has
  an end. Naming someone while others are awake has to be confirmed, and ends the game, right or wrong.
- Quitting, or the end of the input, gives the seed and keeps the answer secret. Nothing is saved.
- Any name can be cut to three letters. "Her", "sea", "she" and "she's" are only taken for names when
  they stand alone, or in a working. A line that could mean two places or two people does nothing, and
  nor does an answer to "too early, or too late?" that has a name in it, or "not", "never", "isn't" or
  "wasn't". The question then still stands.
- A name that an apostrophe joins to anything but "s", as in "Oskar'll", picks nobody, but still stops
  the line from going to someone else. A place takes no extra "s", and a thing's own words take only "'s".
- A haul, a yes and quitting can't be taken back, so they're refused if the line has a spare word,
  apart from "please", "now" and a few that go with a place, such as "at the".
- `follow` takes one entry of a working, in both games. So a spare comma is ignored, but a spare word,
  even "please", is a slip, and so are two entries, as in `follow crab, anchor`.

## Other rules of the hard game
- It plays the seed's usual night. The title says "hard", and the last line gives `--hard` with the seed.
- An `early` or `late` for someone awake is asked for its working, provable or not, and isn't a hasty
  call. That question waits through `chart`, `follow`, `ask`, `hint` and `help`, and other commands drop
  it. A `because` that has no such question to answer is a command, so it drops any other question.
- While someone waits for a working, an answer that gives only `end`, such as `too close, with an end`,
  isn't caught. `end,kite,anchor` begins with "end", though it has no spaces.
- In a call or an answer to the mate, only the words before the first `because` give the person and
  the reason, or deny it. The working is ignored if they give `end`, no reason, or someone who's asleep.
- Each word of an entry has to fit the thing: a word of its name on the chart, its owner's trade, or
  "your" for the listener. Words come in any order, and can be cut to three letters. Case, marks, "the",
  "'s" and its apostrophe don't matter. An anchor with no owner is the listener's.
- When several things fit an entry, but only one does with no word cut short, it's that one. An owner's
  name or trade is whole with or without its "'s". So `crab` and `tam crab` are Tam's crab pot, `crab
  anchor` is his anchor, and `cra` and `crabs` are slips.
- A spare comma makes no entry, so `because` with nothing after it is a list that doesn't reach the anchor.
- The first entry that fits no thing or several is a slip, and is counted as it was typed. Failing that,
  so is a list that doesn't run from the end to their anchor, or back. Either way, that
  person then waits for a working, in place of any older question, even "Name Bea anyway?".
- A working that's accepted is read out step by step from the end, even if fewer would do. Each step
  cites an account if one shows it, and otherwise the place that was dragged first.
- A working with a step that isn't shown is a hasty call, which names the first such step from the end,
  true or not. A thing that's given twice running is such a step.
- The mate counts her hints about each person, whatever happens between them. The first is the usual
  one. Later ones give `end` if that would do. Otherwise they give the steps that the ordinary game
  would read out now: one in the second hint, two in the third, and so on until the line is whole.

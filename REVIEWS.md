# Reviews

## 2027-01-06, at fc6f713
I found two bugs, both in reading names, and none in the deduction or in the rows that `follow` prints.

### Bugs, worst first
**1. A name with "'s" is overlooked, so a call or a naming can go to the wrong person.** With
`--seed 312`, this haul has Oskar's anchor rope over Tam's crab pot over a severed end, much as in
SPEC.md's own example:

    drag seal
    radio Oskar's anchor was late, it lies over the crab pot

- Right answer: clear Oskar, or ask "Who?" at no cost. He's the only one named, and NOTES.md says that
  a line which could mean two people does nothing.
- What it did: it called Tam (`"Too late?" says Tam.`), and the closing log counted a hasty call.

The same happens with `--seed 42`. NOTES.md has each of these last lines do nothing, since it has two
people in it, or is an answer to the mate that has a name in it.

| Input | What it did |
|-|-|
| `drag 5`, then `radio Bea's anchor was late, tell Oskar` | cleared Oskar |
| `radio yusuf`, then `late, Bea's anchor I mean` | made a hasty call to Yusuf |
| `name Yusuf's anchor, not Bea` | asked "Name Bea anyway?" |

**2. The apostrophe matters when an owner is cut short (minor).** With `--seed 42`, type
`follow mechs hose` or `follow (mech's) hose`.

- Right answer: follow Yusuf's fuel hose, as `follow mech's hose` does. NOTES.md says that words can be
  cut to three letters, and that marks, "'s" and its apostrophe don't matter.
- What it did: `Follow what?`. On hard, `fids lights` in a working is likewise a slip, though
  `fid's lights` is accepted. Neither costs anything.

### For the owner to decide
These follow README.md or NOTES.md, but could hurt a player. All but the second are with seed 42.
- On hard, forgetting `because` loses the question. After `drag 3` and `radio bea late`, the line
  `end, kite, anchor` gets "Who was? Type radio NAME end.", which is the wrong reason to suggest.
  `because end, kite, anchor` is then refused too.
- In a call, "crab" is still the crabber. So with seed 312, `radio Oskar late, it lies over the crab pot`
  gets "Who?", and the same line without "crab" clears him.
- Only four words deny a reason. `radio oskar couldn't have been early` is a hasty call, and after
  `drag 5`, `radio bea can't be late` clears her as late.
- A slip leaves "Name Yusuf anyway?" standing. So `name not yusuf`, a mistyped `name be` and then `yes`
  ends the game by naming Yusuf.
- `drag sea` and `drag her` each spend a haul, at Seal Skerry and Herring Hole.
- `follow end` has one row until an end is hauled, though its ticket says "both ends". That's the open
  question in NOTES.md. It agrees with the chart, and I'd keep it.

### What I tried
- Seeds 0 to 599, in both games, with 80 random moves each, against a model of my own that was built
  from the closing story. Every tangle, verdict, closing count and `follow` agreed with it, and each
  `follow` matched the chart's words.
- Doing as the mate says on hard, on 60 seeds, typing her finished lines as she gave them. Four slept
  each time, with no hasty call.
- 300,000 lines of jumbled commands, odd Unicode and broken UTF-8; the largest, smallest and malformed
  seeds; closed input; and the game piped into itself. Nothing crashed.
- Lines of 5 MB, and 100,000 hints. Each took about a second or less.
- Repeated hauls and calls, playing on after the tide, a wrong naming, and commands between a question
  and its answer.
- The given cases. All 19 in ticket.jsonl and turns.jsonl match. The 14 in examples.jsonl differ only
  by the new row of help for `follow`.

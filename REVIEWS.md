# Reviews

Each review describes the game as it was then. Bugs 1 to 3 have since been fixed, and so have the points
about forgetting `because`, a retyped working, a reason that turns into `end`, and saying the reason
again. The owner has chosen to keep the rest.

## 2027-01-06, at fc6f713
I found two bugs, both in reading names, and none in the deduction or in the rows that `follow` prints.

### Bugs, worst first
**1. A name with "'s" is overlooked, so a call or a naming can go to the wrong person.** With
`--seed 312`, this haul has Oskar's anchor rope over Tam's crab pot over a severed end, much as in
SPEC.md's own example:

    drag seal
    radio Oskar's anchor was late, it lies over the crab pot

- Right answer: clear Oskar, or ask "Who?" at no cost. He's the only one named, and NOTES.md says that
  a line which could mean two people does nothing.
- What it did: it called Tam (`"Too late?" says Tam.`), and the closing log counted a hasty call.

The same happens with `--seed 42`. NOTES.md has each of these last lines do nothing, since it has two
people in it, or is an answer to the mate that has a name in it.

| Input | What it did |
|-|-|
| `drag 5`, then `radio Bea's anchor was late, tell Oskar` | cleared Oskar |
| `radio yusuf`, then `late, Bea's anchor I mean` | made a hasty call to Yusuf |
| `name Yusuf's anchor, not Bea` | asked "Name Bea anyway?" |

**2. The apostrophe matters when an owner is cut short (minor).** With `--seed 42`, type
`follow mechs hose` or `follow (mech's) hose`.

- Right answer: follow Yusuf's fuel hose, as `follow mech's hose` does. NOTES.md says that words can be
  cut to three letters, and that marks, "'s" and its apostrophe don't matter.
- What it did: `Follow what?`. On hard, `fids lights` in a working is likewise a slip, though
  `fid's lights` is accepted. Neither costs anything.

### For the owner to decide
These follow README.md or NOTES.md, but could hurt a player. All but the second are with seed 42.
- On hard, forgetting `because` loses the question. After `drag 3` and `radio bea late`, the line
  `end, kite, anchor` gets "Who was? Type radio NAME end.", which is the wrong reason to suggest.
  `because end, kite, anchor` is then refused too.
- In a call, "crab" is still the crabber. So with seed 312, `radio Oskar late, it lies over the crab pot`
  gets "Who?", and the same line without "crab" clears him.
- Only four words deny a reason. `radio oskar couldn't have been early` is a hasty call, and after
  `drag 5`, `radio bea can't be late` clears her as late.
- A slip leaves "Name Yusuf anyway?" standing. So `name not yusuf`, a mistyped `name be` and then `yes`
  ends the game by naming Yusuf.
- `drag sea` and `drag her` each spend a haul, at Seal Skerry and Herring Hole.
- `follow end` has one row until an end is hauled, though its ticket says "both ends". That's the open
  question in NOTES.md. It agrees with the chart, and I'd keep it.

### What I tried
- Seeds 0 to 599, in both games, with 80 random moves each, against a model of my own that was built
  from the closing story. Every tangle, verdict, closing count and `follow` agreed with it, and each
  `follow` matched the chart's words.
- Doing as the mate says on hard, on 60 seeds, typing her finished lines as she gave them. Four slept
  each time, with no hasty call.
- 300,000 lines of jumbled commands, odd Unicode and broken UTF-8; the largest, smallest and malformed
  seeds; closed input; and the game piped into itself. Nothing crashed.
- Lines of 5 MB, and 100,000 hints. Each took about a second or less.
- Repeated hauls and calls, playing on after the tide, a wrong naming, and commands between a question
  and its answer.
- The given cases. All 19 in ticket.jsonl and turns.jsonl match. The 14 in examples.jsonl differ only
  by the new row of help for `follow`.

## 2027-01-06, a second look, at d92b7e6
I looked where the review above didn't, and found one minor bug. Its two bugs are still there.

### Bug
**3. "Wasn't" and "isn't" are overlooked if the apostrophe is neither `'` nor `’` (minor).** Many people
type `´` or a backtick for one. With `--seed 42`:

    drag 5
    radio bea wasn´t late
    radio oskar isn´t early

- Right answer: the mate asks "too early, or too late?" each time, at no cost, as she does for `wasn't`
  and `wasnt`. README.md says that such a line gives no reason, with or without the apostrophe.
- What it did: the opposite of what was typed. It told Bea that she was too late, and Oskar that he was
  too early, which the closing log counted as a hasty call.

A backtick, `‘` and `ʼ` do the same. So does the answer `late, wasn´t she`, which NOTES.md has do nothing.

### For the owner to decide
These can be read as following README.md and NOTES.md, but could hurt a player. A hasty call costs the
log's best remark.
- **On hard, a retyped working goes to the older question.** With seed 42, type `drag 3`,
  `radio bea early`, and then correct it with a typo, `radio bea late because end, kyte, anchor`. The
  mate queries number 2. Retyping `because end, kite, anchor` is then judged as *early*, and is a hasty
  call. If the mistyped call was to someone else, the retyped working still goes to Bea. A slip does
  leave the question standing, but nothing says so, and rule 5 has a typing slip cost nothing.
- **A reason that isn't recognized turns into `end`.** With seed 42, after `drag 3`, both
  `radio bea later than the end` and `radio bea ltae, over the end` get "With a severed end?", and are
  hasty calls. `radio bea late, over the end` clears her.
- **A timing that follows from who's left doesn't count.** With seed 1598, drag 4, 3 and 7. Only Yusuf
  can have done it, and Herring Hole has his anchor over Oskar's, so Oskar was provably too early. But
  `radio oskar early` is a hasty call. After `radio oskar end`, the chart marks him "with an end", which
  NOTES.md has last only "until the evidence shows" which he was. Such a timing came up in 16 of 3,000
  games in which I dragged as the mate said.
- **The mate can offer a hope that the chart already rules out.** With seed 4200, drag 1 and 6, clear
  Yusuf, Tam and Priya, and type `hint`. She hopes to find Morag's anchor under Tam's, so that Bea was too
  early. That would clear Morag too, and leave nobody. It came up in 84 of the 3,000 games, all still won.
- **On hard, saying the reason again loses the question.** With seed 42, after `drag 3` and
  `radio bea late`, the answer `late because end, kite, anchor` gets "Who was?", and so does `because`
  after that. The same line is accepted as an answer to the mate.
- **An entry that's only marks is dropped without a word.** After `drag 3` on that night,
  `radio bea late because end, ???, anchor` is a hasty call, where any other unclear entry is a free slip.

### What I tried
- The mate's hints and the radio's proofs in the ordinary game, on seeds 1000 to 6999, against a model of
  my own that reads only the chart. Half of the games wasted hauls. Each statement in 12,000 hopes and
  40,000 proofs was true, and she called the naming a guess only when it was one.
- Every word of a thing's name and every pair of them, cut to each length, through `follow` in all 56
  casts, and each cut of a name or trade through `ask`. All 259,000 lines were read as NOTES.md says.
- Older builds, on 2,000 seeds. The nights are those of the first release (52b0d8e). Random play prints
  what it did before `--hard` (e74da40), and on hard before `follow` (e3ebe1d), but for the row of help.
- Whether the opening gives the culprit away, on 40,000 seeds. Each name, place in the line, turn of the
  anchor in an account, and size of its row on the chart was guilty 18% to 21% of the time. The slowest
  of those games took 0.11 seconds.
- A real terminal and a live pipe: lines in pieces, Ctrl-D at a question and in mid-line, arrow keys,
  suspending, signals, a hang-up, non-blocking input, CRLF, a byte order mark, a folder as input, full
  output, and odd or repeated options. Nothing hung or gave a wrong answer.

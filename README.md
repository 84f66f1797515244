# Everyone Broke the Cable

Five islanders were out in last night's fog on small errands of love, and each is sure that their
anchor snapped the island's internet cable. You have five hauls of the grapnel to find the evidence
that will let four of them sleep. It's a game of deduction for the terminal, played in whole lines.

    stet build
    tmp/main              # a new night
    tmp/main --seed 42    # the same night every time
    tmp/main --hard       # you have to show your working

## How to play
Whatever lies on top fell later. So what's under a severed end fell before the cut, and what's over
one fell after. Each islander tells you in what order they lost their things, and a long thing lies
in two places, which ties one tangle to another. Chain these together until you can show that an
anchor went down too early or too late. An anchor that lies with a severed end was one or the other,
so it's enough that the chart has the two at one place, whether or not you've dragged it.

| Type (with seed 42) | To |
|-|-|
| `drag mussel`, or `drag 5` | haul up what lies at a place |
| `radio bea late` | clear someone as too `early` or too `late` |
| `radio oskar end` | clear someone whose anchor lies with a severed end |
| `chart` | see all that you know so far |
| `follow lights` | see where one thing lies, and what's with it |
| `ask oskar` | hear a confession again |
| `hint` | ask the mate, who knows only what you do |
| `name yusuf` | name the last, make the splice and hear the whole story |
| `help`, `quit` | list the commands, or leave |

People go by name or trade, whole or cut to as few as three letters, with or without "'s" or "s", and
whatever marks are around it. So `radio Oskar's anchor was late` calls Oskar. "She" and "she's" are the
shepherd only when they stand alone, but "crab" in a call is always the crabber. A call or a naming
with two people in it gets "Who?" and costs nothing, even if one only owns something, as in
`radio Oskar late, over Tam's pot` or `radio Oskar late, over the crab pot`.

"End" is a reason only if it begins an answer to the mate's "too early, or too late?", or comes straight
after a word for the person, or the line has "with", as in `radio oskar, your anchor lies with an end`.
Even then, "early", "late" and a denial outrank it. So after `radio bea later than the end`, the mate
asks for the reason.

A line with "not", "never", "isn't" or "wasn't" in it, with or without the apostrophe, gives no
reason, so the mate asks for one. Any other spare word in a call or a naming is ignored, even if it
changes what you meant: `radio bea hardly late` says late, and `name not yusuf` names Yusuf. In every
command, ’, ´, ‘, ʼ and the backtick count as an apostrophe does.

`follow` picks out the chart's rows for one thing, and its owner's losses. It costs nothing, and like
the chart, it only has a far end once a haul has shown it. A thing goes by any words of its name on
the chart, cut to three letters if you like, and its owner by name or trade, as in `follow end` or
`follow the baker's anchor`. If several things fit, but only one does with no word cut short, it's
that one, so `crab` is the crabber's crab pot.

A place that you haven't dragged is a *lead* if you know that a severed end lies there, or if two
things that you know to lie there would clear someone who can't be cleared yet, should the right one
be on top. Follow leads, in any order, and five hauls are enough.

A timing that follows only from who's left doesn't count. Even if just one person can have done it, their
anchor doesn't stand in for a severed end, so `early` and `late` still need a chain from an end. Nor does
the mate reason from who's left when she gives a lead, so she may hope for an order that would leave
nobody to have done it.

## The hard game
With `--hard`, a seed has its usual night, but `early` and `late` clear nobody until you give the
proof. List the things that lead from a severed end to the anchor, or back, with commas between:

    radio bea late
    because end, kite string, anchor
    radio nuala late because your anchor, bea's kite, the end

From the end, each thing has to fall after the one before it for `late`, or before it for `early`, and
a single account or hauled tangle has to show each step. If one isn't shown, it's a hasty call that
names that step. The reason `end` needs no working.

Things are named as they are for `follow`, but here "your" is whoever you've called, and so is an anchor
with no owner. No word in the list is spare, but an entry that's unclear costs nothing, and you can use
`chart`, `follow`, `ask`, `hint` and `help` before you answer. After a slip in a working, retype just
the `because` part, and it goes to the person and the reason that you last gave. In a call or an answer,
only the words before `because` give the person and the reason, or deny it.

While someone waits for a working, a line that begins with "end" gets their question again, so to give
that reason, type `radio bea end`. A line that begins with "early", "late" or "too" is read as an answer
to the mate. If it gives early or late, it's a new call to them, as in `late because end, kite, anchor`.
Otherwise their question stands.

Ask the mate again about someone who can be cleared, and she spells out one more step each time.

## What's proved, checked and tested
The proofs are about the game's rules. That a line is read as you meant it, and that the printed reply
says what the rules decided, is only tested. src/evidence.stet defines what you've been shown, what
that proves and what a lead is.

**Proved,** for every night and every way of playing:

*The evidence*
- Each islander's account and each tangle has just the things that belong in it, in the order that they
  fell. The closing story is told from the same history, which has everything, in order.
- The game's notes, which the chart and the mate work from, have every account and every hauled tangle,
  and assume nothing else. They have a thing's far end exactly when a haul has shown it.
- Until you name someone, the wording can't give away the culprit or a tangle that you haven't hauled.
  If two nights have the same islanders and have shown you the same, then the opening and the reply to
  each command are the same, word for word, apart from the seed. The seed is no secret, and anyone can
  replay it to see the ending.

*Calls to someone who's awake*
- No reason or working clears the person who did it, and a reason is accepted only when it's true.
- Someone can be cleared exactly when the evidence rules them out: no night on which they did it would
  have shown you the same. That counts every night on which the culprit's anchor falls at the cut and
  lies with neither end, whether or not a seed gives it.
- `end` is accepted exactly when you've been shown their anchor and a severed end at one place.
- In the ordinary game, a true `early` or `late` is accepted exactly when the order of things in the
  accounts and your hauls shows that their anchor can't have fallen at the cut.
- On hard, a working is accepted exactly when each of its steps is shown by one account or one hauled
  tangle. Only a working or `end` clears anyone.
- On hard, once a line is read as `early` or `late` for someone, with no working or with a slip in it,
  they wait for a working for that reason, in place of any older question. Nothing else changes, so it
  costs nothing. That's only tested for a bare answer to the mate's "too early, or too late?".
- If the ordinary game could clear someone as early or late, the steps that it would read out clear
  them on hard. That the mate's hints spell out those steps is only tested.

On hard, it's also proved that a call is judged for the person and the reason that were read from your
line. In the ordinary game, that's only tested.

*Hauls and leads*
- You get five hauls. Dragging a new place spends one, and no other command does. A line that isn't
  read as any command changes nothing.
- The leads that the game works with are exactly those defined above.
- On any night that's offered, if you drag only leads, there's always another until the evidence leaves
  only the culprit. Whichever you pick, that takes at most five hauls, and the other four can then be
  cleared.

*Following a thing*
- The places that are found for a thing are exactly those where you've been told or shown that it lies,
  in the chart's order. A hauled place is among them just when its tangle has the thing. That `follow`
  prints the chart's rows for those places is only tested.
- `follow` leaves your hauls, who's asleep and the mate's log as they were. Like `chart`, all that it
  changes is to drop a waiting question, unless that question asks for a working.

The compiler also makes sure that a game uses no clock and no chance but its seed.

**Checked as each game starts:** nights are drawn until one passes a check that plays out every order
of following its leads. What's proved is that a night which passes is fair, and not that one is found.

**Only tested:**
- That the search for a fair night ends, and that its leads take at least four hauls unless an
  anchor that lies with an end helps. Of 50,000 seeds, the slowest took under 0.2 seconds.
- That the printed words say what the game knows. On generated seeds, a player who sees only the text
  takes notes, and reasons with a slow model of their own. Their confessions, meter, tangles and far
  ends have to match the night. The chart, each sentence of a radio proof and each hint have to match
  their notes, and every order of following the leads that they see has to win.
- That `follow` takes the thing that was meant, and prints just the chart's rows for it, to the letter.
- That doing as the mate says lets four sleep, that she offers no hope of clearing someone who's
  asleep, and that she calls the naming a guess just when more than one person could have done it.
- That a line is read as the command that was meant, that ordinary words or a second place never
  spend a haul, that a line with "not" or the like gives no reason, and that the reply to a line that
  isn't understood gives nothing away. REVIEWS.md has some lines that may surprise you.
- That a call, an answer or a naming never goes to one person when it names another outside a working,
  that "end" is a reason just where this page says, and that every apostrophe gets the same reply.
- That a working is judged for the last person and reason that you gave, and that a line which begins
  with "end", "early", "late" or "too" never loses someone who's waiting for one.
- That a working is read as the things that were meant, that each step cites the right source, and that
  a hasty call names the first step that isn't shown. The player who sees only the text checks the
  replies to generated workings, and that the hints grow into a line that clears each person whom the
  ordinary game could.
- That without `--hard`, nobody is asked for a working, and `because` is a word like any other.
- That the draw favors no culprit by their place in the line, or by their turn among the anchors.
- That the first message is the culprit's however the game went, and that the printed story is true.
- That a seed gives the night that it always has. The first hundred are pinned.
- That the game never crashes. The proofs are about the calls that return.

# Everyone Broke the Cable

Five islanders were out in last night's fog on small errands of love, and each is sure that their
anchor snapped the island's internet cable. You have five hauls of the grapnel to find the evidence
that will let four of them sleep. It's a game of deduction for the terminal, played in whole lines.

    stet build
    tmp/main              # a new night
    tmp/main --seed 42    # the same night every time
    tmp/main --hard       # you have to show your working

## How to play
Whatever lies on top fell later. So what's under a severed end fell before the cut, and what's over
one fell after. Each islander tells you in what order they lost their things, and a long thing lies
in two places, which ties one tangle to another. Chain these together until you can show that an
anchor went down too early or too late. An anchor that lies with a severed end was one or the other,
so it's enough that the chart has the two at one place, whether or not you've dragged it.

| Type (with seed 42) | To |
|-|-|
| `drag mussel`, or `drag 5` | haul up what lies at a place |
| `radio bea late` | clear someone as too `early` or too `late` |
| `radio oskar end` | clear someone whose anchor lies with a severed end |
| `chart` | see all that you know so far |
| `follow lights` | see where one thing lies, and what's with it |
| `ask oskar` | hear a confession again |
| `hint` | ask the mate, who knows only what you do |
| `name yusuf` | name the last, make the splice and hear the whole story |
| `help`, `quit` | list the commands, or leave |

A line with "not", "never", "isn't" or "wasn't" in it, with or without the apostrophe, gives no
reason, so the mate asks for one. Any other spare word in a call or a naming is ignored, even if it
changes what you meant: `radio bea hardly late` says late, and `name not yusuf` names Yusuf.

`follow` picks out the chart's rows for one thing, and its owner's losses. It costs nothing, and like
the chart, it only has a far end once a haul has shown it. A thing goes by any words of its name on
the chart, cut to three letters if you like, and its owner by name or trade, as in `follow end` or
`follow the baker's anchor`. If several things fit, but only one does with no word cut short, it's
that one, so `crab` is the crabber's crab pot.

A place that you haven't dragged is a *lead* if you know that a severed end lies there, or if two
things that you know to lie there would clear someone who can't be cleared yet, should the right one
be on top. Follow leads, in any order, and five hauls are enough.

## The hard game
With `--hard`, a seed has its usual night, but `early` and `late` clear nobody until you give the
proof. List the things that lead from a severed end to the anchor, or back, with commas between:

    radio bea late
    because end, kite string, anchor
    radio nuala late because your anchor, bea's kite, the end

From the end, each thing has to fall after the one before it for `late`, or before it for `early`, and
a single account or hauled tangle has to show each step. If one isn't shown, it's a hasty call that
names that step. The reason `end` needs no working.

Things are named as they are for `follow`, but here "your" is whoever you've called, and so is an anchor
with no owner. No word in the list is spare, but an entry that's unclear costs nothing, and you can use
`chart`, `follow`, `ask`, `hint` and `help` before you answer. In a call, only the words before
`because` give the person and the reason, or deny it. Ask the mate again about someone who can be
cleared, and she spells out one more step each time.

## What's proved, checked and tested
The proofs are about the game's rules, and stop short of the words that it reads and prints.
src/evidence.stet defines what you've been shown, what that proves and what a lead is.

**Proved,** for every night and every way of playing:
- Each account and each tangle has just the things that belong in it, in the order that they fell
  in the night's one history. The list that the closing story is told from has everything, in order.
- The game's notes have every account and every hauled tangle, and assume nothing else. They have a
  thing's far end exactly when a haul has shown it.
- The person who did it can never be cleared, and a reason is accepted only when it's true.
- Some call clears a person exactly when the evidence rules them out: when there's no night on which
  they did it that would have shown you the same. Here a night is any history in which the culprit's
  anchor falls at the cut and lies with neither end, whether or not a seed gives it.
- `end` is accepted exactly when you've been shown their anchor and a severed end at one place. In the
  ordinary game, a true `early` or `late` is accepted exactly when no order of events that fits the
  accounts and your hauls has their anchor fall at the cut.
- On hard, a working clears someone who's awake exactly when one account or one hauled tangle shows
  each of its steps, and nothing else but `end` clears anyone. No working clears the person who did it.
- Whoever the ordinary game could clear as early or late, the steps that it would read out are a
  working that clears them on hard. That the mate's hints spell out those steps is only tested.
- The leads that the game works with are exactly those defined above.
- On any night that's offered, there's always a lead to follow until the evidence leaves only the
  culprit. Whichever you pick, that takes at most five hauls, and the other four can then be cleared.
- You get five hauls. Dragging a new place spends one, and no other command does. A line that isn't
  understood changes nothing.
- The places that `follow` picks are exactly those where you've been told or shown that the thing lies,
  in order of number. A hauled place is among them just when its tangle has the thing. That the rows
  which it prints are the chart's is only tested.
- Following a thing changes nothing, including your hauls, who's asleep and the mate's log, except
  that it drops the same waiting questions as `chart` does.
- Until you name someone, the opening and the reply to each command are the same, word for word, on
  any two nights with the same islanders that have shown you the same. So the wording can't give away
  the culprit or a tangle that you haven't hauled. The seed is no secret, and anyone can replay it to
  see the ending.

The compiler also makes sure that a game uses no clock and no chance but its seed.

**Checked as each game starts:** nights are drawn until one passes a check that plays out every order
of following its leads. What's proved is that a night which passes is fair, and not that one is found.

**Only tested:**
- That the search for a fair night ends, and that its leads take at least four hauls unless an
  anchor that lies with an end helps. Of 50,000 seeds, the slowest took under 0.2 seconds.
- That the printed words say what the game knows. On generated seeds, a player who sees only the text
  takes notes, and reasons with a slow model of their own. Their confessions, meter, tangles and far
  ends have to match the night. The chart, each sentence of a radio proof and each hint have to match
  their notes, and every order of following the leads that they see has to win.
- That `follow` takes the thing that was meant, and prints just the chart's rows for it, to the letter.
- That doing as the mate says lets four sleep, that she offers no hope of clearing someone who's
  asleep, and that she calls the naming a guess just when more than one person could have done it.
- That a line is read as the command that was meant, that ordinary words or a second place never
  spend a haul, that a line with "not" or the like gives no reason, and that the reply to a line that
  isn't understood gives nothing away.
- That a working is read as the things that were meant, that each step cites the right source, and that
  a hasty call names the first step that isn't shown. The player who sees only the text checks the
  replies to generated workings, and that the hints grow into a line that clears each person whom the
  ordinary game could.
- That without `--hard`, nobody is asked for a working, and `because` is a word like any other.
- That the draw favors no culprit by their place in the line, or by their turn among the anchors.
- That the first message is the culprit's however the game went, and that the printed story is true.
- That a seed gives the night that it always has. The first hundred are pinned.
- That the game never crashes. The proofs are about the calls that return.

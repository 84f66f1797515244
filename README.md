# Everyone Broke the Cable

Five islanders were out in last night's fog on small errands of love, and each is sure that their
anchor snapped the island's internet cable. Only one of them did. You have five hauls of the grapnel
to find the evidence that will let the other four sleep. It's a game of deduction for the terminal,
played in whole lines. Nobody lies, and you never need luck.

    stet build
    tmp/main              # a new night
    tmp/main --seed 42    # the same night every time
    tmp/main --hard       # you have to show your working

## How to play
The game opens with five confessions. Each islander tells you what they lost overboard, where, and in
what order. The mate tells you where one of the cable's two severed ends lies.

You then drag the seabed at up to five of nine places, and each haul comes up as a tangle. Whatever
lies on top fell later. So what's under a severed end fell before the cut, and what's over one fell
after. A long thing lies in two places, which ties one tangle to another, and hauling it up shows
where its far end is.

Chain these facts together until you can show that an anchor went down too early or too late, and
then radio its owner. An anchor that lies with a severed end was one or the other, so you can also
clear someone if the chart has the two at one place, whether or not you've dragged it. When four are
asleep, name the last.

| Type | To |
|-|-|
| `drag mussel`, or `drag 5` | haul up what lies at a place |
| `radio bea late` | clear someone as too `early` or too `late` |
| `radio oskar end` | clear someone whose anchor lies with a severed end |
| `chart` | see all that you know so far |
| `follow lights` | see the chart's rows for one thing, and what its owner lost |
| `ask oskar` | hear a confession again |
| `hint` | ask the mate, who knows only what you do |
| `name yusuf` | name the last, make the splice and hear the whole story |
| `help`, `quit` | list the commands, or leave |

To choose where to drag, follow leads. A place that you haven't dragged is a *lead* if you know that a
severed end lies there, or if two things that you know to lie there would clear someone who can't be
cleared yet, should the right one be on top. Follow leads in any order, and five hauls are enough. A
lucky haul elsewhere may be quicker, but a wasted one may leave you to name someone on a guess.

Only dragging a new place spends a haul, and the radio still works when the hauls are gone. A call that
the evidence doesn't back is a *hasty call*, and clears nobody. The mate counts your hasty calls and
her hints in her closing log.

## A whole game
Start `tmp/main --seed 42`, and type each line that's shown after `>`. The game itself prints no
prompt. Most of its replies are left out here, and `...` marks where one is cut.

The mate says that one end is at Mussel Bank, so begin there.

    > drag mussel
    ...
      On top: Morag's bunting, still wishing someone a HAPPY BIR. It trails off to
              Gull Ledge.
      Below:  Oskar's anchor rope, smelling faintly of rosin. It trails off to
              Otter Steps.
      Below:  Bea's anchor rope, snipped, slowly, by very blunt scissors. It
              trails off to Gull Ledge.
      Bottom: A SEVERED END of the cable, its glass threads glittering. A furrow
              in the mud runs to the other end, at Herring Hole.
    ...

Bea's and Oskar's anchor ropes lie over the severed end, so both fell after the cut. Morag's bunting
did too, but she lost her anchor before her bunting, so that doesn't clear her.

    > radio bea late
    "Bea, this is the repair ship. At Mussel Bank, your anchor rope lay over the
    severed end. The cable was already cut when your anchor went down. You were
    too late. It wasn't you."
    ...
    > radio oskar late

The other end is the next lead.

    > drag herring
    ...
      On top: Bea's kite string, with a paper bow on every yard. It trails off to
              Kettle Rock.
      Below:  Oskar's string of lights, no more tangled than usual. It trails off
              to Seal Skerry.
      Bottom: A SEVERED END of the cable, its glass threads glittering. A furrow
              in the mud runs to the other end, at Mussel Bank.
    ...

There's no anchor here, but the kite string and the lights both fell after the cut. The kite string
trails to Kettle Rock, where Nuala said that she anchored. If her rope lies over it, she was too late.
The lights trail to Seal Skerry, and could do the same for Morag. Both ropes turn out to lie that way,
which leaves Yusuf.

    > drag kettle
    > radio nuala late
    > drag seal
    > radio morag late
    > name yusuf
    ...
    The mate writes up the log: 4 of 4 cleared, 4 hauls, 0 hasty calls, 0 hints.
    Under Remarks she puts, "All asleep. Never saw it done better."
    ...

## The hard game
With `--hard`, a seed has its usual night, but `early` and `late` clear nobody until you give your
*working*. That's a list of the things that lead from a severed end to the anchor, or back, with commas
between. Start `tmp/main --seed 42 --hard`, and haul the second tangle above.

    > drag herring
    > radio bea late
    "Too late?" says Bea. "How do you know?" Type because, and the things that
    lead from the end to the anchor, with commas between.
    > because end, kite string, anchor
    "Bea, this is the repair ship. At Herring Hole, your kite string lay over the
    severed end. You lost the anchor rope after the kite string. The cable was
    already cut when your anchor went down. You were too late. It wasn't you."
    ...

From the end, each thing has to fall after the one before it for `late`, or before it for `early`. A
single confession or hauled tangle has to show each step. Here the tangle shows the first, and Bea's
confession shows the second. If a step isn't shown, it's a hasty call, and the reply names that step.

The working can go on the same line as the call, as in `radio oskar late because end, lights, anchor`.
The reason `end` needs no working. If you ask the mate again about someone who can be cleared, she
spells out one more step each time.

## The fine print
**What counts as proof.** A timing that follows only from who's left doesn't count. Even if just one
person can have done it, their anchor doesn't stand in for a severed end, so `early` and `late` still
need a chain from an end. Nor does the mate reason from who's left when she gives a lead, so she may
hope for an order that would leave nobody to have done it.

**People and places.** Any name can be cut to as few as three letters. A person also goes by their
trade, with or without "'s" or "s", and whatever marks are around it. So `radio Oskar's anchor was late`
calls Oskar. A call or a naming with two people in it gets "Who?" and costs nothing, even if one only
owns something, as in `radio Oskar late, over Tam's pot`. If the crabber is one of the five, "crab" in a
call is always him, even in "the crab pot". "She" and "she's" are the shepherd only when they stand
alone or are in a working. Likewise, `drag her` and `drag sea` spend a haul at Herring Hole and Seal
Skerry. In every command, ’, ´, ‘, ʼ and the backtick count as an apostrophe does.

**Reasons.** If a call gives no reason, the mate asks "too early, or too late?". A line with "not",
"never", "isn't" or "wasn't" in it, with or without the apostrophe, gives none. Any other spare word in
a call or a naming is ignored, even if it changes what you meant. So `radio bea can't be late` says
late, and `name not yusuf` names Yusuf. If the mate then asks "Name Yusuf anyway?", a mistyped line
doesn't withdraw the question, and a `yes` after it still ends the game.

"End" is a reason only if it begins an answer to the mate, or comes straight after a word for the
person, or the line has "with", as in `radio oskar, your anchor lies with an end`. Even then, "early",
"late" and a denial outrank it. So after `radio bea later than the end`, the mate asks for the reason.

**Things.** A thing goes by any words of its name on the chart, and its owner by name or trade, as in
`follow the baker's anchor`. If several things fit, but only one does with no word cut short, it's that
one, so `crab` is the crabber's crab pot. Like the chart, `follow` has a far end only once a haul has
shown it, so `follow end` has just one row at first.

**Workings.** In a call or an answer, only the words before `because` give the person and the reason,
or deny it. In the list, "your" is whoever you've called, and an anchor with no owner is theirs. No word
in the list is spare, but an entry that's unclear costs nothing. Retype just the `because` part, and it
goes to the person and the reason that you last gave. An entry that's only marks, such as `???`, is
dropped without a word, which may leave a step that isn't shown.

While someone waits for a working, you can use `chart`, `follow`, `ask`, `hint` and `help`. A line that
begins with "end" gets their question again, so to give that reason, type `radio bea end`. A line that
begins with "early", "late" or "too" is read as an answer to the mate. If it gives early or late, it's a
new call to them, as in `late because end, kite, anchor`. Otherwise their question stands.

## What's proved, and what's only tested
The proofs are about the game's rules. That a line is read as you meant it, and that the printed reply
says what the rules decided, is only tested. src/evidence.stet defines what you've been shown, what
that proves and what a lead is.

**These are proved,** for every night and every way of playing:
- Each confession, each tangle and the closing story come from one history, and have just the things
  that belong in them, in order. The notes behind the chart and the mate have all that you've been
  shown, and assume nothing else.
- Until you name someone, two nights that have the same islanders and have shown you the same get the
  same opening and the same reply to each command, apart from the seed. The seed is no secret, and
  anyone can replay it to see the ending.
- No reason or working clears the person who did it, and a reason is accepted only when it's true.
- Someone can be cleared exactly when no night on which they did it would have shown you the same. That
  counts every night on which the culprit's anchor falls at the cut and lies with neither end, whether
  or not a seed gives it.
- For someone who's awake, `end` is accepted exactly when you've been shown their anchor and a severed
  end at one place. In the ordinary game, a true `early` or `late` is accepted exactly when the order
  that you've been shown rules their anchor out.
- On hard, a working for someone who's awake is accepted exactly when one confession or one hauled
  tangle shows each step, and only a working or `end` clears anyone. The steps that the ordinary game
  would read out are such a working.
- On hard, a call is judged for the person and the reason that were read from your line. If it's read as
  `early` or `late` for someone who's awake, and its working is missing or has a slip, all that changes
  is that they now wait for that working.
- You get five hauls, and only dragging a new place spends one. A line that isn't read as a command
  changes nothing, and `chart` and `follow` at most drop a question that isn't for a working.
- The game's leads are exactly those defined above. On any night that's offered, following them in any
  order lets you clear four people within five hauls.
- The places that `follow` finds for a thing are exactly those where you've been told or shown that it
  lies, in the chart's order.

The compiler also makes sure that a game uses no clock and no chance but its seed.

**Fairness is checked as each game starts.** Nights are drawn until one passes a check that plays out
every order of following its leads. It's proved that a night which passes is fair, but not that one is
found.

**These are only tested:**
- A fair night is found, and its leads take at least four hauls unless an anchor that lies with an end
  helps. Of 50,000 seeds, the slowest took under 0.2 seconds.
- The draw favors no culprit by their place in the line or their turn among the anchors. A seed keeps
  its night, and the first hundred are pinned.
- Lines are read as this page says, and the reply to one that isn't understood gives nothing away.
- An answer to "too early, or too late?" is taken as a call to the person whom the mate asked about. In
  the ordinary game, a call is judged for the person and the reason that were read.
- The printed words say what the game knows. On generated seeds, a player who sees only the text checks
  the confessions, tangles, chart, `follow`, calls, workings and hints against their own notes and a
  slow model.
- Doing as the mate says lets four sleep, and on hard her hints grow into a line that clears someone.
  She offers no hope of clearing a sleeper, and calls the naming a guess only when it is one.
- The first message is the culprit's however the game went, and the printed story is true.
- Nothing of the hard game shows without `--hard`.
- The game never crashes. The proofs are about the calls that return.

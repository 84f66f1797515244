# Everyone Broke the Cable

Five islanders were out in last night's fog on small errands of love, and each is sure that their
anchor snapped the island's internet cable. You have five hauls of the grapnel to find the evidence
that will let four of them sleep. It's a game of deduction for the terminal, played in whole lines.

    stet build
    tmp/main              # a new night
    tmp/main --seed 42    # the same night every time

## How to play
Whatever lies on top fell later. So what's under a severed end fell before the cut, and what's over
one fell after. Each islander tells you in what order they lost their things, and a long thing lies
in two places, which ties one tangle to another. Chain these together until you can show that an
anchor went down too early or too late.

| Type (with seed 42) | To |
|-|-|
| `drag mussel`, or `drag 5` | haul up what lies at a place |
| `radio bea late` | clear someone as too `early` or too `late` |
| `chart` | see all that you know so far |
| `ask oskar` | hear a confession again |
| `hint` | ask the mate, who knows only what you do |
| `name yusuf` | name the last, make the splice and hear the whole story |
| `help`, `quit` | list the commands, or leave |

A place is a *lead* if a severed end lies there, or if two things that you know to lie there would
clear someone, should the right one be on top. Follow leads, in any order, and five hauls are enough.

## What's proved, checked and tested
**Proved,** of the game's rules, for every night and every way of playing:
- Each account and each tangle has just the things that belong in it, in the order that they fell
  in the night's one history.
- The person who did it can never be cleared, and "too early" or "too late" is accepted only when
  it's true.
- You get five hauls. A new place spends one, and a repeated place or a radio call doesn't.

**Checked as each game starts:** a night is offered only after every order of following its leads
has been played out, and each has left one suspect within five hauls.

**Only tested:**
- That the check above is right, and that the search for such a night ends. Of 50,000 seeds, the
  slowest took under 0.2 seconds.
- That whenever the evidence rules someone out, the game lets you clear them. This is compared with
  a slow model that tries to retell the night with them to blame.
- All reading and printing, including the proofs read out on the radio, the hints, whose message
  comes first, and that the printed confessions and tangles agree with the story at the end.
- That a seed always gives the same night.

# Everyone Broke the Cable

A game of deduction for the terminal. SPEC.md describes it.

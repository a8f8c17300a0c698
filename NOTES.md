# Notes

## Open questions
- SPEC.md doesn't say how a parser gets onto the invented machine. Here its author writes it in a
  small assembly language. Should there also be a compiler from a language that they already use?
- SPEC.md doesn't say when the search ends. Here it ends after a number of runs, and not after a
  time, since a time would let the same seed give different collections.

## Rules that must always hold
1. An input is kept only if it reaches a new branch or a new range of hit counts.
2. Every saved failure happens again on a fresh machine.
3. The same seed gives the same collection.
4. No run sees anything that an earlier run left behind.
5. Making the collection compact loses nothing that the search reached.
6. Whatever my parser does, the command survives it and tells me.
7. My samples and my earlier results are never overwritten, and I never get half a collection.

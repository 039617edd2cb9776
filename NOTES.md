# Notes

## Open questions
- **Is a wording a whole sentence, or a phrase?** Here it's a whole sentence in one exercise, since a word that suits one sentence may not suit another. So two sentences that use the same new word are two questions.
- **May a tutor change a pattern or a ruling?** Here they can't, since identical answers would then get different marks. A mended pattern needs a new exercise name.
- **Do capitals and punctuation count?** Here they don't, so a German noun without its capital loses nothing.

## Rules that must always hold
1. Any sentence that the pattern allows gets full marks.
2. No other answer gets full marks, unless the tutor accepted it.
3. Applying the listed corrections always produces an allowed sentence: one of the pattern's, or one that the tutor accepted.
4. Identical answers get identical marks, whoever sends them, and whenever.
5. The tutor is asked once about a wording, however many calls are waiting on it.
6. An answer that waits for the tutor holds up no other mark, and its question is never lost.
7. Only an exercise's own tutor sees its questions or rules on them.

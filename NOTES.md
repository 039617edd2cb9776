# Notes

## Open questions
- **Is a wording a whole sentence, or a phrase?** Here it's a whole sentence in one exercise, since a word that suits one sentence may not suit another. So two sentences that use the same new word are two questions.
- **Is a lost callback sent again?** Here it isn't, since the tutor is asked once. Its question stays open, and the tutor's client has to fetch it.
- **May a tutor change a pattern or a ruling?** Here they can't, since identical answers would then get different marks. A mended pattern needs a new exercise name.
- **Do capitals and punctuation count?** Here they don't, so a German noun without its capital loses nothing.
- **May a tutor answer another tutor's exercise?** Here they may, as any student can. Like a student, they then learn that wording's mark if it has been ruled on, or else its question's id, which shows when someone first sent it.
- **Should the marks below be changed?** Here they stay, since a change would alter marks that students already have (rule 4). The alternative is new rules for new exercises only.
  - A different word can pass for a wrong ending, and then the tutor is never asked: "carta" for "carro", "l'auto" for "l'ami", and "100" for "10".
  - "5" gets full marks for "-5", and "boys" for "boys'".
  - "5€" loses marks for "5 €", and "STRASSE" for "Straße".
  - Polish "l" for "ł" isn't labeled as a missing accent.
- **Should `define` refuse `(l'|un) ami`?** Here it's taken to mean the two words "l ami", so "l'ami" scores 0. Refusing an apostrophe at the end of an alternative would also refuse `un (po'|poco) di`.
- **Should an account's connections or work be limited?** Here they aren't, since a class may share one. With 200 connections sending jumbled answers to the hardest kind of pattern, one student slowed others' marks to nearly a second each. One who fills the quota with the longest wordings takes about 800 MB for each tutor.

## Rules that must always hold
1. Any sentence that the pattern allows gets full marks.
2. No other answer gets full marks, unless the tutor accepted it.
3. Applying the listed corrections always produces an allowed sentence: one of the pattern's, or one that the tutor accepted for that exercise.
4. Identical answers get identical marks, whoever sends them, and whenever.
5. The tutor is asked once about a wording, however many calls are waiting on it.
6. An answer that waits for the tutor holds up no other mark, and its question is never lost.
7. Only an exercise's own tutor sees its questions or rules on them. Apart from the results of answers sent to that exercise, nothing that another tutor is sent depends on them.

## Other rules
- An answer goes to the tutor if it has a wrong or extra word that's nowhere in the pattern, and it either scores at least 50 or has just one correction.
- A question waits for as long as the tutor takes. It stays open if they respond to its callback with an error.
- An accepted wording gets full marks, and doesn't make its words familiar in other sentences.
- A rejected wording is marked against the pattern and the wordings accepted before it, and keeps the best of those marks.
- A wrong ending is judged by spelling alone. The words begin with the same two or more letters, which are over half of the shorter one, and neither has more than four after those. Digits, symbols, apostrophes and hyphens count as letters. So "carta" counts as a wrong ending of "carro", and "la" for "el" as a wrong word.
- A misplaced phrase costs one `misplaced_word` for each of its words.
- In a long and badly jumbled answer, the search may settle for corrections that aren't the cheapest. They still give an allowed sentence, and are the same every time.
- Spaces and punctuation separate words, so Chinese or Japanese needs spaces typed in. An apostrophe or a hyphen between two letters is part of the word. Invisible characters, such as a soft hyphen or Persian's half space, are dropped and don't separate words.
- `define` refuses a pattern if any choice of its alternatives and optional words puts a bracket inside a word. A saved exercise with such a pattern keeps its marks, though repeating its `define` is refused.
- The capital I always stands for i, so a Turkish pattern should list both, as in `(ışık|Işık)`.
- All tutors share one set of exercise names, and anyone who has signed in may send answers to any exercise.
- An answer may have 32,000 bytes and 64 words, of 100 bytes each. A pattern that allows a longer sentence is refused.
- A pattern may have 8,000 bytes, brackets 32 deep and 20,000 nodes in its graph, which is about ten movable phrases that share their places. An exercise's name may have 200 bytes, and its prompt 4,000.
- A tutor may have 10,000 exercises, and an account may be the first sender of 10,000 of each tutor's open questions. Accounts with the same name share that quota, even a student's and a tutor's.
- A line may have 1 MiB, and a batch 1 to 1,000 calls, which run in order. Anything else closes the connection, as does a line that isn't JSON.
- The first line has to begin within 30 seconds, fit in 4 KiB and sign in. After that, five silent minutes close a connection, unless it's attending or waiting for a mark.

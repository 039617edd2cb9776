# Notes

## Open questions
- **Should a saved mark be sent as it is, even if its corrections leave out a minus?** With `hace -5 grados`, the first version corrected answers to "hace 5 grados", which is no longer allowed. Rule 3 wins here: a student gets the saved score, with corrections toward the pattern as it's read now, which may not add up to that score. The saved mark isn't rewritten, and the tutor still sees it in an open question.
- **Should "€-5" get full marks for `€ -5`?** Here it doesn't. The spacing of a sign isn't meant to count, but a minus directly after one doesn't belong to its number, as in "5€-10€". The second rule is the more exact, so it wins.

## Rules that must always hold
1. Any sentence that the pattern allows gets full marks.
2. No other answer gets full marks, unless the tutor accepted it.
3. Applying the listed corrections always produces an allowed sentence: one of the pattern's, or one that the tutor accepted for that exercise.
4. Identical answers get identical marks, whoever sends them, and whenever, within one version of the marker.
5. The tutor is asked once about a wording, however many calls are waiting on it.
6. An answer that waits for the tutor holds up no other mark, and its question is never lost.
7. Only an exercise's own tutor sees its questions or rules on them. Apart from the results of answers sent to that exercise, nothing that another tutor is sent depends on them.

## Other rules
- A wording is a whole sentence in one exercise. So two sentences that use the same new word are two questions.
- A lost callback isn't repeated. Its question stays open, and the tutor's client has to fetch it.
- Patterns and rulings are final. A mended pattern needs a new exercise name.
- Capitals don't count, and nor does punctuation, apart from a minus. So a German noun without its capital loses nothing, and "boys" passes for "boys'".
- A tutor may answer any exercise. Like a student, they then learn that wording's mark if it has been ruled on, or else its question's id, which shows when someone first sent it.
- An account's connections and work aren't limited, since a class may share one. So one student can slow the others' marks.
- An answer goes to the tutor if it has a wrong or extra word that's nowhere in the pattern, and it either scores at least 50 or has just one correction.
- A question waits for as long as the tutor takes. It stays open if they respond to its callback with an error.
- A new version marks saved exercises in its own way. Saved questions and their marks aren't rewritten, and each still decides the result of an answer with the same words, unless the pattern now allows them (but see the first open question). A wording that now splits differently may be asked about once more, and an accepted one is compared with rejected ones as it was saved.
- An accepted wording gets full marks, and doesn't make its words familiar in other sentences.
- A rejected wording is marked against the pattern and the wordings accepted before it, and keeps the best of those marks.
- A wrong ending is judged by spelling alone. The words begin with the same two or more letters, which are over half of the shorter one, and neither has more than four after those. Digits, symbols, apostrophes and hyphens count as letters here, though not in an elision, and œ and ß count as two. So "carta" counts as a wrong ending of "carro", and "la" for "el" as a wrong word. README.md gives the rules for numbers and elisions.
- A misplaced phrase costs one `misplaced_word` for each of its words.
- In a long and badly jumbled answer, the search may settle for corrections that aren't the cheapest. They still give an allowed sentence, and are the same every time.
- Spaces and punctuation separate words, so Chinese or Japanese needs spaces typed in. An apostrophe or a hyphen between two letters is part of the word. Invisible characters, such as a soft hyphen or Persian's half space, are dropped and don't separate words.
- `define` refuses a pattern if any choice of its alternatives and optional words puts a bracket inside a word, or between a number and its minus, or between a sign and a minus before a digit.
- A saved pattern that `define` would now refuse still marks answers, though repeating its `define` is refused. Its brackets still divide words, so `-(5|6)` allows "5" and not "-5".
- A digit is anything that Unicode calls a number, such as ٢, ² or ½. A typeset hyphen counts as `-`, so it can be a minus too.
- The capital I always stands for i, so a Turkish pattern should list both, as in `(ışık|Işık)`.
- All tutors share one set of exercise names, and anyone who has signed in may send answers to any exercise.
- An answer may have 32,000 bytes and 64 words, of 100 bytes each besides a minus. A pattern that allows a longer sentence is refused. If a saved one now splits into more words, its answers may have as many as its longest sentence, and only their first 64 can count as misplaced. If that makes its graph many times too large, an answer may run out of memory, which closes its connection.
- A pattern may have 8,000 bytes, brackets 32 deep and 20,000 nodes in its graph, which is about ten movable phrases that share their places. An exercise's name may have 200 bytes, and its prompt 4,000.
- A tutor may have 10,000 exercises, and an account may be the first sender of 10,000 of each tutor's open questions. Accounts with the same name share that quota, even a student's and a tutor's.
- A line may have 1 MiB, and a batch 1 to 1,000 calls, which run in order. Anything else closes the connection, as does a line that isn't JSON.
- The first line has to begin within 30 seconds, fit in 4 KiB and sign in. After that, five silent minutes close a connection, unless it's attending or waiting for a mark.

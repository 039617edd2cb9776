# Notes

## Rules that must always hold
1. Any sentence that the current pattern allows gets full marks.
2. No other answer gets full marks, unless the tutor accepted it and hasn't withdrawn it.
3. Applying the listed corrections always produces an allowed sentence: one that the mark's own revision allows, or one that the tutor accepted for that exercise, and hadn't withdrawn by that revision.
4. Identical answers get identical marks, whoever sends them, and whenever, within one revision of the exercise and one version of the marker.
5. The tutor is asked once about a wording, however many calls are waiting on it, and however revisions follow each other.
6. An answer that waits for the tutor holds up no other mark. Its student has an open question or is sent a mark, however revisions follow each other.
7. Only an exercise's own tutor sees or revises its pattern, and sees its questions, rules on them or withdraws an acceptance. Apart from the results of answers sent to that exercise, nothing that another tutor is sent depends on them.
8. After a revision, a wording with no ruling gets the result that it would get if the exercise had been defined with the new pattern, apart from ids and revision numbers.
9. Rulings are final, except that an acceptance can be withdrawn. A wording that has had a ruling never waits again, and the tutor isn't asked about it again.
10. A revision is saved whole or not at all, and holds up no other exercise's marks. An answer or a ruling that arrives during one counts as wholly before it or wholly after it, or gets 503.
11. Once `withdraw` has returned `true`, that wording gets full marks only while the pattern allows it, even after a crash. Every other accepted wording keeps its full marks, in that exercise and in others.
12. A ruling that a tutor sends takes effect, or they're told that it failed, whatever is waiting to be sent to them.
13. One moved phrase and up to three slips never cost more than undoing them does, within the limit that README.md gives. A phrase with none of its words left isn't moved.

## Other rules

### Exercises and accounts
- All tutors share one set of exercise names. A repeated `define` is compared with the current pattern.
- Anyone who has signed in may send answers to any exercise. So another tutor, like a student, then learns that wording's mark if it has been ruled on, or else its question's id, which shows when someone first sent it.

### Words and patterns
- Spaces and punctuation separate words, so Chinese or Japanese needs spaces typed in. An apostrophe or a hyphen between two letters is part of the word. Invisible characters, such as a soft hyphen or Persian's half space, are dropped and don't separate words.
- A digit is anything that Unicode calls a number, such as ٢, ² or ½. A typeset hyphen counts as `-`, so it can be a minus too.
- The capital I always stands for i, so a Turkish pattern should list both, as in `(ışık|Işık)`.
- `define` refuses a pattern if any choice of its alternatives and optional words puts a bracket inside a word, or between a number and its minus, or between a sign and a minus before a digit.

### Corrections
- A wrong ending is judged by spelling alone. The words begin with the same two or more letters, which are over half of the shorter one, and neither has more than four after those. Digits, symbols, apostrophes and hyphens count as letters here, though not in an elision, and œ and ß count as two. So "carta" counts as a wrong ending of "carro", and "la" for "el" as a wrong word.
- A wrong word is only misplaced too as part of an answer's one moved phrase, beside a better word, and where the corrections cost at most three words more than moving that phrase. Anywhere else, it's an extra word and a missing one.
- In a long answer with more wrong than rule 13 covers, the search may settle for corrections that aren't the cheapest.

### Questions and late marks
- An answer goes to the tutor if it has a wrong or extra word that's nowhere in the pattern, and it either scores at least 50 or has just one correction. A wrong ending counts as a wrong word here if exactly one of its two words has an apostrophe, as "don't" for "do" does. Accepting a wording doesn't make its words familiar in other sentences.
- A question waits for as long as the tutor takes. It stays open if they respond to its callback with an error.
- A ruling on a settled question gets 409. If a later revision would send its wording to the tutor, the next such answer reopens it, under the same id. It gets a callback only if it never had one, and counts toward the quota of the account that reopened it.
- A busy connection may not hear that a question was settled until after a later revision. If the question has reopened by then, the connection goes on waiting. If it hasn't, but its wording would go to the tutor again, the late mark is the one that settled it, with that revision.

### Revisions and withdrawals
A withdrawal makes a revision, so these rules hold for both.
- A revision takes effect at once, and its open questions are then brought up to it, 100 at a time. Until that's done, a ruling on one that's behind gets 503, and the tutor's callbacks, `questions`, `attend` and `revise` wait. After a crash or a disk fault, the server finishes it unasked. So a call that got 503 may have taken effect, and a repeated `revise` then reports none settled.
- After a revision, the first answer with a rejected wording has its new mark worked out and saved. So it takes as long as a rejection, and gets 503 if the disk is full.
- A `revise` whose `revision` isn't current gets 409, even if its new pattern is bad too. One that sends the current pattern still lists the rejected wordings that it allows.

### Data from earlier versions
- A new version marks saved exercises in its own way. Until a revision, saved questions and their marks aren't rewritten, and each still decides the result of an answer with the same words, unless the pattern now allows them.
- A wording that now splits differently, such as "cuesta 5€ al año", has no ruling as an answer. So it may be asked about once more, and `withdraw` doesn't reach its earlier acceptance. It's compared with rejected wordings and revised patterns as it was saved, so a rejected wording may still be corrected toward it.
- If the first version saved a mark whose corrections leave out a minus, a student gets the saved score, with corrections toward the pattern as it's read now, which may not add up to that score. The tutor still sees the saved mark in an open question.
- A saved pattern that `define` would now refuse still marks answers, and `revise` takes it as the current pattern, though repeating its `define` is refused. Its brackets still divide words, so `-(5|6)` allows "5" and not "-5".
- If a saved pattern now splits into more than 64 words, its answers may have as many as its longest sentence until it's revised, and only their first 64 can count as misplaced. If that makes its graph many times too large, an answer may run out of memory, which closes its connection.

### Limits
- An answer may have 32,000 bytes and 64 words, of 100 bytes each besides a minus. A pattern that allows a longer sentence is refused.
- A pattern may have 8,000 bytes, brackets 32 deep and 20,000 nodes in its graph, which is about ten movable phrases that share their places. An exercise's name may have 200 bytes, and its prompt 4,000.
- A tutor may have 10,000 exercises, and an account may be the first sender of 10,000 of each tutor's open questions. Accounts with the same name share that quota, even a student's and a tutor's.
- An account's connections and work aren't limited, since a class may share one. So one student can slow the others' marks.
- A line may have 1 MiB, and a batch 1 to 1,000 calls, which run in order. Anything else closes the connection, as does a line that isn't JSON.
- A batch with a huge reply can close its connection, as 200 `questions` calls over 20 of the longest wordings do.
- The first line has to begin within 30 seconds, fit in 4 KiB and sign in. After that, five silent minutes close a connection, unless it's attending or waiting for a mark.
- An attending tutor may leave any number of callbacks unread, for as long as they like. Behind 32 MiB of unread replies to their own calls, their next line waits until they read on or leave. A student's next line waits until they've been sent the last reply, and a minute without reading closes their connection.

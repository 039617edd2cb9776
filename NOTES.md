# Notes

## Rules that must always hold
1. Any sentence that the current pattern allows gets full marks.
2. No other answer gets full marks, unless the tutor accepted it and hasn't withdrawn it.
3. Applying the listed corrections always produces an allowed sentence: one that the mark's own revision allows, or one that the tutor accepted for that exercise, and hadn't withdrawn by that revision.
4. Identical answers get identical marks, whoever sends them, and whenever, within one revision of the exercise and one version of the marker.
5. The tutor is asked once about a wording, however many calls are waiting on it, and however revisions follow each other.
6. An answer that waits for the tutor holds up no other mark. Its student has an open question or is sent a mark, however revisions follow each other.
7. Only an exercise's own tutor sees or revises its pattern, and sees its questions, rules on them or withdraws an acceptance. Apart from the results of answers sent to that exercise, nothing that another tutor is sent depends on them.
8. After a revision, a wording with no ruling gets the result that it would get if the exercise had been defined with the new pattern, apart from ids and revision numbers.
9. Rulings are final, except that an acceptance can be withdrawn. A wording that has had a ruling never waits again, and the tutor isn't asked about it again.
10. A revision is saved whole or not at all, and holds up no other exercise's marks. An answer or a ruling that arrives during one counts as wholly before it or wholly after it, or gets 503.
11. Once `withdraw` has returned `true`, that wording gets full marks only while the pattern allows it, even after a crash. Every other accepted wording keeps its full marks, in that exercise and in others.
12. A ruling that a tutor sends takes effect, or they're told that it failed, whatever is waiting to be sent to them.
13. One moved phrase and up to three slips never cost more than undoing them does, within the limit that README.md gives. A phrase with none of its words left isn't moved.

## Other rules
- A wording is a whole sentence in one exercise. So two sentences that use the same new word are two questions.
- A lost callback isn't repeated. Its question stays open, and the tutor's client has to fetch it.
- An exercise's tutor and prompt are final. A repeated `define` is compared with the current pattern.
- A revision settles each open question whose wording the new pattern wouldn't send to the tutor. That isn't accepting it, and a ruling on it gets 409. The other open questions keep their ids, and get the new pattern's marks.
- If a later revision would send a settled wording to the tutor, the next such answer reopens its question, under the same id. It gets a callback only if it never had one, and counts toward the quota of the account that reopened it.
- A revision takes effect at once, and its open questions are then brought up to it, 100 at a time. Until that's done, a ruling on one that's behind gets 503, and the tutor's callbacks, `questions`, `attend` and `revise` wait. After a crash or a disk fault, the server finishes it unasked. So a `revise` that got 503 may have taken effect, and its repeat then reports none settled.
- If a question is settled and reopened before a busy connection has been told, that connection goes on waiting for it.
- A `revise` whose `revision` isn't current gets 409, even if its pattern is bad too. Sending the current pattern still lists the rejected wordings that it allows.
- Sending `revise` the current pattern reports the current revision, even if it's a saved one that `define` would now refuse.
- A withdrawal is a revision that keeps the pattern, so all that's said here of revisions holds for it, and a `revise` that names the revision before it gets 409. It takes as long, and one that got 503 may have taken effect. A `withdraw` that changes nothing makes no revision.
- `withdraw` doesn't reach an acceptance that an earlier version split into other words, such as "cuesta 5€ al año", since as an answer that has no ruling. The acceptance gives nobody full marks, but a rejected wording may still be corrected toward it.
- A withdrawn wording counts as one that was rejected at that moment. A student who already has its mark isn't sent another.
- A late mark is the wording's current one, whatever revisions and withdrawals came while its connection was busy. But a settled wording that would now go to the tutor again has none, so it's sent the mark that settled it, with that revision.
- Capitals don't count, and nor does punctuation, apart from a minus. So a German noun without its capital loses nothing, and "boys" passes for "boys'".
- "€-5" doesn't get full marks for `€ -5`. A minus directly after a sign doesn't belong to its number, as in "5€-10€", so there the spacing of a sign counts.
- A tutor may answer any exercise. Like a student, they then learn that wording's mark if it has been ruled on, or else its question's id, which shows when someone first sent it.
- An account's connections and work aren't limited, since a class may share one. So one student can slow the others' marks.
- An answer goes to the tutor if it has a wrong or extra word that's nowhere in the pattern, and it either scores at least 50 or has just one correction. A wrong ending counts as a wrong word here if exactly one of its two words has an apostrophe, as "don't" for "do" does.
- A question waits for as long as the tutor takes. It stays open if they respond to its callback with an error.
- A new version marks saved exercises in its own way. Until a revision, saved questions and their marks aren't rewritten, and each still decides the result of an answer with the same words, unless the pattern now allows them. A wording that now splits differently may be asked about once more, and is compared with rejected wordings and revised patterns as it was saved.
- If the first version saved a mark whose corrections leave out a minus, a student gets the saved score, with corrections toward the pattern as it's read now, which may not add up to that score. The tutor still sees the saved mark in an open question.
- An accepted wording gets full marks, and doesn't make its words familiar in other sentences.
- A rejected wording gets full marks while the pattern allows it. Otherwise it gets its best mark against the current pattern and the wordings that were accepted before its rejection or the latest revision, whichever came later, and haven't been withdrawn.
- After a revision, the first answer with a rejected wording has its new mark worked out and saved. So it takes as long as a rejection, and gets 503 if the disk is full.
- A wrong ending is judged by spelling alone. The words begin with the same two or more letters, which are over half of the shorter one, and neither has more than four after those. Digits, symbols, apostrophes and hyphens count as letters here, though not in an elision, and œ and ß count as two. So "carta" counts as a wrong ending of "carro", and "la" for "el" as a wrong word. README.md gives the rules for numbers and elisions.
- A wrong word is only misplaced too as part of an answer's one moved phrase, beside a better word, and where the corrections cost at most three words more than moving that phrase. Anywhere else, it's an extra word and a missing one.
- In a long answer with more wrong than rule 13 covers, the search may settle for corrections that aren't the cheapest. They still give an allowed sentence, and are the same every time.
- Spaces and punctuation separate words, so Chinese or Japanese needs spaces typed in. An apostrophe or a hyphen between two letters is part of the word. Invisible characters, such as a soft hyphen or Persian's half space, are dropped and don't separate words.
- `define` refuses a pattern if any choice of its alternatives and optional words puts a bracket inside a word, or between a number and its minus, or between a sign and a minus before a digit.
- A saved pattern that `define` would now refuse still marks answers, though repeating its `define` is refused. Its brackets still divide words, so `-(5|6)` allows "5" and not "-5".
- A digit is anything that Unicode calls a number, such as ٢, ² or ½. A typeset hyphen counts as `-`, so it can be a minus too.
- The capital I always stands for i, so a Turkish pattern should list both, as in `(ışık|Işık)`.
- All tutors share one set of exercise names, and anyone who has signed in may send answers to any exercise.
- An answer may have 32,000 bytes and 64 words, of 100 bytes each besides a minus. A pattern that allows a longer sentence is refused. If a saved one now splits into more words, its answers may have as many as its longest sentence until it's revised, and only their first 64 can count as misplaced. If that makes its graph many times too large, an answer may run out of memory, which closes its connection.
- A pattern may have 8,000 bytes, brackets 32 deep and 20,000 nodes in its graph, which is about ten movable phrases that share their places. An exercise's name may have 200 bytes, and its prompt 4,000.
- A tutor may have 10,000 exercises, and an account may be the first sender of 10,000 of each tutor's open questions. Accounts with the same name share that quota, even a student's and a tutor's.
- A line may have 1 MiB, and a batch 1 to 1,000 calls, which run in order. Anything else closes the connection, as does a line that isn't JSON.
- A batch with a huge reply can close its connection, as 200 `questions` calls over 20 of the longest wordings do.
- The first line has to begin within 30 seconds, fit in 4 KiB and sign in. After that, five silent minutes close a connection, unless it's attending or waiting for a mark.
- A tutor's lines are run however many callbacks they haven't read, and for as long as they attend, they may leave them unread. Behind 32 MiB of unread replies to their own calls, their next line waits until they read on or leave. A student's next line waits until they've been sent the last reply, and a minute without reading closes their connection.

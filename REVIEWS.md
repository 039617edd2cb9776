# Reviews

Each says what was seen at its commit. Bugs 1 to 4 have since been fixed, and contractions now go to the tutor.

## 2027-01-08, after withdrawals (38f40b6)

All of this was seen on the built server. G is "ayer compré un gato rojo", and its pattern is `{ayer} compré un (coche|carro) rojo`.

### Bugs

**1. Two swapped clauses and three small slips can score 14, where the rules give at least 70.**
- Pattern: `cuando llegamos a la casa de la abuela el domingo por la tarde la hija de la vecina jugaba en el jardín con el perro de la familia`
- Answer: "la hija de la vecina jugaba en el jardín con el perro de la familia cuando llegamos a casa de la abuela en el domingo en la tarde"
- Right: at least 70, since README.md says that the nearest sentence is the one whose corrections cost least. Move 11 words of the "cuando" clause (4.4), add "la" and "por" (2), and drop "en" twice (2). That's 8.4 of 28 words. The swap alone gets 81, and the slips alone get 90.
- Seen: 14, at once and with no warning. It has 24 `wrong_word`s and no `misplaced_word`, though its first 15 words are one of the pattern's clauses, letter for letter.
- NOTES.md lets the search settle in "a long and badly jumbled answer". This one has a single clause out of place and is ordinary homework, and a pass becomes a fail. With that swap, 8 of 78 pairs of such slips and 24 of 286 triples cost more than they need to. Two of those scored under 50.

**2. A late mark after a withdrawal isn't always the current one, so an allowed sentence can end on 80.**
- A student sends G, which waits, and then a batch that takes a few seconds and ends with G. Meanwhile the tutor accepts G, withdraws it, sends G as an answer, and revises the pattern to `{ayer} compré un (coche|carro|gato) rojo`.
- Right: `marked` with 100 at revision 3. NOTES.md says that a busy connection that hadn't been told of the acceptance "is sent the wording's current mark instead".
- Seen: the batch gives G 100 at revision 3, and after it comes `marked` with 80 at revision 2. It does carry its revision, so a careful client can tell.

### For the owner to decide
NOTES.md names each of these, but each could hurt a user.
- **Some old acceptances can't be withdrawn,** though the ticket says that they can. In test/fixtures/first_version, withdrawing "cuesta 5€ al año" from `tight` gets 409. If the tutor then rejects that sentence, `withdraw` returns `true`. But "cuesta 5 al año", once rejected, is still corrected toward it, and a student who follows that correction gets 80.
- **A withdrawal changes unrelated marks.** Reject "ayer compré un vehículos rojo", accept "ayer compré un vehículo rojo" and G, and withdraw G. The first goes from 80 to 92, and a `revise` that names revision 1 gets 409. In the first version's data, withdrawing "ma soeur est là" also closes the open question about "ma soeur est lá", with 90 and no ruling.
- **A reopened question can wait unnoticed.** The tutor is called back about G, a revision settles it, and their ruling gets 409. After a revision back, G waits again, and the tutor is sent nothing, even while attending.
- **A batch of withdrawals is slow beside open questions.** 100 took 26 s beside 10,000 short ones. 20 took 18 s beside 1,000, with nine movable phrases.
- **An en dash isn't a minus,** though word processors type one for it. The pattern `hace –5 grados` is taken, gives "hace 5 grados" 100, and sends "hace -5 grados" to the tutor with 66.
- **Punctuation inside a number doesn't count.** `cuesta 3,5 €` gives "cuesta 3/5€" 100.

### Tried, with no bug found
- Nine connections at once that answer, rule, withdraw and revise, with 80 kills and about 196,000 marks. No acceptance, withdrawal or late mark was lost, and no callback was repeated. Marks agreed within each revision, and their corrections gave allowed sentences.
- 1,500 connections waiting on one question, a late mark in the middle of a half-sent line, and malformed or deeply nested JSON.
- Failed writes during a withdrawal and a ruling (503, and the repeats then work), and a second server on the same data (refused). If the journal is cut short, the store logs that and starts with what's left.
- About 40 odd patterns and their answers: other scripts, ligatures, emoji, quotes, signs, and empty sentences.

## 2027-01-08, a second look (8c4af11)

All of this was seen on the built server, with G and its pattern as above. The two bugs above are still open.

### Bugs

**3. A tutor with a backlog of callbacks loses the rulings that they give.**
- Define G's pattern, with the prompt "I bought a red car yesterday." While the tutor is away, send 1,000 near misses, "ayer compré un auto0 rojo" to "ayer compré un auto999 rojo". The tutor calls `attend`, and their client reads one callback, responds `{"accept":true}` a second later, and reads the next. After 20 it waits ten seconds and closes.
- Right: those 20 wordings get 100, and their students get `marked` as each is accepted. README.md says that a response is the ruling, and that `response_refused` comes if one fails. The backlog is a tenth of one account's quota.
- Seen: 1 of the 20 is saved, and the other 19 are still open after the tutor has gone. A response gets no reply, so the tutor can't tell. With 2,000 waiting and five responses a second, 2 of 300 were saved.
- At one response in three seconds, the server resets the connection after a minute, with 0 of 20 saved, though the tutor is attending and has been responding all along.
- Where it starts depends on the socket's buffers. Over loopback, 800 of these were fine and 900 weren't. With bug 1's pattern, 500 were fine and 600 weren't. A client that reads every callback before it responds loses nothing.

**4. After a revision, a batch of six ordinary answers can take over two minutes.**
- Let A be "cuando llegamos a la casa de la abuela el domingo por la tarde", and B "la hija de la vecina jugaba en el jardín con el perro de la familia". Define `{A} B`.
- Accept the 255 wordings of "A B" with one or more of: vivienda for casa, yaya for abuela, niña for hija, señora for vecina, patio for jardín, can for perro, retozaba for jugaba, vinimos for llegamos.
- Reject "la hija el la vecina jugaba en el parque con el perro a la familia cuando vinimos a casa de la abuela el domingo por la tarde", and the same with huerto, campo, prado and césped for parque. Revise the pattern to `A B`. A student sends one batch, of "A B" and those five.
- Right: a reply in seconds. SPEC.md has marks return immediately, and NOTES.md says that such an answer "takes as long as a rejection". These five rejections took 0.09 s in all, and the five answers take 0.5 s in a new exercise with the new pattern.
- Seen: the reply, with the right answer's 100, comes after 134 s. Sent again, the five take 0.6 s.
- It's milder without a revision. Under `A B`, with the same 255 accepted, one rejection of a wording like these took 7.5 s. After a withdrawal, eight students who sent that wording at once waited 12 to 22 s, and meanwhile 30 right answers to another exercise took 5 s.

### For the owner to decide
README.md or NOTES.md gives the rule behind each of these, but each could hurt a user.
- **Some good answers never reach the tutor,** who can only allow them by a revision, and isn't told of them. "I don't know" for `I do not know` gets 65 at once, and "compré un televisor" for `compré una televisión` gets 73, since the new word counts as a wrong ending. "adiós" for `hasta luego` gets 0.
- **The opposite meaning can be just a wrong ending.** "I can't swim" for `I can swim` gets 86, and "I am thirteen years old" for `I am thirty years old` gets 92.
- **Arabic and Hebrew marks aren't accents.** `ذَهَبَ الوَلَدُ إِلَى المَدْرَسَةِ` gives the same sentence without its vowel marks 0, and so does `שָׁלוֹם עוֹלָם`. Leaving out two hamzas in `أنا أحب القهوة` gives 33. None goes to the tutor.
- **A slash in a pattern is taken as a space.** `compré un coche/carro` is defined with no warning, and gives "compré un coche" 75 and "compré un coche carro" 100.
- **One student can stop a class's near misses.** After ten batches of junk near misses on a shared account, a classmate's near miss gets 429, even in that tutor's other exercises.
- **A long wait ends with the connection closing at once,** since the five silent minutes include the wait. A student who has waited 320 s gets `marked`, and can't send the corrected answer. A tutor who has been silent that long is closed straight after `replaced`.

### Tried, with no bug found
- About 37,000 answers to patterns that cover most of Unicode's first two planes, and random mixes of accents, invisible characters and signs. Each pattern's own text got 100, composed or decomposed, and so did every `nearest`.
- Half a surrogate pair in one answer of a batch, CRLF, odd ids and params, malformed responses to a callback, a half-closed connection, and exercise names that begin with each other or hold a NUL.
- Previewing a 7,000-byte pattern beside 40,000 open questions (64 s, 370 MB), and 12 SIGTERMs around revisions of 10,000 questions, which all kept their ids and order.
- `DATA` through a link, and its folder replaced while in use (503, with nothing confirmed and then lost).
- 900 silent strangers, and 200 wrong tokens from the tutor's address.

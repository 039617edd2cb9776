# Reviews

## 2027-01-08, after withdrawals (38f40b6)

All of this was seen on the built server. G is "ayer compré un gato rojo", and its pattern is `{ayer} compré un (coche|carro) rojo`.

### Bugs

**1. Two swapped clauses and three small slips can score 14, where the rules give at least 70.**
- Pattern: `cuando llegamos a la casa de la abuela el domingo por la tarde la hija de la vecina jugaba en el jardín con el perro de la familia`
- Answer: "la hija de la vecina jugaba en el jardín con el perro de la familia cuando llegamos a casa de la abuela en el domingo en la tarde"
- Right: at least 70, since README.md says that the nearest sentence is the one whose corrections cost least. Move 11 words of the "cuando" clause (4.4), add "la" and "por" (2), and drop "en" twice (2). That's 8.4 of 28 words. The swap alone gets 81, and the slips alone get 90.
- Seen: 14, at once and with no warning. It has 24 `wrong_word`s and no `misplaced_word`, though its first 15 words are one of the pattern's clauses, letter for letter.
- NOTES.md lets the search settle in "a long and badly jumbled answer". This one has a single clause out of place and is ordinary homework, and a pass becomes a fail. With that swap, 8 of 78 pairs of such slips and 24 of 286 triples cost more than they need to. Two of those scored under 50.

**2. A late mark after a withdrawal isn't always the current one, so an allowed sentence can end on 80.**
- A student sends G, which waits, and then a batch that takes a few seconds and ends with G. Meanwhile the tutor accepts G, withdraws it, sends G as an answer, and revises the pattern to `{ayer} compré un (coche|carro|gato) rojo`.
- Right: `marked` with 100 at revision 3. NOTES.md says that a busy connection that hadn't been told of the acceptance "is sent the wording's current mark instead".
- Seen: the batch gives G 100 at revision 3, and after it comes `marked` with 80 at revision 2. It does carry its revision, so a careful client can tell.

### For the owner to decide
NOTES.md names each of these, but each could hurt a user.
- **Some old acceptances can't be withdrawn,** though the ticket says that they can. In test/fixtures/first_version, withdrawing "cuesta 5€ al año" from `tight` gets 409. If the tutor then rejects that sentence, `withdraw` returns `true`. But "cuesta 5 al año", once rejected, is still corrected toward it, and a student who follows that correction gets 80.
- **A withdrawal changes unrelated marks.** Reject "ayer compré un vehículos rojo", accept "ayer compré un vehículo rojo" and G, and withdraw G. The first goes from 80 to 92, and a `revise` that names revision 1 gets 409. In the first version's data, withdrawing "ma soeur est là" also closes the open question about "ma soeur est lá", with 90 and no ruling.
- **A reopened question can wait unnoticed.** The tutor is called back about G, a revision settles it, and their ruling gets 409. After a revision back, G waits again, and the tutor is sent nothing, even while attending.
- **A batch of withdrawals is slow beside open questions.** 100 took 26 s beside 10,000 short ones. 20 took 18 s beside 1,000, with nine movable phrases.
- **An en dash isn't a minus,** though word processors type one for it. The pattern `hace –5 grados` is taken, gives "hace 5 grados" 100, and sends "hace -5 grados" to the tutor with 66.
- **Punctuation inside a number doesn't count.** `cuesta 3,5 €` gives "cuesta 3/5€" 100.

### Tried, with no bug found
- Nine connections at once that answer, rule, withdraw and revise, with 80 kills and about 196,000 marks. No acceptance, withdrawal or late mark was lost, and no callback was repeated. Marks agreed within each revision, and their corrections gave allowed sentences.
- 1,500 connections waiting on one question, a late mark in the middle of a half-sent line, and malformed or deeply nested JSON.
- Failed writes during a withdrawal and a ruling (503, and the repeats then work), and a second server on the same data (refused). If the journal is cut short, the store logs that and starts with what's left.
- About 40 odd patterns and their answers: other scripts, ligatures, emoji, quotes, signs, and empty sentences.

# Translation Exercise Marker

This server marks students' translations for a language tutor. The tutor writes each exercise's acceptable answers as one short pattern, which may allow thousands of sentences. The server finds the acceptable sentence that's nearest to a student's answer, gives the answer a score, and labels each mistake.

A pattern can't foresee every good translation. So a near miss with an unfamiliar word or contraction becomes a *question* for the tutor, while the rest of the homework is marked at once. The tutor accepts or rejects that *wording*, and everyone who sent it then gets a *late mark*. A wording is a whole sentence in one exercise, so two sentences that use the same new word are two questions.

## Running it

Build the server and start it:

    stet build
    TUTORS=marta:change-this-tutor-token STUDENTS=class:change-this-class-token tmp/main --listen 127.0.0.1:7000

`TUTORS` and `STUDENTS` are lists of `name:token`, with commas between them. Use random tokens of at least 16 bytes. If the two lists share a token, the server says so and exits with 2. There's no TLS, so put a tunnel in front of it on a network that you don't trust. Exercises, questions and rulings are saved in the folder `DATA`, which is `data` by default.

## Marking some homework

The server speaks JSON-RPC 2.0 over TCP, with one message or batch on each line. Run these four steps in bash, in a second terminal. A ruling is saved for good, so to run them again, restart the server with an empty `DATA` folder.

**1. The tutor signs in, defines an exercise and asks for callbacks.**

```bash
exec 3<>/dev/tcp/127.0.0.1/7000
cat >&3 <<'END'
{"jsonrpc":"2.0","id":1,"method":"sign_in","params":{"role":"tutor","token":"change-this-tutor-token"}}
{"jsonrpc":"2.0","id":2,"method":"define","params":{"exercise":"car","prompt":"I bought a car yesterday.","pattern":"{ayer} [yo] compré _ un (coche|carro)"}}
{"jsonrpc":"2.0","id":3,"method":"attend"}
END
head -n 3 <&3
```
```json
{"jsonrpc":"2.0","id":1,"result":true}
{"jsonrpc":"2.0","id":2,"result":true}
{"jsonrpc":"2.0","id":3,"result":{"unanswered":0}}
```

**2. A student sends two answers in one batch.** The first scores 85, for a missing accent and a wrong ending. The second has to wait, since the pattern doesn't have "auto". Its question's id will be different on your server.

```bash
exec 4<>/dev/tcp/127.0.0.1/7000
cat >&4 <<'END'
{"jsonrpc":"2.0","id":1,"method":"sign_in","params":{"role":"student","token":"change-this-class-token"}}
[{"jsonrpc":"2.0","id":2,"method":"mark","params":{"exercise":"car","answer":"Compre una coche ayer."}},{"jsonrpc":"2.0","id":3,"method":"mark","params":{"exercise":"car","answer":"Ayer compré un auto."}}]
END
head -n 2 <&4
```
```json
{"jsonrpc":"2.0","id":1,"result":true}
[{"jsonrpc":"2.0","id":2,"result":{"status":"marked","score":85,"words":["compre","una","coche","ayer"],"corrections":[{"labels":["missing_accent"],"remove":0,"insert":{"word":"compré","before":0}},{"labels":["wrong_ending"],"remove":1,"insert":{"word":"un","before":1}}],"nearest":["compré","un","coche","ayer"],"revision":1}},{"jsonrpc":"2.0","id":3,"result":{"status":"waiting","question":"0664944ed05f00a680b21ce08e9404da"}}]
```

**3. The tutor is called back about that wording,** and sees the mark that the pattern alone would give it.

```bash
read -r callback <&3
echo "$callback"
```
```json
{"jsonrpc":"2.0","id":"0664944ed05f00a680b21ce08e9404da","method":"review","params":{"question":"0664944ed05f00a680b21ce08e9404da","exercise":"car","prompt":"I bought a car yesterday.","wording":"ayer compré un auto","mark":{"score":75,"words":["ayer","compré","un","auto"],"corrections":[{"labels":["wrong_word"],"remove":3,"insert":{"word":"coche","before":3}}],"nearest":["ayer","compré","un","coche"],"revision":1}}}
```

**4. The tutor accepts it by responding to the callback's id, and the student gets the late mark.**

```bash
id=$(echo "$callback" | cut -d '"' -f 8)
echo '{"jsonrpc":"2.0","id":"'$id'","result":{"accept":true}}' >&3
head -n 1 <&4
```
```json
{"jsonrpc":"2.0","method":"marked","params":{"question":"0664944ed05f00a680b21ce08e9404da","mark":{"score":100,"words":["ayer","compré","un","auto"],"corrections":[],"nearest":["ayer","compré","un","auto"],"revision":1}}}
```

From now on, that wording gets 100 at once. If the tutor had responded with `"accept":false`, it would get 75.

## Patterns

| Write | For |
|-|-|
| `(coche\|carro)` | Alternatives |
| `[yo]` | Optional words |
| `{ayer}` | A movable phrase. It appears once: at the start or the end, at a `_`, or wherever any movable phrase is written |
| `_` | One more place that movable phrases may go |

All three kinds of bracket can nest and can hold alternatives. A movable phrase stays inside the brackets around it, so `un ({nuevo} coche) rojo` allows two sentences. Brackets go around whole words: write `(gato|gata)` and `(a la|al)`, and not `gat(o|a)` or `a( la|l)`. Capitals don't count, and nor do the punctuation and spacing between words.

- **A slash doesn't give alternatives.** It's punctuation, so `coche/carro` is taken without a warning, and means both words in turn. Write `(coche|carro)`.
- **Apostrophes.** `define` refuses one that touches a word on one side and has a bracket, `|` or `_` on the other, even with spaces between. Write whole words, as in `(l'ami|un ami)`. Leave out an apostrophe that only begins or ends a word, since it doesn't count: `un (po|poco) di` allows "un po' di". Any other apostrophe is taken, so `l' ami` and `(l|d)' ami` mean two words, and don't allow "l'ami".
- **Signs.** In patterns and answers alike, a currency sign, % or ° is a word by itself, however it's spaced. So `5 €` allows "5€", and `20 °C` is three words. Their order still counts, so "€5" has a misplaced word. Other symbols, such as + and ℃, are part of the word that they touch.
- **Minus.** `-` and `−` count as the same. One belongs to a number if it's directly before a digit, and not directly after a letter, a digit, a currency sign, % or °. So "-5" is a different word from "5", and brackets go around it, as in `(-5|-6)`. Any other is a hyphen or punctuation: "3-5" is one word, and "- 5", "-€5" and "€-5" lose their minus. **An en dash isn't a minus,** though a word processor may type one for it. So `–5` allows "5", and not "-5".
- **Arabic and Hebrew marks aren't accents.** Vowel marks and hamzas count as letters, so a word without them is a wrong word or a wrong ending. List each spelling that you accept, as in `(שָׁלוֹם|שלום)`.

## Methods

| Method | Who | Params | Result |
|-|-|-|-|
| `sign_in` | anyone, on the first line | `role` (`"student"` or `"tutor"`), `token` | `true` |
| `mark` | students and tutors | `exercise`, `answer` | A mark with `"status":"marked"`, or `{"status":"waiting","question":ID}` |
| `define` | tutors | `exercise`, `pattern`, optional `prompt` | `true` |
| `show` | the exercise's tutor | `exercise` | Its `prompt`, `pattern` and `revision`, which counts from 1 |
| `revise` | the exercise's tutor | `exercise`, the new `pattern`, the `revision` that it replaces, optional `preview` | See Revisions, below |
| `attend` | tutors | none | `{"unanswered":N}`, and this connection then gets the tutor's callbacks |
| `questions` | tutors | optional `after`, a question's id | The next 100 open questions, each like the params of `review` |
| `rule` | tutors | `question`, `accept` | `true` |
| `withdraw` | the exercise's tutor | `exercise`, `wording` | `true`. See Withdrawals, below |

The server sends these by itself:

| Message | Params | Meaning |
|-|-|-|
| `review` | `question`, `exercise`, `prompt`, `wording`, `mark` | The callback. Respond to its id with the result `{"accept":true}` or `{"accept":false}`, or call `rule` later |
| `marked` | `question`, `mark` | The current mark for all of this connection's calls that are waiting on that question |
| `response_refused` | `id`, `error` | A response to `review` failed |
| `replaced` | none | The tutor called `attend` on another connection |

A tutor's client may respond to each callback before it reads the next, or read them all first. A callback is never repeated, even if its connection broke. So when `attend` reports unanswered questions, fetch them with `questions`. A student who disconnects while waiting sends the same answer again.

Besides JSON-RPC's own errors there are 401 (not signed in), 403 (tutors only, or another tutor's exercise), 404 (no such exercise or question), 409 (contradicts an earlier call), 429 (over a quota) and 503 (send it again, which is always safe). NOTES.md has the limits.

## Marks

```json
{"score":95,"words":["ayer","compre","un","carro"],
 "corrections":[{"labels":["missing_accent"],"remove":1,"insert":{"word":"compré","before":1}}],
 "nearest":["ayer","compré","un","carro"],"revision":1}
```

A correction has a `remove`, an `insert` or both. Every position is an index into `words`, as the student wrote them, and words inserted at one position go in the order listed. Applying them all gives `nearest`. A mark's `revision` is the exercise's when it was given, so a client can tell which answers to send again.

| Label | Costs, in words |
|-|-|
| `missing_accent`, `wrong_accent` | 0.2 |
| `wrong_ending`, `misplaced_word` | 0.4 |
| `wrong_word`, `missing_word`, `extra_word` | 1 |

- **Moved phrases.** Each word of a phrase that's out of place is a `misplaced_word`, besides any other label that it has. Move one phrase of an allowed sentence, and drop, add or replace up to three words: the corrections never cost more than moving the phrase back and undoing those slips. A phrase that has none of its words left isn't moved, so that's extra words and missing ones. **The limit:** the search for the phrase stops after 400 million steps, or about two seconds. In trials, reaching that took an answer of about 60 words, and a pattern with either 1,500 words of alternatives, or ten movable phrases and nearly all of its words alike.
- **Numbers.** Two words whose digits differ are always a `wrong_word`, like "100" for "10". With the same digits, "101th" for "101st" is a `wrong_ending`. Values aren't compared, so "10" for "diez" or "010" is wrong too, and a comma or a point divides a number into two words.
- **Elisions.** Where both words begin with the same one to four letters and an apostrophe, the ending is judged on what follows it. So for "l'ami", "l'amie" is a `wrong_ending` and "l'auto" is a `wrong_word`. A longer one, such as "jusqu'", is still part of the stem.
- **Special letters.** ł, ø, đ, œ and ß are accented forms of l, o, d, oe and ss. So "soeur" for "sœur" and "STRASSE" for "Straße" have a `missing_accent`, and "muß" for "muss" a `wrong_accent`. No others are, so "ae" isn't a form of æ or ä.

The nearest sentence is the one whose corrections cost least. The score is the percentage that's left of the words in the longer of the two sentences, rounded down.

## Revisions

`revise` replaces an exercise's pattern with any that `define` would take, and returns a report:

```json
{"revision":2,"settled":2,"open":1,"overruled":["ayer compré un auto rojo"]}
```

- `settled` counts the open questions that the new pattern wouldn't have raised. Whoever is waiting on one gets `marked`. Settling isn't accepting, so a later revision may lead to the question being reopened.
- `open` counts the exercise's other open questions, which keep their ids and now have the new pattern's marks.
- `overruled` has the first 100 rejected wordings that the new pattern allows, oldest question first. They get full marks for as long as it does. Accepted wordings do whatever the pattern is.

Sending the current pattern, letter for letter, changes nothing and reports the current revision. Otherwise a `revision` that isn't current gets 409. With `"preview":true`, the result or error is the same, but nothing changes. An answer or a ruling that arrives during a revision may get 503.

## Withdrawals

`withdraw` takes back an acceptance, and is the only way to reverse a ruling. Its `wording` is the sentence itself, which is read as an answer is.

- An accepted wording counts from then on as one that the tutor rejected at that moment. So it gets full marks only while the pattern allows it, never waits, and can't be accepted again.
- For one that's already rejected or withdrawn, the result is `true` and nothing changes.
- One with no ruling gets 409, even if its question is open or settled.

A withdrawal changes marks, so **it raises the exercise's `revision` by one**, and keeps the pattern. As after any revision, rejected wordings are marked again, so none is still corrected toward the withdrawn one. Call `show` for the number that the next `revise` replaces. A student who already has a mark isn't sent another.

## What's proved

Here's how each of SPEC.md's promises is kept.

- **Any sentence that the pattern allows gets full marks.** This is proved, once the pattern has been parsed and the answer split into words. Parsing and splitting are only tested.
- **Applying the corrections gives an allowed sentence,** which is one of the pattern's, or one that's still accepted for that exercise. This is checked on every call, by a check that's proved to be right.
- **Identical answers get identical marks.** This is proved within one revision of an exercise and one version of the marker.
- **The tutor is asked once about a wording.** It's proved that a wording has at most one question, which is handed out for a callback at most once. Delivering it is only tested.
- **The rest is only tested:** that the sentence found is the nearest, which label a mistake gets, which near misses go to the tutor, and that the other marks return at once.

### The limits of the proofs

- They suppose that the data began empty and was only changed by this version, except where they say otherwise. So on an upgraded server's data, the rest is only tested.
- They're about calls that return, so they don't rule out a panic, or a 503 during a revision or a disk fault. They take the library's store on trust.
- They stop short of the connection. Signing in, reading a call, taking a response to a callback as the tutor's ruling, and sending replies, callbacks and late marks to the right client are only tested.

### What else is proved

**The mark that a `mark` call returns** (src/marks.stet and src/answering.stet):
- A sentence that the pattern allows has no corrections, and never waits. That it fits within an answer's limits is only tested.
- No other sentence gets full marks, unless the tutor accepted it for that exercise and hasn't withdrawn it.
- A mark is about the student's own sentence, and has the current `revision`.
- A wording with no ruling is treated as it would be in a new exercise with the current pattern.
- A wording with a ruling never waits. An accepted one gets full marks. A rejected or withdrawn one gets them only while the pattern allows it.
- A rejected or withdrawn wording gets the best of its marks against the current pattern and the accepted wordings. Those are the ones that were accepted before its rejection or the latest revision, whichever came later, and haven't been withdrawn.
- Two words whose digits differ are compared as a `wrong_word` (src/labels.stet).
- Even in an earlier version's data, an answer with the same words as an open question waits, and one with the same words as a ruled question gets its saved score. The exceptions are a sentence that the pattern allows, and a question whose mark a revision has put out of date.

**Saved data** (src/state.stet, src/questions.stet and src/revisions.stet):
- An exercise's tutor and prompt never change, and its pattern only changes with a new revision.
- `revise` only changes the tutor's own exercise, from the revision that they named, to a pattern that passed `define`'s check. A preview never does.
- A ruling never changes, except that an acceptance may be withdrawn, together with a new revision. A rejected wording's saved mark is replaced at most once in each revision.
- `withdraw` only withdraws the wording that was sent, and only for the exercise's own tutor. It changes no pattern and no other ruling, and only returns `true` once the wording is saved as withdrawn or rejected. That it succeeds for an accepted one is only tested.
- A question keeps its id, belongs to its exercise's tutor and is never removed.

**Other tutors' questions** (src/privacy.stet, and `dispatch` in src/methods.stet):
- Questions are only listed, counted or ruled on in the name of the connection's tutor, and one tutor's ruling can't change another's question.
- `questions` lists only that tutor's open questions, in the order of their ids, and leaves none out unless the page is full. `attend` counts just those that have been handed out for a callback.
- Other tutors' questions make no difference to that count, to a page that isn't full, to the room for a new question, to whether a callback is due, or to how the id in a ruling is found or refused.

That says nothing of timing, or of how ids are made. Where a full page ends, and that whole replies don't depend on others' questions, are only tested. `mark` is left out, since everyone who answers an exercise shares its questions.

### What's checked on every call

If one of these proved checks failed, the connection would end, and that mark would be neither sent nor saved.
- The corrections that the search proposes give an allowed sentence, and each has the labels for what it does, as the two words compare. The search itself is only tested.
- As a rejected wording's mark is saved, it's the one that the question had or the new pattern gives, or leads from the same words to an accepted sentence.
- As a question is saved or looked up, its exercise has the revision and pattern that the answer was marked against.

### What's only tested

Everything else is only tested.
- The tests in src/ compare parsing, and the search for the nearest sentence to a short answer, with a slow model that lists every sentence. They try one moved phrase and up to three slips in sentences of up to 61 words. They also cover which patterns are refused, splitting words, labels, scores and near misses.
- The scenes in src/main.tests and src/scenes/ run the whole server, with simulated races, crashes and disk faults. They cover the protocol, callbacks, a revision's report and that it reaches every open question, that a late mark is current, and that rulings take effect while a tutor is behind with their reading. They also compare drawn histories with a plain model.
- The scripts in test/ run the built server on the largest inputs and a whole class at once (largest.py), on earlier versions' data (old_data.py), and on the example above (readme.py). Those in slow/ take minutes, and are run by hand.

To run the proofs and the tests, use `stet prove --thorough` and then `stet test --thorough --scripts`.

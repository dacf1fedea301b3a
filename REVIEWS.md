# Reviews

## 2027-01-08, at 1bafdac (a second look at the same code)

**One bug found.** The six gaps in the review below are still open, and aren't repeated here.

### Bug: an original in another language overwrites a colleague's newer translation, with no warning

- Input: on a fresh server, with asha and binu in the section `tax`.
  1. asha publishes `SOURCE due en fee:amount` with `Pay ₹{fee} by March`, as revision 1.
  2. binu publishes `TRANSLATE due hi 1` with `मई तक ₹{fee} भरें`, which says May by mistake.
  3. To make Hindi the original, asha sends `SOURCE due hi fee:amount` with that same Hindi, and `PREVIEW`.
  4. binu publishes the correction, `TRANSLATE due hi 1` with `मार्च तक ₹{fee} भरें`, and gets `OK 0 1`. A reader who prefers `hi` now gets March.
  5. asha sends `PUBLISH`.
- Right answer: `ERR changed`, with binu's correction still live. Her draft replaces the Hindi text, and NOTES.md says that "`PUBLISH` or `STAGE` is refused if what the draft replaces has been changed, marked or removed since the draft was sent". README.md's rule 6 calls that proved. She does get `ERR changed` if her draft in step 3 is `TRANSLATE due hi 1`.
- Seen: `OK 0 2`. The reader's `MESSAGE due fee=150000` gives `मई तक ₹१,५०,००० भरें` again. `SHOW due hi` gives `OK 1 hi 2 live asha` and May. binu's confirmed words are lost, and neither editor is told.
- Her draft is also accepted in these cases:
  - Step 2 is left out, so that step 4 is the first Hindi translation. That's lost.
  - Step 4 is `OUTDATE due hi`. The reader gets English, and then the withdrawn words again.
  - Every step uses `STAGE`. binu's pending Hindi is lost.
  - An edition is pending, step 4 is binu's `CARRY`, and step 5 is `STAGE`.

It takes a change of the original's language, so it should be rare.

### For the owner to decide

1. **A `PREFER` list that can't be read loses its refusals too** (as NOTES.md says). `PREFER ta;q=0.3333, en;q=0` and `PREFER ta_IN` give `ERR bad`, which leaves the operator's order. A portal that ignores that reply would show English to a Tamil reader, even one who refused it.
2. **`RELEASE` can send out a translation that its sender never saw** (README.md says that they needn't preview). asha reads `PENDING z hi`, binu stages other Hindi, and her `RELEASE` puts his text live, since the revision is the same.

### Noticed, and not counted as bugs

- Publishing the same original with its placeholders listed in another order takes a new revision, and outdates its translations.
- A template of one line of exactly 16,384 bytes is `too_long` if it begins with a dot, since the doubled dot counts toward the line.
- An editor's name may have a space, as in `EDITORS="asha rao:…"`, so a client can't count on it being one word of a reply.

### What I tried

- About 60,000 generated and damaged templates, against a parser and a renderer written for this review. It compared which were refused and the text of each example, and for a quarter of those accepted, `SHOW` and `MESSAGE` with and without `ISOLATE`. Besides the twelve languages, it used Arabic's, Breton's and Cornish's rules, a language with one form, other groupings, and numerals of four bytes.
- 30,000 `PREFER` lists against a model, with ties, regions, `*` and refusals.
- Drafts that change the original's language, amid a colleague's changes. Recovering by `STAGE`, `CARRY` and `RELEASE` after the original's plural forms have changed.
- Going back to the builds from before pending editions and before `CARRY`, and forward again, after a kill and after a clean stop. It's as README.md says.
- Eight editors saving 436,000 changes of 14 KB, with 30 kills and 10 SIGTERMs while busy. Nothing confirmed was lost, and the data ended at under 50 MB.
- Writes that really fail, by a limit on file size, and recovering without a restart. `OUTDATE`, `RELEASE`, `DISCARD` and `REMOVE` all work while memory is full.
- 34 million pipelined requests on one connection, which never held another caller up for more than 5 ms, and 20,000 short connections. Memory didn't grow. `STATUS` of 1,000 messages with eight plurals in twelve languages took 32 ms.
- A client that closes its half, and input after `QUIT` or a fatal error. Every earlier reply arrived. An editor who pauses for 400 seconds in the middle of a line.
- Names with joiners and no-break spaces, sections whose names begin alike, odd `EDITORS` settings, rules with numbers near 2^63, and damaged files of languages.

## 2027-01-08, at cffc67e (after CARRY)

**No bug found.** Some gaps that the ticket, README.md or NOTES.md name can hurt a user, so they're listed here for the owner.

### For the owner to decide, worst first

Each was seen on the built program. For 1 to 4, asha has published `SOURCE due en fee:amount` with `Pay ₹{fee} by March`, and binu has published the Hindi `मई तक ₹{fee} भरें`, which says May by mistake. asha has then staged `Pay ₹{fee}, by March` as revision 2. The reader prefers `hi`, and sends `MESSAGE due fee=150000`.

1. **A release brings back a translation that was marked out of date** (NOTES.md's open question).
   - Input: `CARRY due 2`, binu's `OUTDATE due hi`, and then `RELEASE due 2 hi`.
   - Seen: after the mark the reader gets English, but `PENDING` still says `hi:ready`. The release gives `OK 0 2`, although it names `hi`, and the reader gets `OK 1 hi` and `मई तक ₹१,५०,००० भरें`. No command can withdraw just the copy.
   - Safer: the reader still gets English. SPEC.md says that replies skip translations marked out of date, and README.md that `OUTDATE` hides one "until it's published again". I'd change this one.
2. **A release undoes a correction to a translation, and its words are lost** (as the ticket asks).
   - Input: `CARRY due 2`, binu publishes `TRANSLATE due hi 1` with `मार्च तक ₹{fee} भरें`, and then `RELEASE due 2`.
   - Seen: the reader gets March, and after the release gets May again. `SHOW due hi` has only May. Neither `PUBLISH`, `PENDING`, a second `CARRY` nor `RELEASE` gives any warning. The correction is also lost if another original is staged, and released with `hi` named.
   - Safer: one of the two editors is told. The ticket's decision was to "keep the newer words", and here the older ones win.
3. **`DISCARD` drops a colleague's work that its sender never saw.** README.md advises it as the way to carry again.
   - Input: asha reads `PENDING`, binu stages a Bengali translation of revision 2, and asha sends `DISCARD due 2`.
   - Seen: `OK 0`, and the Bengali is gone.
4. **`CARRY` accepts any change of the original** (NOTES.md leaves that to the editor). It carried the Hindi for `Pay {fee}` over `Do not pay {fee}`. It also carried it when `fee:amount` became `fee:name`, and the reader then got `₹150000`, which nobody had previewed.
5. **A notice can lose a count, or look blank.** The Hindi `{n, plural, =5 {} one {{n} a} other {{n} b}} बिल` goes live, and gives just ` बिल` for 5. A template of only U+3164, U+2800 or U+FE0F goes live, and shows nothing. `{who}` with `who=""` gives an empty line.
6. **A change of plural rules puts unused text before readers.** With `=1 {a bill} one {{n} TODO}` live, changing English's `one` to `n = 0..1` gives `0 TODO` for 0.

### Noticed, and not counted as bugs

- With 20 languages in `--languages`, each with a 16 KB template of `a\\` repeated, `RELEASE` passes the connection's 64 MB. The connection is reset and nothing changes, even without `STET_MEMORY`. The same works with 18 languages, and 16 KB of ordinary text works with 40.
- If the data file is cut short after a kill, the server starts without the lost changes, and only logs that. After a clean stop it exits with 4.

### What I tried

- 45,000 random steps of two editors, with 147 kills, against a model written for this review. It compared the replies, both editions' texts and what a reader gets.
- 150 races of `CARRY` with `STAGE`, half of them with a kill. Each was whole or didn't happen, and nothing confirmed was lost.
- Odd names, amounts, counts, `PREFER` lists, templates and plural rules. Templates that look like commands or replies, and requests that are cut off.
- The editors' commands from a stranger, and wrong tokens. A reader who floods, one who doesn't read, 500 at once, and a minute's silence.
- 1,000 messages of 16 KB in twelve languages, all carried and released. That took 850 MB, and a restart took under a second. Also 10,000 messages, and filling `STET_MEMORY=200M` and restarting.
- Data that's cut short, altered, removed, replaced while in use, or opened twice through a link. Dropping a language, and changing its forms.

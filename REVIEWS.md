# Reviews

## 2027-01-08, at cffc67e (after CARRY)

**No bug found.** Some gaps that the ticket, README.md or NOTES.md name can hurt a user, so they're listed here for the owner.

### For the owner to decide, worst first

Each was seen on the built program. For 1 to 4, asha has published `SOURCE due en fee:amount` with `Pay ₹{fee} by March`, and binu has published the Hindi `मई तक ₹{fee} भरें`, which says May by mistake. asha has then staged `Pay ₹{fee}, by March` as revision 2. The reader prefers `hi`, and sends `MESSAGE due fee=150000`.

1. **A release brings back a translation that was marked out of date** (NOTES.md's open question).
   - Input: `CARRY due 2`, binu's `OUTDATE due hi`, and then `RELEASE due 2 hi`.
   - Seen: after the mark the reader gets English, but `PENDING` still says `hi:ready`. The release gives `OK 0 2`, although it names `hi`, and the reader gets `OK 1 hi` and `मई तक ₹१,५०,००० भरें`. No command can withdraw just the copy.
   - Safer: the reader still gets English. SPEC.md says that replies skip translations marked out of date, and README.md that `OUTDATE` hides one "until it's published again". I'd change this one.
2. **A release undoes a correction to a translation, and its words are lost** (as the ticket asks).
   - Input: `CARRY due 2`, binu publishes `TRANSLATE due hi 1` with `मार्च तक ₹{fee} भरें`, and then `RELEASE due 2`.
   - Seen: the reader gets March, and after the release gets May again. `SHOW due hi` has only May. Neither `PUBLISH`, `PENDING`, a second `CARRY` nor `RELEASE` gives any warning. The correction is also lost if another original is staged, and released with `hi` named.
   - Safer: one of the two editors is told. The ticket's decision was to "keep the newer words", and here the older ones win.
3. **`DISCARD` drops a colleague's work that its sender never saw.** README.md advises it as the way to carry again.
   - Input: asha reads `PENDING`, binu stages a Bengali translation of revision 2, and asha sends `DISCARD due 2`.
   - Seen: `OK 0`, and the Bengali is gone.
4. **`CARRY` accepts any change of the original** (NOTES.md leaves that to the editor). It carried the Hindi for `Pay {fee}` over `Do not pay {fee}`. It also carried it when `fee:amount` became `fee:name`, and the reader then got `₹150000`, which nobody had previewed.
5. **A notice can lose a count, or look blank.** The Hindi `{n, plural, =5 {} one {{n} a} other {{n} b}} बिल` goes live, and gives just ` बिल` for 5. A template of only U+3164, U+2800 or U+FE0F goes live, and shows nothing. `{who}` with `who=""` gives an empty line.
6. **A change of plural rules puts unused text before readers.** With `=1 {a bill} one {{n} TODO}` live, changing English's `one` to `n = 0..1` gives `0 TODO` for 0.

### Noticed, and not counted as bugs

- With 20 languages in `--languages`, each with a 16 KB template of `a\\` repeated, `RELEASE` passes the connection's 64 MB. The connection is reset and nothing changes, even without `STET_MEMORY`. The same works with 18 languages, and 16 KB of ordinary text works with 40.
- If the data file is cut short after a kill, the server starts without the lost changes, and only logs that. After a clean stop it exits with 4.

### What I tried

- 45,000 random steps of two editors, with 147 kills, against a model written for this review. It compared the replies, both editions' texts and what a reader gets.
- 150 races of `CARRY` with `STAGE`, half of them with a kill. Each was whole or didn't happen, and nothing confirmed was lost.
- Odd names, amounts, counts, `PREFER` lists, templates and plural rules. Templates that look like commands or replies, and requests that are cut off.
- The editors' commands from a stranger, and wrong tokens. A reader who floods, one who doesn't read, 500 at once, and a minute's silence.
- 1,000 messages of 16 KB in twelve languages, all carried and released. That took 850 MB, and a restart took under a second. Also 10,000 messages, and filling `STET_MEMORY=200M` and restarting.
- Data that's cut short, altered, removed, replaced while in use, or opened twice through a link. Dropping a language, and changing its forms.

# Twelve Language Message Desk

A TCP server for a portal's notices. A caller states a reader's languages and asks for a message with names, counts and amounts. It gets the best translation that's up to date, with that language's plurals, numerals and digit grouping. Translators send templates in a separate editing mode, and see generated examples before anything goes live. They can also prepare a notice's next edition in every language, carry its translations over a small change, and release it at once.

## Running it

    stet build
    mkdir -pm 700 data
    EDITORS=asha:a-long-secret-of-ashas tmp/main --listen 127.0.0.1:7012

`EDITORS` lists `name:token` pairs, with commas between them. Without it, nobody can edit. Tokens cross the network unencrypted, so listen on a private address. `--data DIR` says where the messages are kept, and `--languages FILE` replaces the [languages](#languages). SIGTERM stops the server. It exits with 2 for a bad setting, 3 if the data is in use, and 4 if that's damaged.

Connect with any line-based client, such as `nc 127.0.0.1 7012`. Here `>` marks what you send:

    > EDIT a-long-secret-of-ashas
    OK 0 asha
    > SECTION tax
    OK 0 tax
    > SOURCE bills en who:name n:count fee:amount
    > Dear {who},
    > {n, plural, one {{n} bill is} other {{n} bills are}} due: ₹{fee}
    > .
    OK 0
    > PREVIEW
    OK 12 en
    EXAMPLE who=[who] n=1 fee=32345678.50
      Dear [who],
      1 bill is due: ₹3,23,45,678.50
    …
    > PUBLISH
    OK 0 1
    > TRANSLATE bills hi 1
    > {who}, {n, plural, other {{n} बिल बाकी हैं}}
    > .
    ERR incomplete {fee} isn't always shown; the plural of n lacks the case one
    > TRANSLATE bills hi 1
    > {who}, {n, plural, one {{n} बिल बाकी है} other {{n} बिल बाकी हैं}}: ₹{fee}
    > .
    OK 0
    > PREVIEW
    OK 10 hi
    EXAMPLE who=[who] n=0 fee=32345678.50
      [who], ० बिल बाकी है: ₹३,२३,४५,६७८.५०
    …
    > PUBLISH
    OK 0 1
    > DONE
    OK 0
    > PREFER ta-IN, hi;q=0.8
    OK 0 ta hi en bn mr te gu ur kn or ml pa
    > MESSAGE bills who="Meera Iyer" n=3 fee=1234567.50
    OK 1 hi
    Meera Iyer, ३ बिल बाकी हैं: ₹१२,३४,५६७.५०

## The protocol

A request is a line of UTF-8 that ends with LF or CR LF. You may send several without waiting. Between requests, a line that's empty, or has only spaces and tabs, is skipped with no reply. The reply is `OK n details` followed by n more lines, or the one line `ERR code explanation`. [src/refusal.stet](src/refusal.stet) lists the codes. After `unknown`, `too_long` and `denied`, the server closes the connection.

| Anyone may send | What it does | Details | Lines |
|-|-|-|-|
| `LANGUAGES` | | | Each one's tag, plural forms, a sample number and name |
| `PREFER list` | Ranks the languages, written as in HTTP's Accept-Language. Those not named come last, unless it has `*;q=0` | The ranking | |
| `ISOLATE on`, `ISOLATE off` | Says whether `MESSAGE` isolates the direction of each value | `on` or `off` | |
| `SECTIONS` | | | Each one's name and number of messages |
| `SECTION name` | Selects the section for later requests | The name | |
| `LIST` | | | Each message's name and placeholders |
| `MESSAGE name key=value …` | Fills in a message | Its language | The text |
| `EDIT token` | Enters editing mode | The editor's name | |
| `QUIT` | Closes the connection | | |

Put a value that has a space or a quote in double quotes, with `\"` and `\\` inside. A count is a whole number from 0. An amount is a decimal such as `-1234.50`, and is never rounded.

An Urdu name in an English notice can make a following `-500` display as `500-`. To prevent that, send `ISOLATE on`. `MESSAGE` then puts U+2068 before, and U+2069 after, each name, count and amount that it inserts. It's off on a new connection, and no other command changes it. `PREVIEW` and `SHOW` ignore it.

| An editor may also send | What it does | Details | Lines |
|-|-|-|-|
| `STATUS` | | | Each message's name, its original's language and revision, and whether each language is `live`, `missing`, `outdated` or `incomplete` |
| `SHOW name [language]` | Gives the original, or a translation | Its language, revision, status and editor | The template |
| `SOURCE name language key:kind …` | Drafts an original. A kind is `name`, `count` or `amount` | | |
| `TRANSLATE name language revision` | Drafts a translation of that revision of the original, which may be live or pending | | |
| `PREVIEW` | Generates examples of the draft | Its language | For each, `EXAMPLE` or `UNUSED` and the values, and then the text, indented |
| `PUBLISH` | Makes the previewed draft live | The original's revision | |
| `STAGE` | Saves the previewed draft in the message's [pending edition](#pending-editions) | That edition's revision | |
| `PENDING`, `PENDING name [language]` | `STATUS` and `SHOW` for the pending editions, with `ready` in place of `live` | As they have | As they have |
| `CARRY name revision` | Copies the live translations into the pending edition | The languages that were carried | |
| `RELEASE name revision [language …]` | Makes the pending edition the live one. Any languages that are named may go out of date | Its revision | |
| `DISCARD name revision` | Drops the pending edition, if it has that revision | | |
| `OUTDATE name language` | Hides a translation until it's published again | | |
| `REMOVE name` | Removes a message in every language, and its pending edition | | |
| `DONE` | Leaves editing mode | | |

A template follows `SOURCE` and `TRANSLATE`, and ends at a line with just a dot. Double the dot of any other line that begins with one.

`PREVIEW` shows every case. After the examples comes an `UNUSED` block for each count placeholder and form with a case that no count reaches, as when `=1` hides English's `one`. They're in the order of the placeholders, and then of the forms. That placeholder has the form's least count, and the text is filled in as if it had no cases for exact counts.

### Pending editions

A message may have one pending edition, which all editors share, and which no reader sees. Send `STAGE` in place of `PUBLISH` to save a draft there. It has the same checks, and is also `changed` if the live original has changed since the draft was sent.

- A staged original takes the next revision, even if it equals the live one, and may have another language and other placeholders. Staging it again unchanged keeps its revision. A different one takes a new revision, and outdates the pending translations.
- `TRANSLATE` also accepts the pending revision, and then checks against the pending original. Such a draft needs `STAGE`, and a translation of the live revision needs `PUBLISH`. The wrong command is `ERR mode`, and keeps the draft.
- A new message may be staged. It counts toward the [limits](#limits), but until it's live, readers' commands, `STATUS`, `SHOW` and `OUTDATE` act as if it didn't exist.
- `CARRY` is for a small change of wording. It copies each live translation, with its words and its editor, as a text that's ready for the pending revision. The reply lists them in the operator's order, and may have none.
  - It skips the live original, a translation that's `outdated` or `incomplete`, one that wouldn't be complete with the pending original's placeholders, and a language that has any pending text. So to carry again after staging a different original, `DISCARD` the edition and start afresh.
  - A copy is like any pending text. `STAGE` replaces it, and `PUBLISH` and `OUTDATE` don't touch it. A pending translation's draft is `changed` if its language was carried after it was sent. The sender keeps their draft.
  - It's `missing` if there's no pending edition, and `changed` if that has another revision or was overtaken.
- `RELEASE` puts each pending text in place of that language's, with its editor and revision, unless the live text has a greater revision. That one, and any with no pending text, keeps its words and its editor, as `outdated`. The releaser needn't preview anything. Drafts of the message that were sent before are then `changed`. These refusals come in this order, and change nothing:
  - `missing`: there's no pending edition, or a named language isn't offered.
  - `changed`: it has another revision, or was overtaken.
  - `incomplete`: its original isn't ready, or some language is live now, isn't ready, and isn't named. The reply lists those, as in `ERR incomplete not ready: hi ta`. Naming any other language has no effect.
- `DISCARD` is `missing` if there's no pending edition, and `changed` for another revision. A revision is never used again.
- `PUBLISH` and `OUTDATE` act on the live edition, at once. Publishing a first or a different original *overtakes* the pending edition, so that a release can't undo the correction. All its texts become `outdated`, and can still be read. Translating or releasing it is `changed` until an original is staged again, which takes a new revision even if it's the same text.

A build from before pending editions won't start on data that has one, so release or discard them before you go back to it.

### Templates

`{key}` inserts a value, and `{n, plural, =0 {…} one {…} other {…}}` chooses text by a count. A case for an exact count is optional, and wins over the others. Plurals can't be nested. Write `\{`, `\}` and `\\` for those characters.

A template is **complete** if:
- it shows every placeholder whichever cases are chosen, and uses no others. Only a case such as `=0` may put its own count into words, since Hindi's `one` is also used for 0.
- each count has a plural, unless the language has just one form.
- each plural has exactly the language's forms.
- it has an inserted value, or text besides white space, either outside its plurals or in every case of one plural. So `=0 {}` may drop a sentence from a longer notice, but can't leave it blank.

White space is Unicode's, the zero-width characters U+200B to U+200D, U+2060 and U+FEFF, the soft hyphen U+00AD, and the marks of direction U+061C, U+200E, U+200F, U+202A to U+202C and U+2066 to U+2069. Any other invisible character counts as text.

A stored template that isn't complete is `incomplete`, and is skipped. `SHOW` still gives it.

### Languages

English, Hindi, Bengali, Marathi, Telugu, Tamil, Gujarati, Urdu, Kannada, Odia, Malayalam and Punjabi are built in. To change them, copy [src/languages.json](src/languages.json) and pass it as `--languages`. Its order is the one that replies fall back in. Each entry has a tag, a name, the ten numerals, the sizes of the last group of digits and of the others, and a condition for each plural form but `other`. The numerals have to be the ten consecutive characters of one set of Unicode digits. Conditions are written as in Unicode's CLDR, with the operand `n`, as in `n % 10 = 2..4 and n != 12,13`. The file is refused if no count has one of a language's forms, or if its divisors are too large and unrelated to search for examples, such as `n % 1001` with `n % 1002`.

Changing a condition takes nothing off the portal, and may bring an unused case into use. Text that was published before `PREVIEW` had `UNUSED` blocks stays live too, so a reader could then get a case of it that nobody previewed. Read such text with `SHOW` before you change a condition.

### Limits

A line or a template may have 16 KB, a template 200 opening braces, a message 32 placeholders, an inserted name 1,024 bytes and an amount 64 characters. There may be 1,000 messages in a section, and 10,000 in all, counting those that are only staged. A reader may be silent for a minute, and an editor for an hour.

All messages are kept in memory, and so is a reply until its client has read it. A reply to `LIST` can reach 2.3 MB. Set `STET_MEMORY`, as in `STET_MEMORY=2G`, to cap the total. Near that cap, new text is refused as `unsaved`, and a connection whose request needs much memory is reset.

## What's proved, and what isn't

The numbers are those of the rules in [NOTES.md](NOTES.md).

| Rule | Proved | Only tested |
|-|-|-|
| 1. Nothing missing | A message takes a parsed template only if it's complete, and takes every complete translation of its current original. Only a complete one is ever filled in, and then each value is shown unless it's a count with a case of its own. A count gets that case if there is one, and otherwise the case for the first plural rule that it meets, or `other` | Parsing templates: drawn ones are shown as they were written. Parsing plural rules, and putting them in order |
| 2. Nothing out of date | A reply never uses a translation that's marked, or was written for another revision. No saved change, by any command, leaves a translation live when its original changes, or gives a new original a revision that has been used, in either edition. The one exception is a whole pending edition going live, with its own revision and translations. `CARRY` copies no translation that's marked, or is of an older original. Marking hides just that translation, and removing takes away just that message. Each is accepted whenever there's one to mark or remove | That `OUTDATE` and `REMOVE` act on what the request names. Races between editors |
| 3. One language | A reply's words, plurals, and the numerals of its counts and amounts all belong to the language that it names. That's the first live one in the reader's ranking, and there's a reply whenever any of those is live. The ranking leaves out just the languages that are refused by name and, with `*;q=0`, those that weren't asked for. It depends only on the latest `PREFER`, even one that's refused. A language comes before one that was asked for only if it, or `*`, has at least that weight | Parsing `PREFER`, which language a regional range stands for, ties, and where the languages that weren't named go: drawn lists are ranked as a plain model does. That `MESSAGE` uses the connection's ranking. Framing the reply |
| 4. Numbers | Ignoring commas, a written amount has just the sign, digits and point that it was given, and a count has its value's digits. Every digit is one of the language's numerals, which are all from one set, and the commas are just those between its groups | Splitting a request into its values. Which texts are valid amounts. Reading the file of languages |
| 5. Names | Each placeholder gets the value that was given under its own name, and values are accepted exactly when there's a valid one for each placeholder and no other. The text is the parsed template's pieces in order, with one case of each plural. Each is filled in once, and a name is inserted unchanged | Unquoting a name, and refusing control characters in it |
| 6. Editors | Signing in needs a token that the library has accepted. A new draft holds its template and isn't yet previewed. Previewing changes nothing else in it. Each example is what a reader with those values would get, and each `UNUSED` block is what they'd get without that count's exact cases. Every form and exact count of every plural is chosen in one or the other. A draft is published only if it was previewed and what it replaces is still equal to what it recorded. It's then accepted if there's room, and for a translation, if it suits the original. Its own template is stored and is live, other messages are untouched, and other languages keep their words, and are hidden only by a new original. Staging has the same checks, also needs the live original to be unchanged, and stores the draft's own template in the same way. The replies that a connection has held back are handed to the operating system before it starts a change, though a client that isn't reading may still lose them in a crash. The compiler checks that only editing mode's module publishes, stages, carries, releases, discards, marks or removes | That a case is `UNUSED` only if no count reaches it, and gets its form's least count, with drawn plural rules. That a plural can't have the same case twice. That the blocks are all in the reply to `PREVIEW`, in order. That a draft notices a second mark, or a change that was undone: drawn runs of editors' steps get a plain model's replies. Which edition a `TRANSLATE` is for, which refusal a draft gets, and the limits on the number of messages. That a reader can't use the editors' commands, or learn of drafts, hidden translations or tokens |
| 7. Crashes | `PUBLISH`, `STAGE`, `CARRY`, `RELEASE`, `DISCARD`, `OUTDATE` and `REMOVE` succeed only after the store has confirmed a change | That the change then survives: with simulated crashes, power failures and full disks, and by killing the built program |
| 8. No blank notices | A filled-in template has something besides white space, unless one of the caller's names is just white space | That no more templates are refused than [Templates](#templates) says. That an earlier build's data still opens, with its blank templates skipped |
| 9. `ISOLATE` | Filling in with it on gives the same pieces, with one pair of marks around each value. A connection's setting is changed only by an `ISOLATE` that's accepted | Which arguments are accepted, and that it starts off. That `MESSAGE` uses the connection's setting, and that `PREVIEW`, `SHOW` and the listings don't |
| 10. Pending editions | Staging, carrying and discarding leave every live edition exactly as it was, and a release that's refused changes nothing. Publishing and marking leave the pending editions' words alone. Discarding is accepted exactly for the pending revision | That readers' commands look only at live editions: a reader gets the same replies after each kind of change to a pending one. What `PENDING` shows |
| 11. Whole releases | After a release, the languages that are live are just those that were ready, with their pending texts. Each language keeps whichever edition's text has the greater revision, with its editor, and no other message has changed | That a crash leaves all of it or none, and that no reader sees it half done: with simulated faults, and with a reader during 199 releases of the built program |
| 12. No lost languages | Each offered language that was live, and wasn't named, is still live after a release. One is accepted exactly when it has the pending revision, isn't overtaken, and its original and those languages are ready | That `RELEASE` acts on what the request names. The order of its refusals, and the languages that they list |
| 13. Corrections | A release never puts a lower revision in place of a higher one. Publishing overtakes the pending edition just when it's a first or a different original, given rule 2's order of revisions | That staging the original again makes it ready. A release that races with a correction |
| 14. Nothing replaced | `CARRY` leaves every pending text as it was, and changes no other message | Races with `STAGE` and with another `CARRY`. That its sender keeps their draft, and that a carried language's draft is refused |
| 15. Same words | A copy has the published translation's words and editor, and is ready for the pending revision. The languages that are carried are just the offered ones, in order, that have no pending text and have a live translation that's complete for the pending original. `CARRY` is accepted exactly for the pending revision, if that isn't overtaken | That it acts on what the request names, and that the reply lists those languages. Which refusal it gets |
| 16. Whole `CARRY` | | That a crash leaves all of it or none, with simulated faults |

The proofs rely on three checks that are made on every call: that each placeholder has a value when a template is filled in, which for a plural is a count, that an unused case's form has some count, and that a new or released original's revision is greater than the last. The two rules about every saved change are checked on each write as well as proved. The proofs take the libraries' storage and tokens, and Unicode's table of digits, on trust.

## The code

| In src/ | |
|-|-|
| main, talk, protocol, arguments, refusal | Starting up, and reading requests |
| session, editing, draft | The commands, and what a connection remembers |
| state, pending, message | The stored messages, their pending editions, and which translations are live |
| template, completeness, white_space, values, rendering, examples | Parsing, checking and filling in templates |
| languages, preferences, plurals, numbers, names | The languages' rules, and choosing among languages |

# Twelve Language Message Desk

This is a TCP server that gives a public portal its notices in English and eleven other languages of India. A caller states a reader's languages and asks for a message with names, counts and amounts. It gets the best translation that's up to date, with that language's plurals, numerals and digit grouping. Translators send templates in a separate editing mode, and see generated examples before anything goes live. They can also prepare a notice's next edition in every language, carry its translations over a small change, and release it at once.

## Running it

    stet build
    mkdir -pm 700 data
    EDITORS=asha:a-long-secret-of-ashas tmp/main --listen 127.0.0.1:7012

`EDITORS` lists `name:token` pairs, with commas between them. Without it, nobody can edit. Tokens cross the network unencrypted, so listen on a private address. `--data DIR` says where the messages are kept, and `--languages FILE` replaces the [languages](#languages). SIGTERM stops the server. It exits with 2 for a bad setting, 3 if the data is in use, and 4 if that's damaged.

Connect with any line-based client, such as `nc 127.0.0.1 7012`. Here `>` marks what you send, and `…` stands for more examples. An editor publishes a notice and its Hindi, and then asks for it as a reader would:

    > EDIT a-long-secret-of-ashas
    OK 0 asha
    > SECTION tax
    OK 0 tax
    > SOURCE bills en who:name n:count fee:amount
    > Dear {who},
    > {n, plural, one {{n} bill is} other {{n} bills are}} due: ₹{fee}
    > .
    OK 0
    > PREVIEW
    OK 12 en
    EXAMPLE who=[who] n=1 fee=32345678.50
      Dear [who],
      1 bill is due: ₹3,23,45,678.50
    …
    > PUBLISH
    OK 0 1
    > TRANSLATE bills hi 1
    > {who}, {n, plural, other {{n} बिल बाकी हैं}}
    > .
    ERR incomplete {fee} isn't always shown; the plural of n lacks the case one
    > TRANSLATE bills hi 1
    > {who}, {n, plural, one {{n} बिल बाकी है} other {{n} बिल बाकी हैं}}: ₹{fee}
    > .
    OK 0
    > PREVIEW
    OK 10 hi
    EXAMPLE who=[who] n=0 fee=32345678.50
      [who], ० बिल बाकी है: ₹३,२३,४५,६७८.५०
    …
    > PUBLISH
    OK 0 1
    > DONE
    OK 0
    > PREFER ta-IN, hi;q=0.8
    OK 0 ta hi en bn mr te gu ur kn or ml pa
    > MESSAGE bills who="Meera Iyer" n=3 fee=1234567.50
    OK 1 hi
    Meera Iyer, ३ बिल बाकी हैं: ₹१२,३४,५६७.५०

To change the wording without taking the Hindi off the portal, stage the next edition, carry the translations into it, and release it. This goes on from the example above:

    > EDIT a-long-secret-of-ashas
    OK 0 asha
    > SOURCE bills en who:name n:count fee:amount
    > Dear {who},
    > {n, plural, one {{n} bill is} other {{n} bills are}} due: ₹{fee}.
    > .
    OK 0
    > PREVIEW
    OK 12 en
    EXAMPLE who=[who] n=1 fee=32345678.50
      Dear [who],
      1 bill is due: ₹3,23,45,678.50.
    …
    > STAGE
    OK 0 2
    > RELEASE bills 2
    ERR incomplete not ready: hi
    > CARRY bills 2
    OK 0 hi
    > RELEASE bills 2
    OK 0 2
    > MESSAGE bills who="Meera Iyer" n=3 fee=1234567.50
    OK 1 hi
    Meera Iyer, ३ बिल बाकी हैं: ₹१२,३४,५६७.५०

## The protocol

A request is a line of UTF-8 that ends with LF or CR LF. You may send several without waiting. Between requests, a line that's empty, or has only spaces and tabs, is skipped with no reply. The reply is `OK n details` followed by n more lines, or the one line `ERR code explanation`. [src/refusal.stet](src/refusal.stet) lists the codes. After `unknown`, `too_long` and `denied`, the server closes the connection.

| Anyone may send | What it does | Details | Lines |
|-|-|-|-|
| `LANGUAGES` | | | Each one's tag, plural forms, a sample number and name |
| `PREFER list` | Ranks the languages, written as in HTTP's Accept-Language. Those not named come last, unless it has `*;q=0` | The ranking | |
| `ISOLATE on`, `ISOLATE off` | Says whether `MESSAGE` isolates the direction of each value | `on` or `off` | |
| `SECTIONS` | | | Each one's name and number of messages |
| `SECTION name` | Selects the section for later requests | The name | |
| `LIST` | | | Each message's name and placeholders |
| `MESSAGE name key=value …` | Fills in a message | Its language | The text |
| `EDIT token` | Enters editing mode | The editor's name | |
| `QUIT` | Closes the connection | | |

`MESSAGE` needs a value for each of the message's placeholders, and no others. Put a value that has a space or a quote in double quotes, with `\"` and `\\` inside. A count is a whole number from 0. An amount is a decimal such as `-1234.50`, and is never rounded.

Each `PREFER` replaces the last, even if it's refused.

An Urdu name in an English notice can make a following `-500` display as `500-`. To prevent that, send `ISOLATE on`. `MESSAGE` then puts U+2068 before, and U+2069 after, each name, count and amount that it inserts. It's off on a new connection, and no other command changes it. `PREVIEW` and `SHOW` ignore it.

| An editor may also send | What it does | Details | Lines |
|-|-|-|-|
| `STATUS` | | | Each message's name, its original's language and revision, and whether each language is `live`, `missing`, `outdated` or `incomplete` |
| `SHOW name [language]` | Gives the original, or a translation | Its language, revision, status and editor | The template |
| `SOURCE name language key:kind …` | Drafts an original. A kind is `name`, `count` or `amount` | | |
| `TRANSLATE name language revision` | Drafts a translation of that revision of the original, which may be live or pending | | |
| `PREVIEW` | Generates examples of the draft | Its language | For each, `EXAMPLE` or `UNUSED` and the values, and then the text, indented |
| `PUBLISH` | Makes the previewed draft live | The original's revision | |
| `STAGE` | Saves the previewed draft in the message's [pending edition](#pending-editions) | That edition's revision | |
| `PENDING`, `PENDING name [language]` | `STATUS` and `SHOW` for the pending editions, with `ready` in place of `live` | As they have | As they have |
| `CARRY name revision` | Copies the live translations into the pending edition | The languages that were carried | |
| `RELEASE name revision [language …]` | Makes the pending edition the live one. Any languages that are named may go out of date | Its revision | |
| `DISCARD name revision` | Drops the pending edition, if it has that revision | | |
| `OUTDATE name language` | Hides a translation until it's published again | | |
| `REMOVE name` | Removes a message in every language, and its pending edition | | |
| `DONE` | Leaves editing mode | | |

A template follows `SOURCE` and `TRANSLATE`, and ends at a line with just a dot. Double the dot of any other line that begins with one.

A message has an *original* in one language, and translations of it. Together they're an *edition*, and readers get the *live* one. Each version of an original has a number, its *revision*. Any change to an original, even of a comma, puts its translations out of date.

A draft replaces the text in its own language, in the edition that it's saved to, and an original's also replaces that edition's original. It's `changed` if one of those has been added, changed, marked or dropped since the draft was sent. A change to any other translation doesn't refuse it.

`PREVIEW` shows every case. After the examples comes an `UNUSED` block for each count placeholder and form with a case that no count reaches, as when `=1` hides English's `one`. They're in the order of the placeholders, and then of the forms. That placeholder has the form's least count, and the text is filled in as if it had no cases for exact counts.

### Pending editions

A message may have one pending edition, which all editors share, and which no reader sees. Send `STAGE` in place of `PUBLISH` to save a draft there. It has the same checks, and is also `changed` if the live original has changed since the draft was sent.

- A staged original takes the next revision, even if it equals the live one, and may have another language and other placeholders. Staging it again unchanged keeps its revision. A different one takes a new revision, outdates the staged translations, and drops `CARRY`'s copies.
- `TRANSLATE` also accepts the pending revision, and then checks against the pending original. Such a draft needs `STAGE`, and a translation of the live revision needs `PUBLISH`. The wrong command is `ERR mode`, and keeps the draft.
- A new message may be staged. It counts toward the [limits](#limits), but until it's live, readers' commands, `STATUS`, `SHOW` and `OUTDATE` act as if it didn't exist.
- `CARRY` is for a small change of wording, and its sender judges what's small. It copies each live translation, with its words and its editor, as a text that's ready for the pending revision. The reply lists them in the operator's order, and may have none.
  - It skips the live original, a translation that's `outdated` or `incomplete`, and a language that has any pending text. It skips them all unless the two originals have the same placeholders, each of the same kind. Their order may differ.
  - A copy is dropped when `OUTDATE` marks its language, when a translation with different words is published in its language, or when a staged original takes a new revision. That language is then `missing` in the pending edition, and may be carried again. Publishing an original only overtakes the copies, even one in its own language.
  - A text that `STAGE` saved isn't a copy, even if it replaced one with the same words, and is never dropped. Nor is a released text a copy.
  - A draft is `changed` if a copy has been made in its place, or if the copy that it would replace has been dropped. If a copy was both made and dropped since the draft was sent, `STAGE` takes it. `CARRY`'s sender keeps their draft.
  - It's `missing` if there's no pending edition, and `changed` if that has another revision or was overtaken.
- `RELEASE` puts each pending text in place of that language's, with its editor and revision, unless the live text has a greater revision. That one, and any with no pending text, keeps its words and its editor, as `outdated`. The releaser needn't preview anything. Drafts of the message that were sent before are then `changed`. These refusals come in this order, and change nothing:
  - `missing`: there's no pending edition, or a named language isn't offered.
  - `changed`: it has another revision, or was overtaken.
  - `incomplete`: its original isn't ready, or some language is live now, isn't ready, and isn't named. The reply lists those, as in `ERR incomplete not ready: hi ta`. Naming any other language has no effect.
- `DISCARD` is `missing` if there's no pending edition, and `changed` for another revision. A revision is never used again.
- `PUBLISH` and `OUTDATE` act on the live edition, at once, and remove nothing from the pending one but a copy. **If a language has a staged text, the release puts that in place of a correction that was published meanwhile,** so stage the correction too.
- Publishing a first or a different original *overtakes* the pending edition, so that a release can't undo the correction. All its texts become `outdated`, and can still be read. Translating or releasing it is `changed` until an original is staged again, which takes a new revision even if it's the same text.

### Templates

`{key}` inserts a value, and `{n, plural, =0 {…} one {…} other {…}}` chooses text by a count. A case for an exact count is optional, and wins over the others. Plurals can't be nested. Write `\{`, `\}` and `\\` for those characters.

A template is **complete** if:
- it shows every placeholder whichever cases are chosen, and uses no others. Only a case such as `=0` may put its own count into words, since Hindi's `one` is also used for 0.
- each count has a plural, unless the language has just one form.
- each plural has exactly the language's forms.
- it has an inserted value, or text besides white space, either outside its plurals or in every case of one plural. So `=0 {}` may drop a sentence from a longer notice, but can't leave it blank.

White space is Unicode's, the zero-width characters U+200B to U+200D, U+2060 and U+FEFF, the soft hyphen U+00AD, and the marks of direction U+061C, U+200E, U+200F, U+202A to U+202C and U+2066 to U+2069. Any other invisible character counts as text.

A stored template that isn't complete is `incomplete`, and is skipped. `SHOW` still gives it.

### Languages

English, Hindi, Bengali, Marathi, Telugu, Tamil, Gujarati, Urdu, Kannada, Odia, Malayalam and Punjabi are built in. To change them, copy [src/languages.json](src/languages.json) and pass it as `--languages`. Its order is the one that replies fall back in. Each entry has a tag, a name, the ten numerals, the sizes of the last group of digits and of the others, and a condition for each plural form but `other`. The numerals have to be the ten consecutive characters of one set of Unicode digits. Conditions are written as in Unicode's CLDR, with the operand `n`, as in `n % 10 = 2..4 and n != 12,13`. The file is refused if no count has one of a language's forms, or if its divisors are too large and unrelated to search for examples, such as `n % 1001` with `n % 1002`.

Changing a condition takes nothing off the portal, and may bring an unused case into use.

### Limits

A line or a template may have 16 KB, a template 200 opening braces, a message 32 placeholders, an inserted name 1,024 bytes and an amount 64 characters. There may be 1,000 messages in a section, and 10,000 in all, counting those that are only staged. A reader may be silent for a minute, and an editor for an hour.

All messages are kept in memory, and so is a reply until its client has read it. A reply to `LIST` can reach 2.3 MB. Set `STET_MEMORY`, as in `STET_MEMORY=2G`, to cap the total. Near that cap, new text is refused as `unsaved`, and a connection whose request needs much memory is reset.

Each connection may use 64 MB, and is reset if a request needs more. The twelve built-in languages fit. But if you add more, and every one has a template of 16 KB of escapes, `RELEASE` is reset at 20 languages, and can be at 19. An `OUTDATE` or a `PUBLISH` that drops a copy is reset at 24. Ordinary text of that size works.

If the data file is cut short after the server was killed, the server opens it without the lost changes. After a clean stop, it refuses such a file as damaged.

`DISCARD` and `RELEASE` act on whatever has been staged, even if their sender hasn't read it. A colleague's translation doesn't change the revision, so it may be dropped or go live unseen by the sender.

## Earlier builds

This build opens the data of every earlier one. Three things in such data need care:

- Some builds accepted templates that could be blank. Those are now `incomplete`, and are skipped.
- Text that was published before `PREVIEW` had `UNUSED` blocks stays live. If you change a plural condition, a reader could get a case of it that nobody previewed, so read such text with `SHOW` first.
- **Copies that were made before the server could drop them count as staged texts.** Marks and corrections don't reach them, so stage the correction too, or `DISCARD` the edition and carry again.

You can go back to an earlier build if the data uses nothing that it lacks:

- A build from before pending editions won't start on data that has one, so release or discard them first.
- A build that has pending editions but can't drop copies won't start on data that has had a copy. Release or discard the editions that have copies, and then restart this build once.

## What's proved, and what's only tested

The proofs cover what goes into a notice, and what each command does to the stored messages. These things are only tested, for every subject below:

- **Requests and replies.** Most proofs start from a request that has been parsed, and stop before its reply is written. So it's only tested that a command acts on the message, edition, language and draft that it should, uses its connection's settings, and sends the right reply or refusal.
- **Parsing.** That covers templates, quoted values, `PREFER` lists and the file of languages, including which plural forms a language has and the order of its rules.
- **Races and crashes.** It's proved that a command which changes messages succeeds only after the store has confirmed a change. It's only tested that the change then survives, that a crash leaves all of it or none, and that no reader sees it half done. The tests simulate crashes, power failures and full disks, and kill the built program.
- **Earlier builds' data.** The tests open some, and check that its blank templates are skipped and that none of its texts counts as a copy.

Below, "accepted" means that the rules allow a change. Saving it can still fail.

### The reader's language

It's proved that:
- A reply's words, plurals and numerals all belong to the language that it names. That's the first live one in the reader's ranking, and there's a reply whenever any of those is live.
- A reply never uses a text that's marked, or that belongs to another revision.
- Each `PREFER` replaces the whole ranking, even if it's refused. The ranking leaves out just the languages that the reader refused, by name or with `*;q=0`. A language that was asked for comes before those with less weight, as long as it also has more weight than `*`.

The rest of the order is only tested, including ties, and which language a range such as `ta-IN` stands for.

### Filling in a notice

It's proved that:
- Only a [complete](#templates) template is saved or filled in. Every value is shown, except a count that has an exact case such as `=0`, whose text may leave it out.
- A notice has something besides white space, unless one of the caller's names is empty or just white space.
- The caller's values are accepted exactly when each placeholder has a valid one, and there are no others. Each placeholder gets the value that was given under its name.
- The text is the template's pieces in order, with one case of each plural. A count gets its exact case if there is one. Otherwise it gets the case for the first plural rule that it meets, or `other`.
- A name is inserted unchanged, and is never filled in itself.
- Apart from commas, an amount has just the sign, digits and point that it was given, and a count has its value's digits. Every digit is one of the language's numerals, which are all from one set. The commas are just those between its groups.
- `ISOLATE` adds one pair of marks around each value, and changes nothing else in the text. Only an `ISOLATE` that's accepted changes a connection's setting.

It's only tested which texts are valid amounts, that a name with control characters is refused, and that no more templates are refused than [Templates](#templates) says. It's also only tested that `ISOLATE` starts off, and that only `MESSAGE` uses it.

### Editors and their drafts

It's proved that:
- Signing in needs a valid token. The compiler checks that only editing mode's code changes messages.
- `PREVIEW` generates an example of every case. Each is what a reader with those values would get, or for `UNUSED`, would get without that count's exact cases.
- Earlier replies, including the examples, are sent before a change is saved. A client that isn't reading may still lose them in a crash.
- `PUBLISH` and `STAGE` take only a draft that was previewed, and only if what it replaces is the same as when it was sent. For an original, that's the edition's original and its text in the draft's language. Staging an original also needs the live original to be the same. Such a draft is accepted if there's room for it and, if it's a translation, it suits that edition's original.
- The template that was previewed is the one that's stored, and is then live or ready. Other messages are untouched. Other languages keep their words, apart from the copies that a new pending original drops, and only a new original hides them.
- A new original gets a revision that has never been used, and puts all its edition's translations out of date.
- `OUTDATE` hides just one translation and `REMOVE` takes just one message, and each is accepted whenever there is one.

It's only tested that a reader can't use the editors' commands, or learn of drafts, hidden translations or tokens. Of previews, it's only tested that a case is `UNUSED` only if no count reaches it, and gets its form's least count. Of drafts, it's only tested that they notice every change, such as a second mark or a change that was undone, which edition a `TRANSLATE` is for, and which editor is recorded. The limits on the number of messages are only tested too.

### Pending editions and releases

It's proved that:
- Staging, carrying and discarding leave every live edition exactly as it was. `DISCARD` is accepted exactly for the pending revision.
- Marking and publishing change nothing that's pending, except to drop the copy in their own language.
- Publishing overtakes the pending edition exactly when it's a first or a different original. A release never puts a lower revision in place of a higher one.
- A release is accepted exactly when it gives the pending revision, the edition isn't overtaken, and its original is ready, as is each live language that the request doesn't name. One that's refused changes nothing.
- After a release, the live languages are just those that were ready, with their pending texts. So each language that was live still is, unless the request named it. Each language keeps whichever edition's text has the greater revision, with its editor. No other message changes.

It's only tested that readers' commands look only at live editions, and that staging the original again makes an overtaken edition's original ready.

Nothing protects a correction to a translation from a staged text in its language, which replaces it at the release. Likewise, `OUTDATE` leaves a staged text alone, even one with the marked words.

### Carried copies

It's proved that:
- `CARRY` is accepted exactly for the pending revision, if that isn't overtaken. It leaves every pending text as it was, and changes no other message.
- If the two originals' placeholders have the same names and kinds, it copies just the live translations whose languages have no pending text. Otherwise it copies none. A copy has the words and the editor of the published translation, and is ready for release.
- A copy is dropped by a mark, by a translation with different words, and by a new pending original. Publishing the same words keeps it, and so does staging the same original unless that was overtaken.
- No copy goes stale. In an edition that isn't overtaken, each has the words of its language's published translation, which isn't marked or out of date, and the two originals' placeholders have the same names and kinds. That's true of a new server, and every saved change keeps it true.
- Neither `STAGE` nor `RELEASE` saves its texts as copies, so staging over a copy always changes it.

It's only tested that `CARRY`'s sender keeps their draft.

Nothing checks that the change was small. A copy counts as up to date, however much the original changed.

### What the proofs rely on

Three things are checked as the server runs. Each placeholder has a value when a template is filled in, and for a plural that's a count. Some count has the form of each unused case. A new or released original's revision is greater than the one that it replaces.

The proofs take the libraries' storage and tokens, and Unicode's table of digits, on trust.

## The code

[NOTES.md](NOTES.md) has the rules that must always hold. To check a change, run `stet prove --thorough`, and then `stet test --thorough --scripts`.

| In src/ | What it has |
|-|-|
| main, talk, protocol, arguments, refusal | Starting up, and reading requests |
| session, editing, listings, draft | The commands, the wording of their listings, and what a connection remembers |
| edition | One edition of a message, and which of its texts are usable |
| state | The stored messages, and looking them up |
| state/live, state/pending, state/copies | The changes to the live edition, to the pending one and to its copies |
| state/drafts, state/limits, state/rules | What the changes share: saving a draft, the limits, and the rules on every saved change |
| template, completeness, white_space, values, rendering, examples | Parsing, checking and filling in templates |
| languages, preferences, plurals, numbers, names | The languages' rules, and choosing among languages |
| scenes/ | Tests of the whole server on a simulated network and disk, with a file for each subject |

The scripts in test/ run the built program through a kill, many readers and the largest requests.

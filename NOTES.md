# Notes

## Open questions
- **Is it a change when a copy's own editor stages the same words over it?** The ticket lets a draft through after a save that "changed nothing". This one makes the copy a staged text, so a colleague's earlier draft is refused as `changed`, and has to be sent again.

## Rules that must always hold
1. No translation goes live with a placeholder or a plural case missing.
2. A reader is never shown a translation that's out of date.
3. A reply is in one language, which it names, and that's the reader's best one that's ready.
4. Formatting never changes a number's value.
5. A name is shown as it was given, and is never treated as a template.
6. Only an editor changes what readers see, and only to text whose examples were shown to the editor who published or staged it. `PREVIEW` shows every case of a draft, whether or not a count reaches it today.
7. A change that was confirmed is never lost to a crash.
8. No choice of counts makes a notice blank, unless the caller gave a blank name.
9. `ISOLATE` adds its pairs of marks, and changes nothing else in a reply.
10. Until an edition is released, nothing done to it changes any reply that a reader gets.
11. A release is whole or doesn't happen, even in a crash.
12. A release never takes a language off the portal unless the request names it.
13. A release never undoes a correction to the original that was published after its own original was staged.
14. `CARRY` never replaces a text that the pending edition has.
15. A carried translation has exactly the words that were published.
16. A `CARRY` is saved whole or not at all, even in a crash.
17. A carried copy never brings back words that were withdrawn or corrected after it was made. Its drop is saved together with the cause, even in a crash.
18. Marking and publishing never lose the words of a text that was staged.
19. A draft never replaces a text that was saved or marked after the draft was sent, unless that changed nothing.

## Other rules
- The operator supplies the plural rules and the grouping, and chooses the digits. Editors can't change them.
- Any editor may edit every section in every language, and nobody has to approve a change.
- Any change to an original, even of a comma, puts its translations out of date, unless they're carried over it. The editor who sends `CARRY` judges whether the change is small enough.
- `CARRY` takes only translations that are live now (rule 2), and only if both originals have the same placeholders, of the same kinds, in any order (rules 1 and 6). It leaves the others out of its reply, and isn't refused for them.
- Where both editions have a text in one language, a release keeps the one with the greater revision, whichever was saved last. So a staged text replaces a correction that was published for the older original.
- Publishing an original drops no copy, even one in its own language. It overtakes them, and they're dropped when an original is staged again.
- Only the portal and the editors reach the port, so nothing is encrypted and callers have no quotas.
- Examples only have to be sent, so a script may send `PREVIEW` together with `PUBLISH` or `STAGE`.
- A connection has one draft, which stays with the section it was sent in. It's lost at `DONE`, `EDIT` or a disconnection, and at the next `SOURCE` or `TRANSLATE`, even if that's refused.
- `PUBLISH` or `STAGE` is refused if what the draft replaces has been changed, marked or removed since the draft was sent. That includes a second mark, and a change that has been undone. A translation isn't changed when its editor publishes or stages it again as it stands. But staging over a copy is always a change.
- A draft of a new message replaces nothing, so `PUBLISH` refuses it as `changed` only while a live message has its name. Likewise, an edition that was both staged and discarded since a draft was sent doesn't stop `STAGE`.
- A translation's draft that has gone stale gets the same refusal from `PUBLISH` and `STAGE`, so `ERR mode` means that the other command would take it. One for a pending edition that's gone is `changed`, or `missing` if the message has no live edition either.
- A pending original isn't ready if the operator has dropped its language or changed its plural forms, and naming that language in `RELEASE` doesn't help. A language that's dropped isn't live, so it never holds up a release.
- A message with both editions counts once toward the limits.
- Publishing an original again with the same language, placeholders and text keeps its revision and its translations.
- An original can't be marked out of date, or replaced by `TRANSLATE`.
- Revisions are counted across all messages, so one message's may skip numbers.
- A section exists while it has a message, but an editor may select an empty one. A `SECTION` that's refused leaves none selected.
- Each `PREFER` replaces the last, even if it's refused. One that can't be read leaves the operator's order, as on a new connection. After one that refuses every language, each message is `unavailable`.
- If the operator changes a language's plural forms, the templates that no longer fit are `incomplete`, and are skipped. Those in a language that's dropped are kept, but not shown.
- `MESSAGE` needs exactly the message's placeholders. An amount can't have commas, a plus sign or leading zeros.
- An inserted name can't have control characters or marks of direction. A template may have tabs and marks of direction, but not the two overrides.
- The name of a section, a message or a placeholder is 1 to 64 of a-z, 0-9, `_`, `-` and `.`, and begins with a letter.
- Commands are in upper case, and explanations of errors are in English.
- A blank line between requests never delays an earlier reply. It isn't silence, so it keeps a connection open.

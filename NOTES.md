# Notes

## Rules that must always hold
1. No translation goes live with a placeholder or a plural case missing, and no choice of counts makes a notice blank, unless the caller gave a blank name.
2. A reader is never shown a translation that's out of date.
3. A reply is in one language, which it names, and that's the reader's best one that's live.
4. Formatting never changes a number's value. A name is shown as it was given, and is never treated as a template. `ISOLATE` adds only its pairs of marks.
5. Only an editor changes what readers see, and only to text whose examples were shown to the editor who published or staged it. `PREVIEW` shows every case of a draft, whether or not a count reaches it today.
6. A draft never replaces a text that was saved or marked after the draft was sent, unless that changed nothing. `CARRY` never replaces a pending text, and marking and publishing never lose the words of one that was staged.
7. Until an edition is released, nothing done to it changes any reply that a reader gets.
8. A release never takes a language off the portal unless the request names it, and never undoes a correction to the original that was published after its own original was staged.
9. A carried copy has exactly the words that were published, and never brings back words that were withdrawn or corrected after it was made.
10. Even in a crash, a change is saved whole or not at all, together with any copies that it drops. One that was confirmed is never lost.

## Other rules

### Drafts
- A connection has one draft, which stays with the section it was sent in. It's lost at `DONE`, `EDIT` or a disconnection, and at the next `SOURCE` or `TRANSLATE`, even if that's refused.
- Examples only have to be sent, so a script may send `PREVIEW` together with `PUBLISH` or `STAGE`.
- In deciding whether a draft is `changed`, a second mark counts, and so does a change that has been undone. Staging over a copy always counts, even with the same words and editor. Any other translation that its editor saves again as it stands doesn't count. Nor does a message or a pending edition that has both come and gone since the draft was sent.
- A translation's draft that has gone stale gets the same refusal from `PUBLISH` and `STAGE`, so `ERR mode` means that the other command would take it. One for a pending edition that's gone is `changed`, or `missing` if the message has no live edition either.

### Messages
- Any editor may edit every section in every language, and nobody has to approve a change.
- An original takes a new revision when its language, its text or its placeholders differ, even just in their order.
- An original can't be marked out of date, or replaced by `TRANSLATE`.
- Revisions are counted across all messages, so one message's may skip numbers.
- A message with both editions counts once toward the limits.
- A section exists while it has a live message, but an editor may select an empty one. A `SECTION` that's refused leaves none selected.

### Languages
- Only the operator can change a language's plural rules, grouping and digits. If its plural forms change, the templates that no longer fit are `incomplete`. Those in a language that's dropped are kept, but not shown.
- A pending original isn't ready if the operator has dropped its language or changed its plural forms, and naming that language in `RELEASE` doesn't help. A translation in a language that's dropped never holds up a release.
- A `PREFER` that can't be read leaves the operator's order, as on a new connection. After one that refuses every language, each message is `unavailable`.

### Requests
- Only the portal and the editors reach the port, so callers have no quotas.
- Commands are in upper case, and explanations of errors are in English.
- The name of a section, a message or a placeholder is 1 to 64 of a-z, 0-9, `_`, `-` and `.`, and begins with a letter. An editor's name may have a space.
- An amount can't have commas, a plus sign or leading zeros.
- An inserted name can't have control characters or marks of direction. A template may have tabs and marks of direction, but not the two overrides.
- A template's doubled dot counts toward the limit on a line.
- A blank line between requests never delays an earlier reply. It isn't silence, so it keeps a connection open.

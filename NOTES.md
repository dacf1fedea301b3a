# Notes

## Open questions
- **Who supplies the plural rules, numerals and grouping?** The operator does, in a file that's read at startup. Twelve languages are built in. Translators can't change them.
- **What does a reader get when none of their languages is ready?** Another language that is, and the reply names it. A reader who'd rather have nothing says so.
- **Who may edit what?** Anyone with an editor's token may edit every section in every language. Nobody else has to approve a change.
- **When is a translation out of date?** When an editor marks it, and whenever its original changes, even by a comma.

## Rules that must always hold
1. No translation goes live with a placeholder or a plural case missing.
2. A reader is never shown a translation that's out of date.
3. A reply is in one language, which it names, and that's the reader's best one that's ready.
4. Formatting never changes a number's value.
5. A name is shown as it was given, and is never treated as a template.
6. Only an editor changes what readers see, and only to text whose examples that editor was shown.
7. A change that was confirmed is never lost to a crash.

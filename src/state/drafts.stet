// What saving a draft involves, in either edition.
part of state

fn State.with_original(edit self, draft: Draft, replaces: Snapshot, editor: Str) -> Edition {
  current = @messages.get(draft.key)
  if current?.revision != replaces.revisions.live { fail original_changed() }
  check_unchanged(current, draft, replaces.live_text)

  var edition = current else {
    @check_room(draft.key)
    return Edition(@next_revision(), draft.language, draft.placeholders, draft.template, editor)
  }

  // Sending the same original again mustn't put its translations out of date.
  if not edition.has_original(draft.language.tag, draft.placeholders, draft.template) {
    edition.revise(@next_revision(), draft.language, draft.placeholders, draft.template, editor)
  }

  edition
}

fn State.with_pending_original(
  edit self,
  draft: Draft,
  replaces: Snapshot,
  editor: Str,
) -> Edition {
  if @revisions(draft.key) != replaces.revisions { fail original_changed() }
  current = @pending.get(draft.key)
  check_unchanged(current, draft, replaces.pending_text)

  var edition = current else {
    @check_room(draft.key)
    return Edition(@next_revision(), draft.language, draft.placeholders, draft.template, editor)
  }

  if replaces.revisions.is_overtaken()
      or not edition.has_original(draft.language.tag, draft.placeholders, draft.template) {
    edition.drop_copies()
    edition.revise(@next_revision(), draft.language, draft.placeholders, draft.template, editor)
  }

  edition
}

// `target` is the edition that the editor's command saves to.
fn State.with_translation(
  self,
  draft: Draft,
  basis: Basis,
  target: EditionKind,
  editor: Str,
) -> Edition {
  Basis { kind, revision, replaces } = basis
  var edition = @translatable(draft.key, kind)
  check_unchanged(edition, draft, replaces)
  edition.translate(revision, draft.language, draft.template, editor)

  // This comes last, so that nobody is sent to a command that would refuse the draft too.
  if kind != target {
    fail refuse(:mode, "this translates the {kind.name} edition, so send {kind.command}")
  }

  edition
}

// Every draft, even an original's, replaces the text in its own language.
fn check_unchanged(edition: read Edition?, draft: Draft, replaces: Wording?) {
  if edition?.wordings.get(draft.language.tag) != replaces {
    fail refuse(:changed, "the translation has changed since you sent this draft")
  }
}

fn original_changed() -> Refusal {
  refuse(:changed, "the original has changed since you sent this draft")
}

fn State.next_revision(edit self) -> Revision {
  @last_revision += 1
  @last_revision
}

// What a draft replaces, and saving it, in either edition.
part of state

// ## What an original replaces

pub fn State.draft_original(
  self,
  key: MessageKey,
  language: Language,
  placeholders: [Placeholder],
  template: Template,
) -> Draft {
  claim if succeeds {
    result.is_unseen(key, language, placeholders, template)
      and result.purpose
        == :original(@basis(key, :live, language.tag), @basis(key, :pending, language.tag))
  }

  live = @basis(key, :live, language.tag)
  pending = @basis(key, :pending, language.tag)
  Draft.of_original(key, live, pending, language, placeholders, template)
}

// Returns what a draft in that language would replace, or none if there's no such edition.
fn State.basis(self, key: MessageKey, kind: EditionKind, tag: Tag) -> Basis? {
  claim if kind is :live {
    result?.revision == @messages.row(key)?.revision and result?.text == @live_wording(key, tag)
  } else {
    result?.revision == @pending.row(key)?.revision and result?.text == @pending_wording(key, tag)
  }

  @editions(kind).read(key, edition => {
    Basis { revision: edition.revision, text: edition.wordings.get(tag) }
  })
}

// ## Saving

// `target` is the edition that the editor's command saves to. Returns its revision.
fn State.save_draft(edit self, draft: Draft, target: EditionKind, editor: Str) -> Revision {
  if not draft.was_previewed { fail refuse(:mode, "send PREVIEW first") }
  match draft.purpose {
    :original(live, pending) => {
      @check_originals_unchanged(draft.key, target, live, pending)
      @save_original(draft, target, if target is :live { live } else { pending }, editor)
    }
    :translation(kind, basis) => @save_translation(draft, target, kind, basis, editor)
  }
}

// Staging checks the live original too, or the release could undo a correction that the draft's
// editor never saw. Publishing needn't check the pending one, which it only overtakes.
fn State.check_originals_unchanged(
  self,
  key: MessageKey,
  target: EditionKind,
  live: Basis?,
  pending: Basis?,
) {
  now = @revisions(key)
  if now.live != live?.revision or (target is :pending and now.pending != pending?.revision) {
    fail refuse(:changed, "the original has changed since you sent this draft")
  }
}

// Takes the next revision, unless the edition has this original already.
fn State.save_original(
  edit self,
  draft: Draft,
  target: EditionKind,
  basis: Basis?,
  editor: Str,
) -> Revision {
  current = @editions(target).get(draft.key)
  check_text_unchanged(current, draft, basis)

  var edition = current else {
    @check_room(draft.key)
    first = Edition(@take_revision(), draft.language, draft.placeholders, draft.template, editor)
    return @put_edition(draft.key, target, first)
  }

  // Sending the same original again mustn't put its translations out of date. But only a new
  // revision can bring back an edition that's overtaken.
  is_overtaken = target is :pending and @revisions(draft.key).is_overtaken()
  if is_overtaken
      or not edition.has_original(draft.language.tag, draft.placeholders, draft.template) {
    if target is :pending { edition.drop_copies() }
    edition.revise(@take_revision(), draft.language, draft.placeholders, draft.template, editor)
  }

  @put_edition(draft.key, target, edition)
}

// `kind` is the edition that was translated.
fn State.save_translation(
  edit self,
  draft: Draft,
  target: EditionKind,
  kind: EditionKind,
  basis: Basis,
  editor: Str,
) -> Revision {
  var edition = @translatable(draft.key, kind)
  check_text_unchanged(edition, draft, basis)
  edition.translate(basis.revision, draft.language, draft.template, editor)

  // This comes last, so that nobody is sent to a command that would refuse the draft too.
  if kind != target {
    fail refuse(:mode, "this translates the {kind.name} edition, so send {kind.command}")
  }

  @put_edition(draft.key, target, edition)
}

// Every draft, even an original's, replaces the text in its own language.
fn check_text_unchanged(edition: read Edition?, draft: Draft, basis: read Basis?) {
  if edition?.wordings.get(draft.language.tag) != basis?.text {
    fail refuse(:changed, "the translation has changed since you sent this draft")
  }
}

fn State.take_revision(edit self) -> Revision {
  @last_revision += 1
  @last_revision
}

// Returns the edition's revision.
fn State.put_edition(
  edit self,
  key: MessageKey,
  kind: EditionKind,
  take edition: Edition,
) -> Revision {
  revision = edition.revision
  @editions(kind).put(key, edition)
  revision
}

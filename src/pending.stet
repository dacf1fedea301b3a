// A message's pending edition, which editors prepare while readers keep the live one.
part of state

// ## Reading

pub fn State.pending_edition(self, key: MessageKey) -> Message {
  @pending.get(key) else fail no_pending_edition(key)
}

fn no_pending_edition(key: MessageKey) -> Refusal {
  refuse(:missing, "there's no pending edition of {key.1} in {key.0}")
}

// Like `progress`, for the section's pending editions.
pub fn State.pending_progress(self, section: Name, offered: [Language]) -> List<Text> {
  @pending.all().under(section).map(row => row.read(edition => {
    is_overtaken = @revisions(row.key()).is_overtaken()
    progress_line(
      row.key().1,
      edition,
      offered,
      language => readiness(edition, language, is_overtaken),
    )
  }))
}

// The status of one language of a pending edition, as editors are shown it.
pub fn readiness(edition: Message, language: Language, is_overtaken: Bool) -> Text {
  match edition.status(language) {
    :missing => "missing"
    _ if is_overtaken => "outdated"
    :live => "ready"
    :outdated => "outdated"
    :incomplete => "incomplete"
  }
}

// ## Changing

// Saves a draft in its message's pending edition, and returns that edition's revision.
pub fn State.stage(edit self, draft: Draft, editor: Str) -> Revision {
  if not draft.was_previewed { fail refuse(:mode, "send PREVIEW first") }
  edition = match draft.purpose {
    :original(replaces) => @with_pending_original(draft, replaces, editor)
    :translation(basis) => @with_translation(draft, basis, :pending, editor)
  }

  @pending.put(draft.key, edition)
  edition.revision
}

fn State.with_pending_original(
  edit self,
  draft: Draft,
  replaces: Revisions,
  editor: Str,
) -> Message {
  if @revisions(draft.key) != replaces { fail original_changed() }

  var edition = @pending.get(draft.key) else {
    @check_room(draft.key)
    return Message(@next_revision(), draft.language, draft.placeholders, draft.template, editor)
  }

  if replaces.is_overtaken()
      or not edition.has_original(draft.language.tag, draft.placeholders, draft.template) {
    edition.revise(@next_revision(), draft.language, draft.placeholders, draft.template, editor)
  }

  edition
}

// Makes the pending edition the live one. `named` are the languages that may go off the portal.
pub fn State.release(
  edit self,
  key: MessageKey,
  revision: Revision,
  offered: [Language],
  named: [Tag],
) {
  @check_pending_revision(key, revision)
  @check_not_overtaken(key)

  var edition = @pending_edition(key)
  current = @find(key)
  awaited = awaited_languages(edition, current, offered, named)
  if not awaited.is_empty() {
    fail refuse(:incomplete, "not ready: {awaited.map(tag => "{tag}").join(" ")}")
  }

  if current is some(earlier) { edition.inherit(earlier) }
  @messages.put(key, edition)
  @pending.remove(key)
}

// Returns the languages that hold up an edition's release.
fn awaited_languages(
  edition: Message,
  current: Message?,
  offered: [Language],
  named: [Tag],
) -> List<Tag> {
  var awaited = List<Tag>()
  if not offered.any(language => language.tag == edition.original) {
    awaited.push(edition.original)
  }

  for language in offered {
    is_needed = language.tag == edition.original
      or (not named.has(language.tag) and current?.status(language) == :live)
    if is_needed and edition.status(language) is not :live { awaited.push(language.tag) }
  }

  awaited
}

pub fn State.discard(edit self, key: MessageKey, revision: Revision) {
  @check_pending_revision(key, revision)
  @pending.remove(key)
}

fn State.check_pending_revision(self, key: MessageKey, revision: Revision) {
  current = @revisions(key).pending else fail no_pending_edition(key)
  if revision != current {
    fail refuse(:changed, "the pending edition is now revision {current}")
  }
}

fn State.check_not_overtaken(self, key: MessageKey) {
  if @revisions(key).is_overtaken() {
    fail refuse(:changed, "an original has been published since, so stage the original again")
  }
}

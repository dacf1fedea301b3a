// A message's pending edition, which editors prepare while readers keep the live one.
part of state

spec fn State.is_overtaken(self, key: MessageKey) -> Bool {
  @pending.row(key) is some(pending)
    and @messages.row(key) is some(live)
    and live.revision >= pending.revision
}

spec fn State.is_ready(self, key: MessageKey, language: Language) -> Bool {
  @pending.row(key) is some(edition) and edition.is_usable(language) and not @is_overtaken(key)
}

spec fn State.pending_wording(self, key: MessageKey, tag: Tag) -> Wording? {
  if @pending.row(key) is some(edition) { edition.wordings.get(tag) } else { none }
}

spec fn State.has_copy(self, key: MessageKey, tag: Tag) -> Bool {
  @pending_wording(key, tag)?.is_copy == true
}

// Whether the draft is for the pending edition, and nothing that it's based on has changed.
spec fn State.is_fresh_for_staging(self, draft: Draft) -> Bool {
  match draft.purpose {
    :original(replaces) => @messages.row(draft.key)?.revision == replaces.revisions.live
      and @pending.row(draft.key)?.revision == replaces.revisions.pending
      and @pending_wording(draft.key, draft.language.tag) == replaces.pending_text
    :translation(basis) => basis.kind is :pending
      and @pending.row(draft.key)?.revision == basis.revision
      and not @is_overtaken(draft.key)
      and @pending_wording(draft.key, draft.language.tag) == basis.replaces
  }
}

// Whether there's room for an original's message, or a translation suits the pending original.
spec fn State.has_pending_place_for(self, draft: Draft) -> Bool {
  if draft.purpose is :original(_) { return @has_room_for(draft.key) }
  @pending.row(draft.key) is some(edition)
    and edition.original != draft.language.tag
    and edition.placeholders == draft.placeholders
}

// Whether the draft is an original, and isn't just the one that's pending and not overtaken.
spec fn State.is_new_pending_original(self, draft: Draft) -> Bool {
  draft.purpose is :original(_)
    and not (@pending.row(draft.key) is some(edition)
      and not @is_overtaken(draft.key)
      and edition.original == draft.language.tag
      and edition.placeholders == draft.placeholders
      and edition.wordings.get(edition.original)?.template == draft.template)
}

// Saves a draft in its message's pending edition, and returns that edition's revision.
pub fn State.stage(edit self, draft: Draft, editor: Str) -> Revision {
  // **Readers.** What they're served from is untouched.
  claim identical(@messages, old @messages)

  // **Staging.** What's stored is the template whose examples were generated, and isn't a copy.
  claim if succeeds {
    draft.was_previewed
      and @pending_wording(draft.key, draft.language.tag)?.template == draft.template
      and not @has_copy(draft.key, draft.language.tag)
      and @pending.row(draft.key) is some(edition)
      and edition.is_usable(draft.language)
      and edition.revision == result
      and (if draft.purpose is :original(_) {
        edition.original == draft.language.tag and edition.placeholders == draft.placeholders
      })
  }

  // A draft replaces only what was there when it was sent, and a valid one is accepted.
  claim if succeeds { (old self).is_fresh_for_staging(draft) }
  claim if draft.was_previewed
      and (old self).is_fresh_for_staging(draft)
      and (old self).has_pending_place_for(draft) {
    succeeds
  }

  // Just a new original takes a revision. It drops the copies, and outdates the other languages,
  // which keep their words.
  claim if succeeds {
    if (old self).is_new_pending_original(draft) {
      result == old @last_revision + 1
    } else {
      (old @pending).row(draft.key)?.revision == result
    }
  }

  claim if succeeds {
    every other: Language {
      if other.tag != draft.language.tag {
        @pending_wording(draft.key, other.tag)
            == (if (old self).is_new_pending_original(draft)
                and (old self).has_copy(draft.key, other.tag) {
                  none
                } else {
                  (old self).pending_wording(draft.key, other.tag)
                })
          and @is_ready(draft.key, other)
            == ((old self).is_ready(draft.key, other)
              and not (old self).is_new_pending_original(draft))
      }
    }
  }

  claim every key: MessageKey {
    if fails or key != draft.key { @pending.row(key) == (old @pending).row(key) }
  }

  if not draft.was_previewed { fail refuse(:mode, "send PREVIEW first") }
  edition = match draft.purpose {
    :original(replaces) => @with_pending_original(draft, replaces, editor)
    :translation(basis) => @with_translation(draft, basis, :pending, editor)
  }

  @pending.put(draft.key, edition)
  edition.revision
}

fn State.with_pending_original(
  edit self,
  draft: Draft,
  replaces: Snapshot,
  editor: Str,
) -> Edition {
  if @revisions(draft.key) != replaces.revisions { fail original_changed() }
  current = @pending.get(draft.key)
  check_unchanged(current, draft, replaces.pending_text)

  var edition = current else {
    @check_room(draft.key)
    return Edition(@next_revision(), draft.language, draft.placeholders, draft.template, editor)
  }

  if replaces.revisions.is_overtaken()
      or not edition.has_original(draft.language.tag, draft.placeholders, draft.template) {
    edition.drop_copies()
    edition.revise(@next_revision(), draft.language, draft.placeholders, draft.template, editor)
  }

  edition
}

// Whether the language has a live translation that the pending edition lacks, and could use.
spec fn State.is_carriable(self, key: MessageKey, language: Language) -> Bool {
  @messages.row(key) is some(live)
    and @pending.row(key) is some(pending)
    and live.is_usable(language)
    and language.tag != live.original
    and not pending.wordings.has(language.tag)
    and are_alike(live.placeholders, pending.placeholders)
}

// A live translation is complete for any edition whose placeholders are alike.
proof fn live_texts_suit(live: Edition, pending: Edition) {
  claim every language: Language {
    if live.is_usable(language) and are_alike(live.placeholders, pending.placeholders) {
      is_complete(
        live.wordings[language.tag].template,
        pending.placeholders,
        language.plurals.forms(),
      )
    }
  }
}

// Copies the live translations that the pending edition lacks into it, and returns their languages.
pub fn State.carry(
  edit self,
  key: MessageKey,
  revision: Revision,
  offered: [Language],
) -> List<Tag> {
  claim succeeds
    == ((old @pending).row(key)?.revision == revision and not (old self).is_overtaken(key))
  claim if succeeds {
    result == offered
      .filter(language => (old self).is_carriable(key, language))
      .map(language => language.tag)
  }

  claim if succeeds {
    every language in offered {
      if (old self).is_carriable(key, language) { @is_ready(key, language) }
    }
  }

  // **Same words.** A copy has the published text's words and editor, and there are no others.
  claim if succeeds {
    every tag: Tag {
      if result.has(tag) {
        (old self).live_wording(key, tag) is some(published)
          and @pending_wording(key, tag) == Wording { ..published, revision, is_copy: true }
      } else {
        @pending_wording(key, tag) == (old self).pending_wording(key, tag)
      }
    }
  }

  // **Nothing replaced.** Nobody's pending work is lost, whatever its status.
  claim every tag: Tag {
    if (old self).pending_wording(key, tag) is some(staged) { @pending_wording(key, tag) == staged }
  }

  // Words that are hidden from readers never become ready to go back to them.
  claim if succeeds {
    every tag in result {
      (old self).live_wording(key, tag) is some(published)
        and not published.is_marked
        and @messages.row(key)?.revision == published.revision
    }
  }

  claim identical(@messages, old @messages)
  claim every other: MessageKey {
    if fails or other != key { @pending.row(other) == (old @pending).row(other) }
  }

  @check_pending_revision(key, revision)
  @check_not_overtaken(key)

  live = @messages.get(key) else return []
  var pending = @edition(key, :pending)
  proof live_texts_suit(live, pending)
  carried = pending.carry_from(live, offered)
  if not carried.is_empty() { @pending.put(key, pending) }

  carried
}

// Drops a language's copy, if it has one. Otherwise the pending edition isn't written.
fn State.drop_copy(edit self, key: MessageKey, tag: Tag) {
  has_copy = @pending.read(key, edition => edition.wordings.get(tag)?.is_copy == true)
  if has_copy == true { _ = @pending.update(key, edition => edition.drop_copy(tag)) }
}

// Drops a language's copy, unless it has the words that have just been published.
fn State.drop_copy_if_corrected(edit self, key: MessageKey, tag: Tag, published: Template) {
  differs = @pending.read(key, edition => edition.wordings.get(tag)?.template != published)
  if differs == true { @drop_copy(key, tag) }
}

// Whether the pending editions are as they were, apart from the loss of this one text.
spec fn State.has_dropped_just(self, before: State, key: MessageKey, tag: Tag) -> Bool {
  @pending.differs_only_at(before.pending, key)
    and before.pending.row(key) is some(was)
    and @pending.row(key) is some(now)
    and now.revision == was.revision
    and now.original == was.original
    and now.placeholders == was.placeholders
    and every other: Tag {
      now.wordings.get(other) == if other == tag { none } else { was.wordings.get(other) }
    }
}

// Makes the pending edition the live one. `named` are the languages that may go off the portal.
pub fn State.release(
  edit self,
  key: MessageKey,
  revision: Revision,
  offered: [Language],
  named: [Tag],
) {
  claim succeeds
    == ((old @pending).row(key) is some(staged)
      and staged.revision == revision
      and not (old self).is_overtaken(key)
      and (any language in offered { language.tag == staged.original })
      and (every language in offered {
        if language.tag == staged.original
            or ((old self).is_live(key, language) and not named.has(language.tag)) {
          (old self).is_ready(key, language)
        }
      }))

  // **Whole releases.** Each language that was ready goes live with its pending text, and no other
  // is live, so no reader is left on the old edition.
  claim if succeeds {
    (old @pending).row(key) is some(staged)
      and @messages.row(key) is some(live)
      and live.revision == revision
      and live.original == staged.original
      and live.placeholders == staged.placeholders
      and @pending.row(key) is none
  }

  claim if succeeds {
    every language: Language {
      @is_live(key, language) == (old self).is_ready(key, language)
        and (if (old self).is_ready(key, language) {
          @live_wording(key, language.tag)
            == as_ordinary((old self).pending_wording(key, language.tag))
        })
    }
  }

  // **Newer words.** Each language keeps whichever edition's text has the greater revision.
  claim if succeeds {
    every tag: Tag {
      @live_wording(key, tag) == newer(
        as_ordinary((old self).pending_wording(key, tag)),
        (old self).live_wording(key, tag),
      )
    }
  }

  // **No lost languages.** Nobody loses their language unless the editor named it.
  claim every language in offered {
    if (old self).is_live(key, language) and not named.has(language.tag) { @is_live(key, language) }
  }

  // Readers never go back to an original that's older than the one they had.
  claim if succeeds and (old @messages).row(key) is some(before) { before.revision < revision }

  claim if fails { identical(self, old self) }
  claim every other: MessageKey {
    if other != key {
      @messages.row(other) == (old @messages).row(other)
        and @pending.row(other) == (old @pending).row(other)
    }
  }

  @check_pending_revision(key, revision)
  @check_not_overtaken(key)

  var pending = @edition(key, :pending)
  live = @messages.get(key)
  awaited = awaited_languages(pending, live, offered, named)
  if not awaited.is_empty() {
    fail refuse(:incomplete, "not ready: {awaited.map(tag => "{tag}").join(" ")}")
  }

  pending.make_copies_ordinary()
  if live is some(earlier) { pending.inherit(earlier) }
  @messages.put(key, pending)
  @pending.remove(key)
}

// Returns the languages that hold up an edition's release.
fn awaited_languages(
  pending: Edition,
  live: Edition?,
  offered: [Language],
  named: [Tag],
) -> List<Tag> {
  var awaited = List<Tag>()
  if not offered.any(language => language.tag == pending.original) {
    awaited.push(pending.original)
  }

  for language in offered {
    is_needed = language.tag == pending.original
      or (not named.has(language.tag) and live?.status(language) == :usable)
    if is_needed and pending.status(language) is not :usable { awaited.push(language.tag) }
  }

  awaited
}

pub fn State.discard(edit self, key: MessageKey, revision: Revision) {
  claim succeeds == ((old @pending).row(key)?.revision == revision)
  claim if succeeds { @pending.row(key) is none }
  claim identical(@messages, old @messages)
  claim every other: MessageKey {
    if fails or other != key { @pending.row(other) == (old @pending).row(other) }
  }

  @check_pending_revision(key, revision)
  @pending.remove(key)
}

fn State.check_pending_revision(self, key: MessageKey, revision: Revision) {
  current = @revisions(key).pending else fail no_pending_edition(key)
  if revision != current {
    fail refuse(:changed, "the pending edition is now revision {current}")
  }
}

fn State.check_not_overtaken(self, key: MessageKey) {
  if @revisions(key).is_overtaken() {
    fail refuse(:changed, "an original has been published since, so stage the original again")
  }
}

// The copies of live translations that CARRY puts in a pending edition.
part of state

spec fn State.has_copy(self, key: MessageKey, tag: Tag) -> Bool {
  @pending_wording(key, tag)?.is_copy == true
}

// ## Carrying

// Whether the language has a live translation that the pending edition lacks, and could use.
spec fn State.is_carriable(self, key: MessageKey, language: Language) -> Bool {
  @messages.row(key) is some(live)
    and @pending.row(key) is some(pending)
    and live.is_usable(language)
    and language.tag != live.original
    and not pending.wordings.has(language.tag)
    and are_alike(live.placeholders, pending.placeholders)
}

// A live translation is complete for any edition whose placeholders are alike.
proof fn live_texts_suit(live: Edition, pending: Edition) {
  claim every language: Language {
    if live.is_usable(language) and are_alike(live.placeholders, pending.placeholders) {
      is_complete(
        live.wordings[language.tag].template,
        pending.placeholders,
        language.plurals.forms(),
      )
    }
  }
}

// Copies the live translations that the pending edition lacks into it, and returns their languages.
pub fn State.carry(
  edit self,
  key: MessageKey,
  revision: Revision,
  offered: [Language],
) -> List<Tag> {
  claim succeeds
    == ((old @pending).row(key)?.revision == revision and not (old self).is_overtaken(key))
  claim if succeeds {
    result == offered
      .filter(language => (old self).is_carriable(key, language))
      .map(language => language.tag)
  }

  claim if succeeds {
    every language in offered {
      if (old self).is_carriable(key, language) { @is_ready(key, language) }
    }
  }

  // **Same words.** A copy has the published text's words and editor, and there are no others.
  claim if succeeds {
    every tag: Tag {
      if result.has(tag) {
        (old self).live_wording(key, tag) is some(published)
          and @pending_wording(key, tag) == Wording { ..published, revision, is_copy: true }
      } else {
        @pending_wording(key, tag) == (old self).pending_wording(key, tag)
      }
    }
  }

  // **Nothing replaced.** Nobody's pending work is lost, whatever its status.
  claim every tag: Tag {
    if (old self).pending_wording(key, tag) is some(staged) { @pending_wording(key, tag) == staged }
  }

  // Words that are hidden from readers never become ready to go back to them.
  claim if succeeds {
    every tag in result {
      (old self).live_wording(key, tag) is some(published)
        and not published.is_marked
        and @messages.row(key)?.revision == published.revision
    }
  }

  claim identical(@messages, old @messages)
  claim every other: MessageKey {
    if fails or other != key { @pending.row(other) == (old @pending).row(other) }
  }

  @check_pending_revision(key, revision)
  @check_not_overtaken(key)

  live = @messages.get(key) else return []
  var pending = @edition(key, :pending)
  proof live_texts_suit(live, pending)
  carried = pending.carry_from(live, offered)
  if not carried.is_empty() { @pending.put(key, pending) }

  carried
}

// ## Dropping

// Drops a language's copy, if it has one. Otherwise the pending edition isn't written.
fn State.drop_copy(edit self, key: MessageKey, tag: Tag) {
  has_copy = @pending.read(key, edition => edition.wordings.get(tag)?.is_copy == true)
  if has_copy == true { _ = @pending.update(key, edition => edition.drop_copy(tag)) }
}

// Drops a language's copy, unless it has the words that have just been published.
fn State.drop_copy_if_corrected(edit self, key: MessageKey, tag: Tag, published: Template) {
  differs = @pending.read(key, edition => edition.wordings.get(tag)?.template != published)
  if differs == true { @drop_copy(key, tag) }
}

// Whether the pending editions are as they were, apart from the loss of this one text.
spec fn State.has_dropped_just(self, before: State, key: MessageKey, tag: Tag) -> Bool {
  @pending.differs_only_at(before.pending, key)
    and before.pending.row(key) is some(was)
    and @pending.row(key) is some(now)
    and now.revision == was.revision
    and now.original == was.original
    and now.placeholders == was.placeholders
    and every other: Tag {
      now.wordings.get(other) == if other == tag { none } else { was.wordings.get(other) }
    }
}

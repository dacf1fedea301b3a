// Changes to a message's pending edition, which editors prepare while readers keep the live one.
part of state

// ## Staging

// Whether the draft is for the pending edition, and nothing that it's based on has changed.
spec fn State.is_fresh_for_staging(self, draft: Draft) -> Bool {
  match draft.purpose {
    :original(live, pending) => @messages.row(draft.key)?.revision == live?.revision
      and @pending.row(draft.key)?.revision == pending?.revision
      and @pending_wording(draft.key, draft.language.tag) == pending?.text
    :translation(kind, basis) => kind is :pending
      and @pending.row(draft.key)?.revision == basis.revision
      and not @is_overtaken(draft.key)
      and @pending_wording(draft.key, draft.language.tag) == basis.text
  }
}

// Whether there's room for an original's message, or a translation suits the pending original.
spec fn State.has_pending_place_for(self, draft: Draft) -> Bool {
  if draft.purpose is :original(_, _) { return @has_room_for(draft.key) }
  @pending.row(draft.key) is some(edition)
    and edition.original != draft.language.tag
    and edition.placeholders == draft.placeholders
}

// Whether the draft is an original, and isn't just the one that's pending and not overtaken.
spec fn State.is_new_pending_original(self, draft: Draft) -> Bool {
  draft.purpose is :original(_, _)
    and not (@pending.row(draft.key) is some(edition)
      and not @is_overtaken(draft.key)
      and edition.original == draft.language.tag
      and edition.placeholders == draft.placeholders
      and edition.wordings.get(edition.original)?.template == draft.template)
}

// Saves a draft in its message's pending edition, and returns that edition's revision.
pub fn State.stage(edit self, draft: Draft, editor: Str) -> Revision {
  // **Readers.** What they're served from is untouched.
  claim identical(@messages, old @messages)

  // **Staging.** What's stored is the template whose examples were generated, and isn't a copy.
  claim if succeeds {
    draft.was_previewed
      and @pending_wording(draft.key, draft.language.tag)?.template == draft.template
      and not @has_copy(draft.key, draft.language.tag)
      and @pending.row(draft.key) is some(edition)
      and edition.is_usable(draft.language)
      and edition.revision == result
      and (if draft.purpose is :original(_, _) {
        edition.original == draft.language.tag and edition.placeholders == draft.placeholders
      })
  }

  // A draft replaces only what was there when it was sent, and a valid one is accepted.
  claim if succeeds { (old self).is_fresh_for_staging(draft) }
  claim if draft.was_previewed
      and (old self).is_fresh_for_staging(draft)
      and (old self).has_pending_place_for(draft) {
    succeeds
  }

  // Just a new original takes a revision. It drops the copies, and outdates the other languages,
  // which keep their words.
  claim if succeeds {
    if (old self).is_new_pending_original(draft) {
      result == old @last_revision + 1
    } else {
      (old @pending).row(draft.key)?.revision == result
    }
  }

  claim if succeeds {
    every other: Language {
      if other.tag != draft.language.tag {
        @pending_wording(draft.key, other.tag)
            == (if (old self).is_new_pending_original(draft)
                and (old self).has_copy(draft.key, other.tag) {
                  none
                } else {
                  (old self).pending_wording(draft.key, other.tag)
                })
          and @is_ready(draft.key, other)
            == ((old self).is_ready(draft.key, other)
              and not (old self).is_new_pending_original(draft))
      }
    }
  }

  claim every key: MessageKey {
    if fails or key != draft.key { @pending.row(key) == (old @pending).row(key) }
  }

  @save_draft(draft, :pending, editor)
}

// ## Releasing and discarding

// Makes the pending edition the live one. `named` are the languages that may go off the portal.
pub fn State.release(
  edit self,
  key: MessageKey,
  revision: Revision,
  offered: [Language],
  named: [Tag],
) {
  claim succeeds
    == ((old @pending).row(key) is some(staged)
      and staged.revision == revision
      and not (old self).is_overtaken(key)
      and (any language in offered { language.tag == staged.original })
      and (every language in offered {
        if language.tag == staged.original
            or ((old self).is_live(key, language) and not named.has(language.tag)) {
          (old self).is_ready(key, language)
        }
      }))

  // **Whole releases.** Each language that was ready goes live with its pending text, and no other
  // is live, so no reader is left on the old edition.
  claim if succeeds {
    (old @pending).row(key) is some(staged)
      and @messages.row(key) is some(live)
      and live.revision == revision
      and live.original == staged.original
      and live.placeholders == staged.placeholders
      and @pending.row(key) is none
  }

  claim if succeeds {
    every language: Language {
      @is_live(key, language) == (old self).is_ready(key, language)
        and (if (old self).is_ready(key, language) {
          @live_wording(key, language.tag)
            == as_ordinary((old self).pending_wording(key, language.tag))
        })
    }
  }

  // **Newer words.** Each language keeps whichever edition's text has the greater revision.
  claim if succeeds {
    every tag: Tag {
      @live_wording(key, tag) == newer(
        as_ordinary((old self).pending_wording(key, tag)),
        (old self).live_wording(key, tag),
      )
    }
  }

  // **No lost languages.** Nobody loses their language unless the editor named it.
  claim every language in offered {
    if (old self).is_live(key, language) and not named.has(language.tag) { @is_live(key, language) }
  }

  // Readers never go back to an original that's older than the one they had.
  claim if succeeds and (old @messages).row(key) is some(before) { before.revision < revision }

  claim if fails { identical(self, old self) }
  claim every other: MessageKey {
    if other != key {
      @messages.row(other) == (old @messages).row(other)
        and @pending.row(other) == (old @pending).row(other)
    }
  }

  @check_pending_revision(key, revision)
  @check_not_overtaken(key)

  var pending = @edition(key, :pending)
  live = @messages.get(key)
  awaited = awaited_languages(pending, live, offered, named)
  if not awaited.is_empty() {
    fail refuse(:incomplete, "not ready: {awaited.map(tag => "{tag}").join(" ")}")
  }

  pending.make_copies_ordinary()
  if live is some(earlier) { pending.inherit(earlier) }
  @messages.put(key, pending)
  @pending.remove(key)
}

// Returns the languages that hold up an edition's release.
fn awaited_languages(
  pending: Edition,
  live: Edition?,
  offered: [Language],
  named: [Tag],
) -> List<Tag> {
  var awaited = List<Tag>()
  if not offered.any(language => language.tag == pending.original) {
    awaited.push(pending.original)
  }

  for language in offered {
    is_needed = language.tag == pending.original
      or (not named.has(language.tag) and live?.status(language) == :usable)
    if is_needed and pending.status(language) is not :usable { awaited.push(language.tag) }
  }

  awaited
}

pub fn State.discard(edit self, key: MessageKey, revision: Revision) {
  claim succeeds == ((old @pending).row(key)?.revision == revision)
  claim if succeeds { @pending.row(key) is none }
  claim identical(@messages, old @messages)
  claim every other: MessageKey {
    if fails or other != key { @pending.row(other) == (old @pending).row(other) }
  }

  @check_pending_revision(key, revision)
  @pending.remove(key)
}

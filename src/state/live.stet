// Changes to the live edition, which readers get at once.
part of state

// ## Publishing

// Whether what the draft replaces is still as it was when the draft was sent.
spec fn State.is_fresh(self, draft: Draft) -> Bool {
  match draft.purpose {
    :original(live, _) => @messages.row(draft.key)?.revision == live?.revision
      and @live_wording(draft.key, draft.language.tag) == live?.text
    :translation(kind, basis) => kind is :live
      and @messages.row(draft.key) is some(edition)
      and edition.revision == basis.revision
      and edition.wordings.get(draft.language.tag) == basis.text
  }
}

// Whether there's room for a new message, or a translation suits the original that's stored.
spec fn State.has_place_for(self, draft: Draft) -> Bool {
  match @messages.row(draft.key) {
    none => @has_room_for(draft.key)
    some(edition) => draft.purpose is :original(_, _)
      or (edition.original != draft.language.tag and edition.placeholders == draft.placeholders)
  }
}

// Whether the draft is an original that differs from the one that's stored, if there is one.
spec fn State.is_new_original(self, draft: Draft) -> Bool {
  draft.purpose is :original(_, _)
    and not (@messages.row(draft.key) is some(edition)
      and edition.original == draft.language.tag
      and edition.placeholders == draft.placeholders
      and edition.wordings.get(edition.original)?.template == draft.template)
}

// Makes a draft live, and returns the message's revision.
pub fn State.publish(edit self, draft: Draft, editor: Str) -> Revision {
  // **Publishing.** What's stored is the template whose examples were generated.
  claim if succeeds {
    draft.was_previewed
      and @messages.get(draft.key) is some(stored)
      and stored.wordings.get(draft.language.tag)?.template == draft.template
  }

  claim if succeeds {
    @is_live(draft.key, draft.language) and @messages.row(draft.key)?.revision == result
  }

  // An original brings its language and its placeholders with it.
  claim if succeeds and draft.purpose is :original(_, _) {
    @messages.row(draft.key) is some(stored)
      and stored.original == draft.language.tag
      and stored.placeholders == draft.placeholders
  }

  // A draft replaces only what was there when it was sent, and a valid one is accepted.
  claim if succeeds { (old self).is_fresh(draft) }
  claim if draft.was_previewed and (old self).is_fresh(draft) and (old self).has_place_for(draft) {
    succeeds
  }

  // The other languages keep their words. A new original hides them all, and any other draft
  // neither hides one nor brings one back.
  claim if succeeds {
    every other: Language {
      if other.tag != draft.language.tag {
        @live_wording(draft.key, other.tag) == (old self).live_wording(draft.key, other.tag)
          and @is_live(draft.key, other)
            == ((old self).is_live(draft.key, other) and not (old self).is_new_original(draft))
      }
    }
  }

  claim every key: MessageKey {
    if fails or key != draft.key { @messages.get(key) == (old @messages).get(key) }
  }

  // The proof of `retires_translations` needs this.
  claim if succeeds {
    has_no_survivor((old @messages).row(draft.key), @messages.row(draft.key))
  }

  // **Copies.** A translation drops its language's copy if their words differ, and nothing else
  // that's pending is touched.
  claim if succeeds
      and draft.purpose is :translation(_, _)
      and (old self).has_copy(draft.key, draft.language.tag)
      and (old self).pending_wording(draft.key, draft.language.tag)?.template != draft.template {
    @has_dropped_just(old self, draft.key, draft.language.tag)
  } else {
    identical(@pending, old @pending)
  }

  // **Corrections.** Just a new original overtakes the pending edition.
  claim if succeeds
      and @pending.row(draft.key) is some(pending)
      and pending.revision <= old @last_revision {
    @is_overtaken(draft.key)
      == ((old self).is_overtaken(draft.key) or (old self).is_new_original(draft))
  }

  revision = @save_draft(draft, :live, editor)
  if draft.purpose is :translation(_, _) {
    @drop_copy_if_corrected(draft.key, draft.language.tag, draft.template)
  }

  revision
}

// ## Marking

pub fn State.mark_outdated(edit self, key: MessageKey, tag: Tag) {
  claim succeeds
    == ((old @messages).row(key) is some(before)
      and before.original != tag
      and before.wordings.has(tag))

  // Just that translation is hidden, and no words are changed.
  claim every language: Language {
    @is_live(key, language)
        == ((old self).is_live(key, language) and (fails or language.tag != tag))
      and @live_wording(key, language.tag)?.template
        == (old self).live_wording(key, language.tag)?.template
  }

  claim every other: MessageKey {
    if fails or other != key { @messages.row(other) == (old @messages).row(other) }
  }

  // Its copy is dropped, and nothing else that's pending is touched.
  claim if succeeds and (old self).has_copy(key, tag) {
    @has_dropped_just(old self, key, tag)
  } else {
    identical(@pending, old @pending)
  }

  var edition = @edition(key, :live)
  edition.mark_outdated(tag)
  @messages.put(key, edition)
  @drop_copy(key, tag)
}

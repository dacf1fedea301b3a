// The rules that every saved change has to keep. They judge the other parts' code, so keep them
// independent of it, however alike they look.
part of state

pub State is saved_state.Stored {
  // These cover every change that's saved, including those of commands that are added later.
  fn rules(before: State, after: State, edit tx: saved_state.Tx) {
    kept_revisions =
      tx.keeps_rule("a revision stands for one original", keeps_revisions(before, after))
    proved require kept_revisions

    kept_translations =
      tx.keeps_rule("no translation outlives its original", retires_translations(before, after))
    proved require kept_translations

    proved require if before.has_only_current_copies() { after.has_only_current_copies() }
  }
}

// ## Copies

// **No stale copies.** Unless its edition is overtaken, each copy is of the pending revision, and
// is a notice that's published now: the same words, unmarked, for the same kinds of value. So none
// can bring back words that were withdrawn or corrected, or be filled in as nobody previewed it.
spec fn State.has_only_current_copies(self) -> Bool {
  every key: MessageKey {
    if @pending.row(key) is some(pending) {
      // Because of this, the next original to be published overtakes it.
      pending.revision <= @last_revision
        and (@is_overtaken(key) or every tag, wording in pending.wordings {
          if wording.is_copy {
            wording.revision == pending.revision
              and @is_published(key, tag, wording.template, pending.placeholders)
          }
        })
    }
  }
}

spec fn State.is_published(
  self,
  key: MessageKey,
  tag: Tag,
  template: Template,
  placeholders: [Placeholder],
) -> Bool {
  @messages.row(key) is some(live)
    and are_alike(live.placeholders, placeholders)
    and live.wordings.get(tag) is some(wording)
    and wording.template == template
    and wording.revision == live.revision
    and not wording.is_marked
}

pub proof fn new_state_has_no_stale_copy() { claim State {}.has_only_current_copies() }

// ## Revisions and their translations

// A translator names an original by its revision, so a number mustn't ever stand for other words.
fn keeps_revisions(before: State, after: State) -> Bool {
  before.last_revision <= after.last_revision
    and after.messages.all_changes(before.messages, (key, was, now) => {
      has_same_or_new_revision(was, now, before.last_revision, after.last_revision)
        or is_release(before, after, key)
    })
    and after.pending.all_changes(before.pending, (_, was, now) => {
      has_same_or_new_revision(was, now, before.last_revision, after.last_revision)
    })
}

// Whether an edition has the original and the revision that it had, or a revision that this change
// has taken.
fn has_same_or_new_revision(
  was: Edition?,
  now: Edition?,
  last_before: Revision,
  last_after: Revision,
) -> Bool {
  edition = now else return true
  (has_same_original(was, edition) and was?.revision == edition.revision)
    or last_before < edition.revision <= last_after
}

fn retires_translations(before: State, after: State) -> Bool {
  after.messages.all_changes(before.messages, (key, was, now) => {
    has_no_survivor(was, now) or is_release(before, after, key)
  }) and after.pending.all_changes(before.pending, (_, was, now) => has_no_survivor(was, now))
}

// Whether every translation is out of date, if the original has changed.
fn has_no_survivor(was: Edition?, now: Edition?) -> Bool {
  edition = now else return true
  has_same_original(was, edition)
    or edition.wordings.all(
      (tag, wording) => tag == edition.original or wording.revision < edition.revision
    )
}

// Whether all of a pending edition has become the live one, with nothing else that's up to date.
// That's the one way for an original to go live with a revision and translations that it has
// already. A pending text may give way only to the live edition's, if that has a greater revision.
fn is_release(before: State, after: State, key: MessageKey) -> Bool {
  pending = before.pending.get(key) else return false
  live = after.messages.get(key) else return false
  not after.pending.has(key)
    and not before.revisions(key).is_overtaken()
    and has_same_original(pending, live)
    and pending.revision == live.revision
    and pending.wordings.all((tag, wording) => {
      live.wordings.get(tag) is some(kept)
        and (kept == Wording { ..wording, is_copy: false }
          or (wording.revision < kept.revision and before.has_wording(key, tag, kept)))
    })
    and live.wordings.all(
      (tag, wording) => pending.wordings.has(tag) or wording.revision < live.revision
    )
}

fn State.has_wording(self, key: MessageKey, tag: Tag, wording: Wording) -> Bool {
  @messages.read(key, edition => edition.wordings.get(tag) == wording) == true
}

fn has_same_original(was: Edition?, now: Edition) -> Bool {
  was is some(earlier)
    and earlier.original == now.original
    and earlier.placeholders == now.placeholders
    and earlier.wordings[earlier.original].template == now.wordings[now.original].template
}

// The stored messages.
part pending

import server/saved_state
import server/store
import ./completeness { are_alike, is_complete, Placeholder }
import ./draft { Basis, Draft, Snapshot }
import ./edition { as_ordinary, Edition, EditionKind, newer, Revision, Revisions, Wording }
import ./languages { Language, Tag }
import ./names { Name }
import ./refusal { Refusal, refuse }
import ./template { Template }

const max_messages = 10_000
const max_section_size = 1_000  // This bounds the reply to LIST, which anyone may ask for.

// A section, and a message's name in it. A section exists for as long as it has a message.
pub type MessageKey = (Name, Name)

pub type State {
  // The live editions.
  messages: store.Table<MessageKey, Edition> = store.Table(max_rows: max_messages),
  // These have a table of their own, which no reader's command looks at.
  pending: store.Table<MessageKey, Edition> = store.Table(max_rows: max_messages),
  // One count for all messages, so that a name that's removed and used again can't repeat a number.
  last_revision: Revision = 0,
}

pub State is store.Tables

pub const database = saved_state.Database<State>.new()

pub State is saved_state.Stored {
  // These cover every change that's saved, including those of commands that are added later.
  fn rules(before: State, after: State, edit tx: saved_state.Tx) {
    kept_revisions =
      tx.keeps_rule("a revision stands for one original", keeps_revisions(before, after))
    proved require kept_revisions

    kept_translations =
      tx.keeps_rule("no translation outlives its original", retires_translations(before, after))
    proved require kept_translations

    proved require if before.has_only_current_copies() { after.has_only_current_copies() }
  }
}

// **No stale copies.** Unless its edition is overtaken, each copy is of the pending revision, and
// is a notice that's published now: the same words, unmarked, for the same kinds of value. So none
// can bring back words that were withdrawn or corrected, or be filled in as nobody previewed it.
spec fn State.has_only_current_copies(self) -> Bool {
  every key: MessageKey {
    if @pending.row(key) is some(pending) {
      // Because of this, the next original to be published overtakes it.
      pending.revision <= @last_revision
        and (@is_overtaken(key) or every tag, wording in pending.wordings {
          if wording.is_copy {
            wording.revision == pending.revision
              and @is_published(key, tag, wording.template, pending.placeholders)
          }
        })
    }
  }
}

spec fn State.is_published(
  self,
  key: MessageKey,
  tag: Tag,
  template: Template,
  placeholders: [Placeholder],
) -> Bool {
  @messages.row(key) is some(live)
    and are_alike(live.placeholders, placeholders)
    and live.wordings.get(tag) is some(wording)
    and wording.template == template
    and wording.revision == live.revision
    and not wording.is_marked
}

pub proof fn new_state_has_no_stale_copy() { claim State {}.has_only_current_copies() }

// A translator names an original by its revision, so a number mustn't ever stand for other words.
fn keeps_revisions(before: State, after: State) -> Bool {
  before.last_revision <= after.last_revision
    and after.messages.all_changes(before.messages, (key, was, now) => {
      has_same_or_new_revision(was, now, before.last_revision, after.last_revision)
        or is_release(before, after, key)
    })
    and after.pending.all_changes(before.pending, (_, was, now) => {
      has_same_or_new_revision(was, now, before.last_revision, after.last_revision)
    })
}

// Whether an edition has the original and the revision that it had, or a revision that this change
// has taken.
fn has_same_or_new_revision(
  was: Edition?,
  now: Edition?,
  last_before: Revision,
  last_after: Revision,
) -> Bool {
  edition = now else return true
  (has_same_original(was, edition) and was?.revision == edition.revision)
    or last_before < edition.revision <= last_after
}

fn retires_translations(before: State, after: State) -> Bool {
  after.messages.all_changes(before.messages, (key, was, now) => {
    has_no_survivor(was, now) or is_release(before, after, key)
  }) and after.pending.all_changes(before.pending, (_, was, now) => has_no_survivor(was, now))
}

// Whether every translation is out of date, if the original has changed.
fn has_no_survivor(was: Edition?, now: Edition?) -> Bool {
  edition = now else return true
  has_same_original(was, edition)
    or edition.wordings.all(
      (tag, wording) => tag == edition.original or wording.revision < edition.revision
    )
}

// Whether all of a pending edition has become the live one, with nothing else that's up to date.
// That's the one way for an original to go live with a revision and translations that it has
// already. A pending text may give way only to the live edition's, if that has a greater revision.
fn is_release(before: State, after: State, key: MessageKey) -> Bool {
  pending = before.pending.get(key) else return false
  live = after.messages.get(key) else return false
  not after.pending.has(key)
    and not before.revisions(key).is_overtaken()
    and has_same_original(pending, live)
    and pending.revision == live.revision
    and pending.wordings.all((tag, wording) => {
      live.wordings.get(tag) is some(kept)
        and (kept == Wording { ..wording, is_copy: false }
          or (wording.revision < kept.revision and before.has_wording(key, tag, kept)))
    })
    and live.wordings.all(
      (tag, wording) => pending.wordings.has(tag) or wording.revision < live.revision
    )
}

fn State.has_wording(self, key: MessageKey, tag: Tag, wording: Wording) -> Bool {
  @messages.read(key, edition => edition.wordings.get(tag) == wording) == true
}

fn has_same_original(was: Edition?, now: Edition) -> Bool {
  was is some(earlier)
    and earlier.original == now.original
    and earlier.placeholders == now.placeholders
    and earlier.wordings[earlier.original].template == now.wordings[now.original].template
}

// ## Reading

// Returns each section and how many messages it has, in alphabetical order.
pub fn State.sections(self) -> Map<Name, Int> {
  var sections = Map<Name, Int>()
  for (section, _) in @messages.all().keys() { sections.increment(section) }

  sections
}

pub fn State.section_size(self, section: Name) -> Int { @messages.count_under(section) }

fn State.editions(self, kind: EditionKind) -> edit store.Table<MessageKey, Edition> {
  if kind is :live { @messages } else { @pending }
}

fn State.exists(self, key: MessageKey) -> Bool { @messages.has(key) or @pending.has(key) }

pub fn State.revisions(self, key: MessageKey) -> Revisions {
  Revisions {
    live: @messages.read(key, edition => edition.revision),
    pending: @pending.read(key, edition => edition.revision),
  }
}

pub fn State.snapshot(self, key: MessageKey, tag: Tag) -> Snapshot {
  claim result.live_text == @live_wording(key, tag)
    and result.pending_text == @pending_wording(key, tag)

  Snapshot {
    revisions: @revisions(key),
    live_text: @messages.read(key, edition => copy edition.wordings.get(tag)) else none,
    pending_text: @pending.read(key, edition => copy edition.wordings.get(tag)) else none,
  }
}

pub fn State.edition(self, key: MessageKey, kind: EditionKind) -> Edition {
  @editions(kind).get(key) else {
    fail if kind is :live { no_message(key) } else { no_pending_edition(key) }
  }
}

// Returns an edition that a translation may go into.
pub fn State.translatable(self, key: MessageKey, kind: EditionKind) -> Edition {
  if kind is :live { return @edition(key, :live) }

  @check_not_overtaken(key)
  @pending.get(key) else {
    if not @messages.has(key) { fail no_message(key) }
    fail refuse(:changed, "the pending edition has been released or discarded")
  }
}

// Unlike `edition`, this doesn't copy all the translations, so use it for what anyone may ask.
pub fn State.read_live_edition<T: Owned>(
  self,
  key: MessageKey,
  use: fn(Edition) -> T fails Refusal,
) -> T {
  @messages.read(key, use) else fail no_message(key)
}

// Reads a section's editions of one kind, in alphabetical order and without copying them.
pub fn State.map_editions<T: Owned>(
  self,
  section: Name,
  kind: EditionKind,
  use: fn(MessageKey, Edition) -> T,
) -> List<T> {
  @editions(kind).all().under(section).map(row => row.read(edition => use(row.key(), edition)))
}

fn no_message(key: MessageKey) -> Refusal {
  refuse(:missing, "there's no message {key.1} in {key.0}")
}

fn no_pending_edition(key: MessageKey) -> Refusal {
  refuse(:missing, "there's no pending edition of {key.1} in {key.0}")
}

// ## Changing

// Whether what the draft replaces is still as it was when the draft was sent.
spec fn State.is_fresh(self, draft: Draft) -> Bool {
  match draft.purpose {
    :original(replaces) => @messages.row(draft.key)?.revision == replaces.revisions.live
      and @live_wording(draft.key, draft.language.tag) == replaces.live_text
    :translation(Basis { kind, revision, replaces }) => kind is :live
      and @messages.row(draft.key) is some(edition)
      and edition.revision == revision
      and edition.wordings.get(draft.language.tag) == replaces
  }
}

// A message that's only staged has its place already.
spec fn State.has_room_for(self, key: MessageKey) -> Bool {
  @messages.row(key) is not none
    or @pending.row(key) is not none
    or (@messages.size() + @pending.all().keys().count(other => @messages.row(other) is none)
        < max_messages
      and @messages.count_under(key.0)
          + @pending.all().under(key.0).keys().count(other => @messages.row(other) is none)
        < max_section_size)
}

// Whether there's room for a new message, or a translation suits the original that's stored.
spec fn State.has_place_for(self, draft: Draft) -> Bool {
  match @messages.row(draft.key) {
    none => @has_room_for(draft.key)
    some(edition) => draft.purpose is :original(_)
      or (edition.original != draft.language.tag and edition.placeholders == draft.placeholders)
  }
}

// Whether the draft is an original that differs from the one that's stored, if there is one.
spec fn State.is_new_original(self, draft: Draft) -> Bool {
  draft.purpose is :original(_)
    and not (@messages.row(draft.key) is some(edition)
      and edition.original == draft.language.tag
      and edition.placeholders == draft.placeholders
      and edition.wordings.get(edition.original)?.template == draft.template)
}

spec fn State.is_live(self, key: MessageKey, language: Language) -> Bool {
  @messages.row(key) is some(edition) and edition.is_usable(language)
}

spec fn State.live_wording(self, key: MessageKey, tag: Tag) -> Wording? {
  if @messages.row(key) is some(edition) { edition.wordings.get(tag) } else { none }
}

// Makes a draft live, and returns the message's revision.
pub fn State.publish(edit self, draft: Draft, editor: Str) -> Revision {
  // **Publishing.** What's stored is the template whose examples were generated.
  claim if succeeds {
    draft.was_previewed
      and @messages.get(draft.key) is some(stored)
      and stored.wordings.get(draft.language.tag)?.template == draft.template
  }

  claim if succeeds {
    @is_live(draft.key, draft.language) and @messages.row(draft.key)?.revision == result
  }

  // An original brings its language and its placeholders with it.
  claim if succeeds and draft.purpose is :original(_) {
    @messages.row(draft.key) is some(stored)
      and stored.original == draft.language.tag
      and stored.placeholders == draft.placeholders
  }

  // A draft replaces only what was there when it was sent, and a valid one is accepted.
  claim if succeeds { (old self).is_fresh(draft) }
  claim if draft.was_previewed and (old self).is_fresh(draft) and (old self).has_place_for(draft) {
    succeeds
  }

  // The other languages keep their words. A new original hides them all, and any other draft
  // neither hides one nor brings one back.
  claim if succeeds {
    every other: Language {
      if other.tag != draft.language.tag {
        @live_wording(draft.key, other.tag) == (old self).live_wording(draft.key, other.tag)
          and @is_live(draft.key, other)
            == ((old self).is_live(draft.key, other) and not (old self).is_new_original(draft))
      }
    }
  }

  claim every key: MessageKey {
    if fails or key != draft.key { @messages.get(key) == (old @messages).get(key) }
  }

  // The proof of `retires_translations` needs this.
  claim if succeeds {
    has_no_survivor((old @messages).row(draft.key), @messages.row(draft.key))
  }

  // **Copies.** A translation drops its language's copy if their words differ, and nothing else
  // that's pending is touched.
  claim if succeeds
      and draft.purpose is :translation(_)
      and (old self).has_copy(draft.key, draft.language.tag)
      and (old self).pending_wording(draft.key, draft.language.tag)?.template != draft.template {
    @has_dropped_just(old self, draft.key, draft.language.tag)
  } else {
    identical(@pending, old @pending)
  }

  // **Corrections.** Just a new original overtakes the pending edition.
  claim if succeeds
      and @pending.row(draft.key) is some(pending)
      and pending.revision <= old @last_revision {
    @is_overtaken(draft.key)
      == ((old self).is_overtaken(draft.key) or (old self).is_new_original(draft))
  }

  if not draft.was_previewed { fail refuse(:mode, "send PREVIEW first") }
  edition = match draft.purpose {
    :original(replaces) => @with_original(draft, replaces, editor)
    :translation(basis) => @with_translation(draft, basis, :live, editor)
  }

  @messages.put(draft.key, edition)
  if draft.purpose is :translation(_) {
    @drop_copy_if_corrected(draft.key, draft.language.tag, draft.template)
  }

  edition.revision
}

fn State.with_original(edit self, draft: Draft, replaces: Snapshot, editor: Str) -> Edition {
  current = @messages.get(draft.key)
  if current?.revision != replaces.revisions.live { fail original_changed() }
  check_unchanged(current, draft, replaces.live_text)

  var edition = current else {
    @check_room(draft.key)
    return Edition(@next_revision(), draft.language, draft.placeholders, draft.template, editor)
  }

  // Sending the same original again mustn't put its translations out of date.
  if not edition.has_original(draft.language.tag, draft.placeholders, draft.template) {
    edition.revise(@next_revision(), draft.language, draft.placeholders, draft.template, editor)
  }

  edition
}

fn original_changed() -> Refusal {
  refuse(:changed, "the original has changed since you sent this draft")
}

// Every draft, even an original's, replaces the text in its own language.
fn check_unchanged(edition: read Edition?, draft: Draft, replaces: Wording?) {
  if edition?.wordings.get(draft.language.tag) != replaces {
    fail refuse(:changed, "the translation has changed since you sent this draft")
  }
}

// `target` is the edition that the editor's command saves to.
fn State.with_translation(
  self,
  draft: Draft,
  basis: Basis,
  target: EditionKind,
  editor: Str,
) -> Edition {
  Basis { kind, revision, replaces } = basis
  var edition = @translatable(draft.key, kind)
  check_unchanged(edition, draft, replaces)
  edition.translate(revision, draft.language, draft.template, editor)

  // This comes last, so that nobody is sent to a command that would refuse the draft too.
  if kind != target {
    fail refuse(:mode, "this translates the {kind.name} edition, so send {kind.command}")
  }

  edition
}

pub fn State.mark_outdated(edit self, key: MessageKey, tag: Tag) {
  claim succeeds
    == ((old @messages).row(key) is some(before)
      and before.original != tag
      and before.wordings.has(tag))

  // Just that translation is hidden, and no words are changed.
  claim every language: Language {
    @is_live(key, language)
        == ((old self).is_live(key, language) and (fails or language.tag != tag))
      and @live_wording(key, language.tag)?.template
        == (old self).live_wording(key, language.tag)?.template
  }

  claim every other: MessageKey {
    if fails or other != key { @messages.row(other) == (old @messages).row(other) }
  }

  // Its copy is dropped, and nothing else that's pending is touched.
  claim if succeeds and (old self).has_copy(key, tag) {
    @has_dropped_just(old self, key, tag)
  } else {
    identical(@pending, old @pending)
  }

  var edition = @edition(key, :live)
  edition.mark_outdated(tag)
  @messages.put(key, edition)
  @drop_copy(key, tag)
}

// Removes both editions of a message, with all their translations.
pub fn State.remove(edit self, key: MessageKey) {
  claim succeeds == ((old @messages).row(key) is not none or (old @pending).row(key) is not none)
  claim @messages.row(key) is none and @pending.row(key) is none
  claim every other: MessageKey {
    if other != key {
      @messages.row(other) == (old @messages).row(other)
        and @pending.row(other) == (old @pending).row(other)
    }
  }

  if not @exists(key) { fail no_message(key) }
  @messages.remove(key)
  @pending.remove(key)
}

// A message counts once, whichever editions it has. That takes a pass over the pending ones, so
// it's only worked out if the two tables' sizes together reach a limit.
fn State.check_room(self, key: MessageKey) {
  if @exists(key) { return }

  total = @messages.size()
  if total + @pending.size() >= max_messages
      and total + @count_unpublished(@pending.all().keys()) >= max_messages {
    fail refuse(:full, "there may be at most {max_messages} messages")
  }

  section = key.0
  size = @section_size(section)
  if size + @pending.count_under(section) >= max_section_size
      and size + @count_unpublished(@pending.all().under(section).keys()) >= max_section_size {
    fail refuse(:full, "a section may have at most {max_section_size} messages")
  }
}

fn State.count_unpublished(self, keys: [MessageKey]) -> Int {
  keys.count(key => not @messages.has(key))
}

fn State.next_revision(edit self) -> Revision {
  @last_revision += 1
  @last_revision
}

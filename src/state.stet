// The stored messages, how to look them up, and how to remove one. The other changes are in state/,
// with the rules and the limits that they keep.
part state/rules, state/limits, state/drafts, state/live, state/pending, state/copies

import server/saved_state
import server/store
import ./completeness { are_alike, is_complete, Placeholder }
import ./draft { Basis, Draft }
import ./edition { as_ordinary, Edition, EditionKind, newer, Revision, Revisions, Wording }
import ./languages { Language, Tag }
import ./names { Name }
import ./refusal { Refusal, refuse }
import ./template { Template }

// A section, and a message's name in it. A section exists for as long as it has a message.
pub type MessageKey = (Name, Name)

pub type State {
  // The live editions.
  messages: store.Table<MessageKey, Edition> = store.Table(max_rows: max_messages),
  // These have a table of their own, which no reader's command looks at.
  pending: store.Table<MessageKey, Edition> = store.Table(max_rows: max_messages),
  // One count for all messages, so that a name that's removed and used again can't repeat a number.
  last_revision: Revision = 0,
}

pub State is store.Tables

pub const database = saved_state.Database<State>.new()

// ## Lookups

// Returns each section and how many messages it has, in alphabetical order.
pub fn State.sections(self) -> Map<Name, Int> {
  var sections = Map<Name, Int>()
  for (section, _) in @messages.all().keys() { sections.increment(section) }

  sections
}

pub fn State.section_size(self, section: Name) -> Int { @messages.count_under(section) }

fn State.editions(self, kind: EditionKind) -> edit store.Table<MessageKey, Edition> {
  if kind is :live { @messages } else { @pending }
}

fn State.exists(self, key: MessageKey) -> Bool { @messages.has(key) or @pending.has(key) }

pub fn State.revisions(self, key: MessageKey) -> Revisions {
  Revisions {
    live: @messages.read(key, edition => edition.revision),
    pending: @pending.read(key, edition => edition.revision),
  }
}

pub fn State.edition(self, key: MessageKey, kind: EditionKind) -> Edition {
  @editions(kind).get(key) else {
    fail if kind is :live { no_message(key) } else { no_pending_edition(key) }
  }
}

// Returns an edition that a translation may go into.
pub fn State.translatable(self, key: MessageKey, kind: EditionKind) -> Edition {
  if kind is :live { return @edition(key, :live) }

  @check_not_overtaken(key)
  @pending.get(key) else {
    if not @messages.has(key) { fail no_message(key) }
    fail refuse(:changed, "the pending edition has been released or discarded")
  }
}

// Unlike `edition`, this doesn't copy all the translations, so use it for what anyone may ask.
pub fn State.read_live_edition<T: Owned>(
  self,
  key: MessageKey,
  use: fn(Edition) -> T fails Refusal,
) -> T {
  @messages.read(key, use) else fail no_message(key)
}

// Reads a section's editions of one kind, in alphabetical order and without copying them.
pub fn State.map_editions<T: Owned>(
  self,
  section: Name,
  kind: EditionKind,
  use: fn(MessageKey, Edition) -> T,
) -> List<T> {
  @editions(kind).all().under(section).map(row => row.read(edition => use(row.key(), edition)))
}

fn no_message(key: MessageKey) -> Refusal {
  refuse(:missing, "there's no message {key.1} in {key.0}")
}

fn no_pending_edition(key: MessageKey) -> Refusal {
  refuse(:missing, "there's no pending edition of {key.1} in {key.0}")
}

fn State.check_pending_revision(self, key: MessageKey, revision: Revision) {
  current = @revisions(key).pending else fail no_pending_edition(key)
  if revision != current {
    fail refuse(:changed, "the pending edition is now revision {current}")
  }
}

fn State.check_not_overtaken(self, key: MessageKey) {
  if @revisions(key).is_overtaken() {
    fail refuse(:changed, "an original has been published since, so stage the original again")
  }
}

// ## Terms for claims

spec fn State.is_live(self, key: MessageKey, language: Language) -> Bool {
  @messages.row(key) is some(edition) and edition.is_usable(language)
}

spec fn State.is_ready(self, key: MessageKey, language: Language) -> Bool {
  @pending.row(key) is some(edition) and edition.is_usable(language) and not @is_overtaken(key)
}

spec fn State.is_overtaken(self, key: MessageKey) -> Bool {
  @pending.row(key) is some(pending)
    and @messages.row(key) is some(live)
    and live.revision >= pending.revision
}

spec fn State.live_wording(self, key: MessageKey, tag: Tag) -> Wording? {
  if @messages.row(key) is some(edition) { edition.wordings.get(tag) } else { none }
}

spec fn State.pending_wording(self, key: MessageKey, tag: Tag) -> Wording? {
  if @pending.row(key) is some(edition) { edition.wordings.get(tag) } else { none }
}

// ## Removing

// Removes both editions of a message, with all their translations.
pub fn State.remove(edit self, key: MessageKey) {
  claim succeeds == ((old @messages).row(key) is not none or (old @pending).row(key) is not none)
  claim @messages.row(key) is none and @pending.row(key) is none
  claim every other: MessageKey {
    if other != key {
      @messages.row(other) == (old @messages).row(other)
        and @pending.row(other) == (old @pending).row(other)
    }
  }

  if not @exists(key) { fail no_message(key) }
  @messages.remove(key)
  @pending.remove(key)
}

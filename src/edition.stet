// One edition of a message: its original and its translations. Other modules can't write its
// fields, and each method makes its own checks.
import server/store
import ./completeness { check_complete, is_complete, Placeholder }
import ./languages { Language, Tag }
import ./refusal { refuse }
import ./rendering { render }
import ./template { Template }
import ./values { Values }

// Each version of an original has a number, which is greater than those before it.
pub type Revision = Int where it >= 0

// Which of a message's two editions is meant. `command` is the one that saves a draft there.
pub table EditionKind | command: Str {
  live                | "PUBLISH"
  pending             | "STAGE"
}

// The revision of each edition that a message has.
pub data Revisions { live: Revision?, pending: Revision? }

// Whether an original has been published since the pending one was staged. Each takes the next
// revision, so their order tells, and nothing more has to be stored.
pub fn Revisions.is_overtaken(self) -> Bool {
  @live is some(live) and @pending is some(pending) and live >= pending
}

// Returns the edition that a translator means by a revision. If neither has it, that's the one
// whose refusal will name the revision to use.
pub fn Revisions.kind_for(self, revision: Revision) -> EditionKind {
  pending = @pending else return :live
  live = @live else return :pending
  if revision == pending or revision > live { :pending } else { :live }
}

// The message in one language. `revision` is the original's that it was written for, or carried to.
pub data Wording {
  template: Template,
  revision: Revision,
  editor: Text,
  is_marked: Bool = false,
  // Counts a translation's changes and marks, so that a draft notices those that leave no other
  // trace, such as a second mark.
  changes: Int = 0,
  // Whether CARRY put it in a pending edition, where it only stands in for the published text.
  is_copy: Bool = false,
}

pub type Edition {
  pub readonly revision: Revision,
  pub readonly original: Tag,
  pub readonly placeholders: List<Placeholder>,
  pub readonly wordings: Map<Tag, Wording>,
}
  claim every _, wording in @wordings { wording.revision <= @revision }
  // The original is never out of date, or a copy.
  claim @wordings.get(@original) is some(wording)
    and not wording.is_marked
    and not wording.is_copy
    and wording.revision == @revision

pub Edition is store.Row

// ## What readers get

// A text is `usable` if readers may be given it whenever its edition is the live one. It's
// `incomplete` only if the operator has changed its language's plural forms since it was saved, or
// if an earlier build accepted it although it could be blank.
pub type Status = usable | missing | outdated | incomplete

pub spec fn Edition.is_usable(self, language: Language) -> Bool {
  @wordings.get(language.tag) is some(wording)
    and not wording.is_marked
    and wording.revision == @revision
    and is_complete(wording.template, @placeholders, language.plurals.forms())
}

pub fn Edition.status(self, language: Language) -> Status {
  claim (result is :usable) == @is_usable(language)

  wording = @wordings.get(language.tag) else return :missing
  if wording.is_marked or wording.revision != @revision { return :outdated }

  problems = completeness.problems(wording.template, @placeholders, language.plurals.forms())
  if problems.is_empty() { :usable } else { :incomplete }
}

pub data Reply { tag: Tag, text: Text }

// Gives the message in the first of the reader's languages that's usable.
pub fn Edition.reply(
  self,
  ranking: [Language],
  values: Values,
  isolates_values: Bool = false,
) -> Reply? {
  claim (result is not none) == any language in ranking { @is_usable(language) }

  // **One language.** The wording, the plural rules and the numerals all belong to the language
  // that the reply names, and no better one was usable.
  claim if result is some(reply) {
    any at, language in ranking {
      @is_usable(language)
        and (every better in ranking[..at] { not @is_usable(better) })
        and reply.tag == language.tag
        and reply.text == render(
          @wordings[language.tag].template,
          @placeholders,
          language,
          values,
          isolates_values,
        )
    }
  }

  for language in ranking {
    if @status(language) is :usable {
      text =
        render(@wordings[language.tag].template, @placeholders, language, values, isolates_values)
      return Reply { tag: language.tag, text }
    }
  }

  none
}

// ## Changes

pub fn Edition.new(
  revision: Revision,
  language: Language,
  placeholders: [Placeholder],
  template: Template,
  editor: Str,
) -> Edition {
  claim succeeds == is_complete(template, placeholders, language.plurals.forms())
  claim if succeeds { result.is_usable(language) and result.wordings.size == 1 }

  check_complete(template, placeholders, language.plurals.forms())

  var wordings = Map<Tag, Wording>()
  wordings[language.tag] = Wording { template, revision, editor }
  Edition { revision, original: language.tag, placeholders: copy placeholders, wordings }
}

pub fn Edition.has_original(
  self,
  tag: Tag,
  placeholders: [Placeholder],
  template: Template,
) -> Bool {
  @original == tag and @placeholders == placeholders and @wordings.get(tag)?.template == template
}

// Replaces the original. The translations are kept for their translators to start from.
pub fn Edition.revise(
  edit self,
  revision: Revision,
  language: Language,
  placeholders: [Placeholder],
  template: Template,
  editor: Str,
) {
  require revision > @revision

  claim succeeds == is_complete(template, placeholders, language.plurals.forms())

  // Nobody goes on reading a translation of what the message used to say.
  claim if succeeds {
    every other: Language {
      if @is_usable(other) { other.tag == language.tag }
    }
  }

  claim if succeeds {
    @is_usable(language) and @wordings[language.tag].template == template
  }

  check_complete(template, placeholders, language.plurals.forms())
  @revision = revision
  @original = language.tag
  @placeholders = copy placeholders
  @wordings[language.tag] = Wording { template, revision, editor }
}

// `revision` is the original's that the translator worked from.
pub fn Edition.translate(
  edit self,
  revision: Revision,
  language: Language,
  template: Template,
  editor: Str,
) {
  // A translation is accepted exactly when it's complete, and is of the original as that stands
  // now.
  claim succeeds
    == (revision == old @revision
      and language.tag != old @original
      and is_complete(template, old @placeholders, language.plurals.forms()))
  claim if succeeds {
    @is_usable(language) and @wordings[language.tag].template == template
  }

  claim every other: Language {
    if fails or other.tag != language.tag { @is_usable(other) == (old self).is_usable(other) }
  }

  // Staging over a copy is always a change, even with the copy's words and editor.
  claim if succeeds and (old @wordings).get(language.tag) is some(replaced) and replaced.is_copy {
    not @wordings[language.tag].is_copy and @wordings[language.tag].changes > replaced.changes
  }

  @check_translation(revision, language, template)
  current: read Wording? = @wordings.get(language.tag)
  var wording = Wording { template, revision, editor, changes: current?.changes else 0 }

  // Whole wordings are compared, and the new one is neither marked nor a copy. So saving over a
  // mark or a copy counts as a change, and only saving a text again just as it stands doesn't.
  if current != wording { wording.changes += 1 }
  @wordings[language.tag] = wording
}

pub fn Edition.check_translation(self, revision: Revision, language: Language, template: Template) {
  @check_not_original(language.tag)
  if revision != @revision {
    fail refuse(:changed, "the original is now revision {@revision}")
  }

  check_complete(template, @placeholders, language.plurals.forms())
}

// Copies an earlier edition's translations to this revision, and returns their languages.
pub fn Edition.carry_from(edit self, earlier: Edition, offered: [Language]) -> List<Tag> {
  claim identical(self, Edition { ..old self, wordings: @wordings })
  claim every tag: Tag {
    if result.has(tag) {
      earlier.wordings.get(tag) is some(published)
        and @wordings.get(tag) == Wording { ..published, revision: @revision, is_copy: true }
    } else {
      @wordings.get(tag) == (old @wordings).get(tag)
    }
  }

  tags = offered.filter(language => @can_carry(earlier, language)).map(language => language.tag)
  for tag in tags {
    @wordings[tag] = Wording { ..earlier.wordings[tag], revision: @revision, is_copy: true }
  }

  tags
}

// A copy is ready for release with no new preview, so it mustn't revive words that are out of date,
// or be given other values than it was written for.
fn Edition.can_carry(self, earlier: Edition, language: Language) -> Bool {
  if @wordings.has(language.tag) or language.tag == earlier.original { return false }

  earlier.status(language) is :usable
    and @placeholders.all(placeholder => earlier.placeholders.has(placeholder))
    and earlier.placeholders.all(placeholder => @placeholders.has(placeholder))
}

pub fn Edition.drop_copy(edit self, tag: Tag) {
  if @wordings.get(tag)?.is_copy == true { @wordings.swap_remove(tag) }
}

pub fn Edition.drop_copies(edit self) { @wordings.retain((_, wording) => not wording.is_copy) }

// Once they're released, the copies stand in for nothing, and are translations like any other.
pub fn Edition.make_copies_ordinary(edit self) {
  claim identical(self, Edition { ..old self, wordings: @wordings })
  claim every tag: Tag { @wordings.get(tag) == as_ordinary((old @wordings).get(tag)) }

  for _, edit wording in @wordings { wording.is_copy = false }
}

pub spec fn as_ordinary(text: Wording?) -> Wording? {
  if text is some(wording) { Wording { ..wording, is_copy: false } } else { none }
}

// Of two texts in one language, the one with the greater revision, or the only one that there is.
pub spec fn newer(ours: Wording?, theirs: Wording?) -> Wording? {
  match (ours, theirs) {
    (some(own), some(other)) => if own.revision >= other.revision { ours } else { theirs }
    else => ours else theirs
  }
}

// Keeps an earlier edition's words, as out of date, where this one has none or has older ones.
pub fn Edition.inherit(edit self, earlier: Edition) {
  require earlier.revision < @revision

  claim identical(self, Edition { ..old self, wordings: @wordings })
  claim every tag: Tag {
    @wordings.get(tag) == newer((old @wordings).get(tag), earlier.wordings.get(tag))
  }

  claim every language: Language { @is_usable(language) == (old self).is_usable(language) }

  for tag, wording in earlier.wordings {
    if @wordings.get(tag) is some(own) and own.revision >= wording.revision { continue }
    @wordings[tag] = wording
  }
}

pub fn Edition.mark_outdated(edit self, tag: Tag) {
  claim succeeds == (tag != old @original and (old @wordings).has(tag))
  claim every language: Language {
    @is_usable(language) == ((old self).is_usable(language) and (fails or language.tag != tag))
  }

  @check_not_original(tag)
  edit wording = @wordings.get(tag) else fail refuse(:missing, "there's no translation into {tag}")
  wording.is_marked = true
  wording.changes += 1
}

fn Edition.check_not_original(self, tag: Tag) {
  if tag == @original {
    fail refuse(:bad, "{tag} is the original, and not a translation")
  }
}

// A template that an editor has sent, and that readers can't see yet. It belongs to the editor's
// connection, so nobody else can change it between the examples and the publishing.
import ./completeness { check_complete, is_complete, Placeholder }
import ./edition { Edition, EditionKind, Revision, Wording }
import ./examples { Example }
import ./languages { Language }
import ./rendering { render }
import ./state { MessageKey }
import ./template { Template }

// What a draft would replace in one edition, as it was when the draft was sent: the original's
// revision, and any text in the draft's language. With this, a draft can't undo a change that
// someone else has made meanwhile.
pub data Basis { revision: Revision, text: Wording? }

// What the draft will become. An original may go into either edition, so it has a basis in each
// one that the message had.
pub type Purpose =
  | original(live: Basis?, pending: Basis?)
  | translation(kind: EditionKind, basis: Basis)

pub type Draft {
  pub readonly key: MessageKey,
  pub readonly purpose: Purpose,
  pub readonly language: Language,
  pub readonly placeholders: List<Placeholder>,
  pub readonly template: Template,
  pub readonly was_previewed: Bool = false,
}
  claim is_complete(@template, @placeholders, @language.plurals.forms())

// Whether it's a draft of just what was sent, and still needs its examples.
pub spec fn Draft.is_unseen(
  self,
  key: MessageKey,
  language: Language,
  placeholders: [Placeholder],
  template: Template,
) -> Bool {
  @key == key
    and @language == language
    and @placeholders == placeholders
    and @template == template
    and not @was_previewed
}

pub fn Draft.of_original(
  key: MessageKey,
  live: Basis?,
  pending: Basis?,
  language: Language,
  placeholders: [Placeholder],
  template: Template,
) -> Draft {
  claim succeeds == is_complete(template, placeholders, language.plurals.forms())
  claim if succeeds {
    result.is_unseen(key, language, placeholders, template)
      and result.purpose == :original(live, pending)
  }

  check_complete(template, placeholders, language.plurals.forms())
  Draft {
    key,
    purpose: :original(live, pending),
    language,
    placeholders: copy placeholders,
    template,
  }
}

pub fn Draft.of_translation(
  key: MessageKey,
  kind: EditionKind,
  edition: Edition,
  revision: Revision,
  language: Language,
  template: Template,
) -> Draft {
  claim succeeds
    == (revision == edition.revision
      and language.tag != edition.original
      and is_complete(template, edition.placeholders, language.plurals.forms()))
  claim if succeeds {
    result.is_unseen(key, language, edition.placeholders, template)
      and result.purpose
        == :translation(kind, Basis { revision, text: edition.wordings.get(language.tag) })
  }

  edition.check_translation(revision, language, template)
  Draft {
    key,
    purpose: :translation(kind, Basis { revision, text: edition.wordings.get(language.tag) }),
    language,
    placeholders: edition.placeholders,
    template,
  }
}

pub fn Draft.preview(edit self) -> List<Example> {
  claim identical(self, Draft { ..old self, was_previewed: true })

  // **No unseen cases.** Each one is shown, whether or not a count reaches it today.
  claim examples.show_every_case(result, @template, @language.plurals)

  // Each example is what a reader with those values will be shown, or for an unused case, would be
  // if its count had no exact cases.
  claim not result.is_empty()
  claim every example in result {
    is_complete(example.view_of(@template), @placeholders, @language.plurals.forms())
      and example.text
        == render(example.view_of(@template), @placeholders, @language, example.values)
  }

  @was_previewed = true
  examples.generate(@template, @placeholders, @language)
}

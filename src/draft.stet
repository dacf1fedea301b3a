// A template that an editor has sent, and that readers can't see yet. It belongs to the editor's
// connection, so nobody else can change it between the examples and the publishing.
import ./completeness { check_complete, is_complete, Placeholder }
import ./examples { Example }
import ./languages { Language }
import ./message { Message, Revision, Wording }
import ./state { MessageKey }
import ./template { Template }

// What the draft will become, and what it replaces, so that it can't undo a change that someone
// else has made meanwhile.
pub type Purpose = original(replaces: Revision?) | translation(of: Revision, replaces: Wording?)

pub type Draft {
  pub readonly key: MessageKey,
  pub readonly purpose: Purpose,
  pub readonly language: Language,
  pub readonly placeholders: List<Placeholder>,
  pub readonly template: Template,
  pub readonly was_previewed: Bool = false,
}
  claim is_complete(@template, @placeholders, @language.plurals.forms())

pub fn Draft.of_original(
  key: MessageKey,
  current: Message?,
  language: Language,
  placeholders: [Placeholder],
  template: Template,
) -> Draft {
  check_complete(template, placeholders, language.plurals.forms())
  Draft {
    key,
    purpose: :original(current?.revision),
    language,
    placeholders: copy placeholders,
    template,
  }
}

pub fn Draft.of_translation(
  key: MessageKey,
  message: Message,
  revision: Revision,
  language: Language,
  template: Template,
) -> Draft {
  message.check_translation(revision, language, template)
  Draft {
    key,
    purpose: :translation(revision, message.wordings.get(language.tag)),
    language,
    placeholders: message.placeholders,
    template,
  }
}

pub fn Draft.preview(edit self) -> List<Example> {
  @was_previewed = true
  examples.generate(@template, @placeholders, @language)
}

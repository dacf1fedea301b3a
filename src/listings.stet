// The wording of the replies that list a section's messages, or show one of their templates.
import ./edition { EditionKind, Status }
import ./languages { Language }
import ./names { Name }
import ./protocol { ok }
import ./refusal { refuse }
import ./state { MessageKey, State }

// What editors are told of one language of an edition.
type Label = live | ready | missing | outdated | incomplete

table label(kind: EditionKind, is_overtaken: Bool, status: Status) -> Label {
  _        | _    | :missing    => :missing
  :pending | true | _           => :outdated
  :pending | _    | :usable     => :ready
  :live    | _    | :usable     => :live
  _        | _    | :outdated   => :outdated
  _        | _    | :incomplete => :incomplete
}

// For LIST. Returns a line for each message of a section, with its name and its placeholders.
pub fn message_lines(state: State, section: Name) -> List<Text> {
  state.map_editions(section, :live, (key, edition) => {
    placeholders = edition.placeholders.map(each => " {each.text()}")
    "{key.1}{placeholders.join("")}"
  })
}

// For STATUS and PENDING. Returns a line for each edition, with its message's name, its original's
// language and revision, and its label in each language.
pub fn progress_lines(
  state: State,
  section: Name,
  kind: EditionKind,
  offered: [Language],
) -> List<Text> {
  state.map_editions(section, kind, (key, edition) => {
    is_overtaken = kind is :pending and state.revisions(key).is_overtaken()
    labels = offered.map(language => {
      "{language.tag}:{label(kind, is_overtaken, edition.status(language)).name}"
    })

    "{key.1} {edition.original} {edition.revision} {labels.join(" ")}"
  })
}

// For SHOW and PENDING. Gives a template as it was written. Without a language, it's the original.
pub fn template_reply(
  state: State,
  key: MessageKey,
  kind: EditionKind,
  offered: [Language],
  tag: Str?,
) -> Text {
  edition = state.edition(key, kind)
  language = languages.find(offered, tag else edition.original)
  wording = edition.wordings.get(language.tag)
    else fail refuse(:missing, "there's no translation into {language.tag}")
  is_overtaken = kind is :pending and state.revisions(key).is_overtaken()
  shown = label(kind, is_overtaken, edition.status(language))
  ok("{language.tag} {wording.revision} {shown.name} {wording.editor}", [wording.template.text])
}

// Editing mode. The commands that change anything are methods of Editor, and only `sign_in` makes
// one.
import error
import net
import server/auth_throttle
import server/config
import server/rules
import server/saved_state
import ./draft { Draft }
import ./edition { EditionKind, Revision }
import ./languages { Language }
import ./listings
import ./names { Name }
import ./protocol { ok, parse_name, parse_placeholders, parse_revision, Request }
import ./refusal { Refusal, refuse }
import ./state { database, MessageKey, State }

pub type Editor { pub readonly name: Text, draft: Draft? = none }

pub fn sign_in(socket: net.Conn, token: Str, editors: config.Tokens) -> Editor {
  claim if succeeds {
    auth_throttle.verify_token_text(_, token, editors) returned :valid(_)
  }

  match auth_throttle.verify_token_text(socket, token, editors) {
    :valid(name) => Editor { name }
    :invalid => fail refuse(:denied, "that isn't an editor's token")
    :try_later => fail refuse(:denied, "there have been too many wrong tokens, so try later")
  }
}

// ## Finding work

pub fn status(offered: [Language], section: Name, kind: EditionKind) -> Text {
  ok(texts: listings.progress_lines(database.state(), section, kind, offered))
}

pub fn show(offered: [Language], section: Name, kind: EditionKind, request: Request) -> Text {
  (name, tag) = request.arguments.cut(' ')
  key: MessageKey = (section, parse_name(name))
  listings.template_reply(database.state(), key, kind, offered, tag?.trim())
}

// This is STATUS for the pending editions or, with a message's name, their SHOW.
pub fn pending(offered: [Language], section: Name, request: Request) -> Text {
  if request.arguments.is_empty() { return status(offered, section, :pending) }

  show(offered, section, :pending, request)
}

// ## Drafts

// Call this before anything about a new draft can fail. Otherwise a PUBLISH that was sent after it
// would publish the previous one.
pub fn Editor.discard_draft(edit self) { @draft = none }

pub fn Editor.draft_original(
  edit self,
  offered: [Language],
  section: Name,
  request: Request,
) -> Text {
  words = request.arguments.words().list()
  [name, tag, ..] = words[..] else fail refuse(:bad, "write SOURCE message language placeholders")
  key: MessageKey = (section, parse_name(name))
  language = languages.find(offered, tag)
  placeholders = parse_placeholders(words[2..])
  @draft = database.state().draft_original(key, language, placeholders, request.template())
  ok()
}

pub fn Editor.draft_translation(
  edit self,
  offered: [Language],
  section: Name,
  request: Request,
) -> Text {
  [name, tag, digits] = request.arguments.words().list()[..]
    else fail refuse(:bad, "write TRANSLATE message language revision")
  key: MessageKey = (section, parse_name(name))
  language = languages.find(offered, tag)
  revision = parse_revision(digits)
  state = database.state()
  kind = state.revisions(key).kind_for(revision)
  edition = state.translatable(key, kind)
  @draft = Draft.of_translation(key, kind, edition, revision, language, request.template())
  ok()
}

pub fn Editor.preview(edit self) -> Text {
  edit draft = @draft else fail refuse(:mode, "there's no draft")
  reports = draft.preview().map(example => example.report())
  ok(draft.language.tag, reports)
}

// This is PUBLISH for the live edition, and STAGE for the pending one.
pub fn Editor.save_draft(edit self, target: EditionKind) -> Text {
  // **Crashes.** A change is confirmed only once the store has said that it's on disk.
  claim if succeeds { saved_state.Database.change returned _ }

  draft = @draft else fail refuse(:mode, "there's no draft")
  (revision, verb) = match target {
    :live => (change(state => state.publish(draft, @name)), "published")
    :pending => (change(state => state.stage(draft, @name)), "staged")
  }

  Log.line("{@name} {verb} {draft.key.0} {draft.key.1} in {draft.language.tag}")
  @discard_draft()
  ok("{revision}")
}

// ## Pending editions

// Reads the two words that name a pending edition: its message and its revision.
fn parse_edition(section: Name, words: [Str], usage: Str) -> (MessageKey, Revision) {
  [name, digits] = words else fail refuse(:bad, "write {usage}")
  key: MessageKey = (section, parse_name(name))
  (key, parse_revision(digits))
}

pub fn Editor.carry(self, offered: [Language], section: Name, request: Request) -> Text {
  claim if succeeds { saved_state.Database.change returned _ }

  words = request.arguments.words().list()
  (key, revision) = parse_edition(section, words, "CARRY message revision")
  carried = change(state => state.carry(key, revision, offered))
  Log.line("{@name} carried {carried} into revision {revision} of {section} {key.1}")
  ok(carried.map(tag => "{tag}").join(" "))
}

pub fn Editor.release(self, offered: [Language], section: Name, request: Request) -> Text {
  claim if succeeds { saved_state.Database.change returned _ }

  words = request.arguments.words().list()
  (key, revision) =
    parse_edition(section, words.first_items(2), "RELEASE message revision languages")
  named = words[2..].map(tag => languages.find(offered, tag).tag)
  change(state => state.release(key, revision, offered, named))
  Log.line("{@name} released revision {revision} of {section} {key.1}")
  ok("{revision}")
}

pub fn Editor.discard_edition(self, section: Name, request: Request) -> Text {
  claim if succeeds { saved_state.Database.change returned _ }

  words = request.arguments.words().list()
  (key, revision) = parse_edition(section, words, "DISCARD message revision")
  change(state => state.discard(key, revision))
  Log.line("{@name} discarded revision {revision} of {section} {key.1}")
  ok()
}

// ## Withdrawing

pub fn Editor.mark_outdated(self, offered: [Language], section: Name, request: Request) -> Text {
  claim if succeeds { saved_state.Database.change returned _ }

  [name, tag] =
    request.arguments.words().list()[..] else fail refuse(:bad, "write OUTDATE message language")
  key: MessageKey = (section, parse_name(name))
  language = languages.find(offered, tag)
  change(state => state.mark_outdated(key, language.tag))
  Log.line("{@name} marked {section} {name} in {tag} as out of date")
  ok()
}

pub fn Editor.remove(self, section: Name, request: Request) -> Text {
  claim if succeeds { saved_state.Database.change returned _ }

  key: MessageKey = (section, parse_name(request.arguments))
  change(state => state.remove(key))
  Log.line("{@name} removed {section} {key.1}")
  ok()
}

// ## Saving

// Returns once the change is on disk. If `apply` fails, nothing is saved.
fn change<T: Copy + Owned>(apply: pure fn(edit State) -> T fails Refusal uses nothing) -> T {
  database.change(rules.no_caller(), (state, _) => apply(edit state)) catch error.Error(failure) {
    Log.line("can't save a change: {failure}")
    if failure.had_no_effect() { fail refuse(:unsaved, "nothing was changed, so try later") }
    fail refuse(:unsure, "the change may or may not have been saved")
  }
}

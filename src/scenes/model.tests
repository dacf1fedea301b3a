// Takes the same steps on the server and on a plain model of one message, and compares them. The
// model uses none of the program's code, so that one slip can't change both.
import server/scenarios
import ./steps { outcome, progress, send, sign_in, with_server }

with scenarios

type Staff = asha | binu

// How each language shows the values n=0 and fee=1000.
table Spoken | zero: Str | form_of_zero: Str | thousand: Str {
  en         | "0"       | "other"           | "1,000"
  hi         | "०"       | "one"             | "१,०००"
  ta         | "௦"       | "other"           | "௧,௦௦௦"
}

// What a template says. Only `fined` has the placeholder fee, and `unfinished` lacks a case.
type Phrase = due | paid | fined | unfinished

data Note { language: Spoken, phrase: Phrase }

fn Note.has_fee(self) -> Bool { @phrase is :fined }

fn Note.template(self) -> Text {
  one = if @phrase is :unfinished { "" } else { `one {{n} one} ` }
  fee = if @has_fee() { ` ₹{fee}` } else { "" }
  "{@phrase.name} {@language.name} " + `{who} {n, plural, ` + one + `other {{n} other}}` + fee
}

fn Note.reply(self) -> Text {
  tag = @language.name
  fee = if @has_fee() { " ₹{@language.thousand}" } else { "" }
  "OK 1 {tag}\n{@phrase.name} {tag} \{n} {@language.zero} {@language.form_of_zero}{fee}"
}

// ## Steps

// The last is a translation of the pending original.
type Role = original | translation | next_translation

type Step =
  | draft(Staff, Role, Note)
  | publish_draft(Staff)
  | publish_at_once(Staff, Role, Note)
  | stage_draft(Staff)
  | stage_at_once(Staff, Role, Note)
  | carry
  | release(named: List<Spoken>)
  | discard
  | outdate(Spoken)
  | remove

// ## The model

data Saved {
  note: Note,
  staff: Staff,
  revision: Int,
  is_current: Bool = true,
  is_copy: Bool = false,
}

// `is_first` says that there was no live edition when the draft was sent, `is_first_staged` that
// there was no pending one, and `is_first_staged_text` that there was no pending text in its
// language. The others say that what it replaces has changed.
data Drafted {
  role: Role,
  note: Note,
  is_first: Bool,
  is_first_staged: Bool,
  is_first_staged_text: Bool,
  is_stale: Bool = false,
  is_stale_for_staging: Bool = false,
  is_live_text_stale: Bool = false,
  is_staged_text_stale: Bool = false,
}

// One message, as NOTES.md and README.md describe it. The server compares a draft with what's
// stored, and tells an overtaken edition by its revision, but here each change notes what it
// spoils.
type Model {
  original: Note? = none,
  revision: Int = 0,
  published: Map<Spoken, Saved> = Map<Spoken, Saved>(),
  next_original: Note? = none,
  next_revision: Int = 0,
  staged: Map<Spoken, Saved> = Map<Spoken, Saved>(),
  is_overtaken: Bool = false,
  last_revision: Int = 0,
  drafts: Map<Staff, Drafted> = Map<Staff, Drafted>(),
}

fn Model.run(edit self, step: Step) {
  match step {
    :draft(staff, given_role, note) => {
      role = if given_role is :next_translation and @next_original is none {
        Role.translation
      } else {
        given_role
      }

      expect outcome(staff.name, @request_for(role, note)) == @draft(staff, role, note)
      expect send(staff.name, "PREVIEW").starts_with("OK ") == @drafts.has(staff)
    }
    :publish_draft(staff) => expect outcome(staff.name, "PUBLISH") == @publish(staff)
    :publish_at_once(staff, role, note) => {
      @run(:draft(staff, role, note))
      @run(:publish_draft(staff))
    }
    :stage_draft(staff) => expect outcome(staff.name, "STAGE") == @stage(staff)
    :stage_at_once(staff, role, note) => {
      @run(:draft(staff, role, note))
      @run(:stage_draft(staff))
    }
    :carry => expect outcome("asha", "CARRY note {@next_revision}") == @carry()
    :release(named) => {
      tags = named.map(language => language.name).join(" ")
      expect outcome("asha", "RELEASE note {@next_revision} {tags}") == @release(named)
    }
    :discard => expect outcome("asha", "DISCARD note {@next_revision}") == @discard()
    :outdate(language) =>
      expect outcome("asha", "OUTDATE note {language.name}") == @outdate(language)
    :remove => expect outcome("asha", "REMOVE note") == @remove()
  }
}

fn Model.request_for(self, role: Role, note: Note) -> Text {
  fee = if note.has_fee() { " fee:amount" } else { "" }
  first_line = match role {
    :original => "SOURCE note {note.language.name} who:name n:count{fee}"
    :translation => "TRANSLATE note {note.language.name} {@revision}"
    :next_translation => "TRANSLATE note {note.language.name} {@next_revision}"
  }

  "{first_line}\n{note.template()}\n."
}

fn Model.exists(self) -> Bool { @original is not none or @next_original is not none }

fn Model.draft(edit self, staff: Staff, role: Role, note: Note) -> Text {
  _ = @drafts.swap_remove(staff)
  if role is not :original {
    if not @exists() { return "ERR missing" }
    if role is :next_translation and @is_overtaken { return "ERR changed" }
    original = (if role is :translation { @original } else { @next_original }) else {
      return if note.language == @next_original?.language { "ERR bad" } else { "ERR changed" }
    }

    if note.language == original.language { return "ERR bad" }
    if note.has_fee() != original.has_fee() { return "ERR incomplete" }
  }

  if note.phrase is :unfinished { return "ERR incomplete" }
  @drafts[staff] = Drafted {
    role,
    note,
    is_first: @original is none,
    is_first_staged: @next_original is none,
    is_first_staged_text: not @staged.has(note.language),
  }

  "OK 0"
}

fn Model.refusal(self, draft: Drafted, is_staging: Bool) -> Text? {
  if draft.role is :translation and @original is none { return "ERR missing" }
  if draft.role is :next_translation and not @exists() { return "ERR missing" }

  is_for_staging = draft.role is :next_translation or (draft.role is :original and is_staging)
  if draft.is_stale or (is_for_staging and draft.is_stale_for_staging) { return "ERR changed" }
  is_text_stale = if is_for_staging { draft.is_staged_text_stale } else { draft.is_live_text_stale }
  if is_text_stale { return "ERR changed" }
  if is_for_staging != is_staging { "ERR mode" } else { none }
}

fn Model.publish(edit self, staff: Staff) -> Text {
  draft = @drafts.get(staff) else return "ERR mode"
  if @refusal(draft, is_staging: false) is some(refusal) { return refusal }

  Drafted { role, note, .. } = draft
  _ = @drafts.swap_remove(staff)
  saved = Saved { note, staff, revision: @revision }
  if role is :original and @original != note {
    for _, edit other in @drafts { other.is_stale = true }
    for _, edit earlier in @published { earlier.is_current = false }
    for _, edit earlier in @staged { earlier.is_current = false }
    @is_overtaken = @next_original is not none
    @original = note
    @last_revision += 1
    @revision = @last_revision
    @published[note.language] = Saved { ..saved, revision: @revision }
  } else if role is :translation and @published.get(note.language) != saved {
    @spoil_drafts(role, note.language)
    @published[note.language] = saved
  }

  if role is :translation and @staged.get(note.language)?.note != note { @drop_copy(note.language) }

  "OK 0 {@revision}"
}

fn Model.stage(edit self, staff: Staff) -> Text {
  draft = @drafts.get(staff) else return "ERR mode"
  if @refusal(draft, is_staging: true) is some(refusal) { return refusal }

  Drafted { role, note, .. } = draft
  _ = @drafts.swap_remove(staff)
  saved = Saved { note, staff, revision: @next_revision }
  if role is :original and (@next_original != note or @is_overtaken) {
    for language in Spoken.all { @drop_copy(language) }
    for _, edit other in @drafts { other.is_stale_for_staging = true }
    for _, edit earlier in @staged { earlier.is_current = false }
    @is_overtaken = false
    @next_original = note
    @last_revision += 1
    @next_revision = @last_revision
    @staged[note.language] = Saved { ..saved, revision: @next_revision }
  } else if role is :next_translation and @staged.get(note.language) != saved {
    @spoil_drafts(role, note.language)
    @staged[note.language] = saved
  }

  "OK 0 {@next_revision}"
}

fn Model.carry(edit self) -> Text {
  next = @next_original else return "ERR missing"
  if @is_overtaken { return "ERR changed" }

  var reply = "OK 0"
  for language in Spoken.all {
    saved = @published.get(language) else continue
    if @staged.has(language) or @original?.language == language { continue }
    if not saved.is_current or saved.note.has_fee() != next.has_fee() { continue }

    @staged[language] = Saved { ..saved, revision: @next_revision, is_copy: true }
    @spoil_drafts(:next_translation, language)
    reply.add(" {language.name}")
  }

  reply
}

fn Model.release(edit self, named: [Spoken]) -> Text {
  if @next_original is none { return "ERR missing" }
  if @is_overtaken { return "ERR changed" }
  for language, saved in @published {
    if saved.is_current and @staged.get(language)?.is_current != true and not named.has(language) {
      return "ERR incomplete"
    }
  }

  for _, edit draft in @drafts { draft.is_stale = true }
  for _, edit earlier in @published { earlier.is_current = false }
  for language, saved in @staged {
    is_live_newer = @published.get(language) is some(live) and live.revision > saved.revision
    if not is_live_newer { @published[language] = Saved { ..saved, is_copy: false } }
  }

  @original = @next_original
  @revision = @next_revision
  @drop_next_edition()
  "OK 0 {@revision}"
}

fn Model.discard(edit self) -> Text {
  if @next_original is none { return "ERR missing" }
  @drop_next_edition()
  "OK 0"
}

fn Model.drop_next_edition(edit self) {
  @next_original = none
  @staged.clear()
  @is_overtaken = false
  for _, edit draft in @drafts {
    draft.is_stale_for_staging = not draft.is_first_staged
    draft.is_staged_text_stale = not draft.is_first_staged_text
  }
}

fn Model.outdate(edit self, language: Spoken) -> Text {
  if @original?.language == language { return "ERR bad" }
  edit published = @published.get(language) else return "ERR missing"
  published.is_current = false
  @spoil_drafts(:translation, language)
  @drop_copy(language)
  "OK 0"
}

fn Model.drop_copy(edit self, language: Spoken) {
  if @staged.get(language)?.is_copy != true { return }

  _ = @staged.swap_remove(language)
  for _, edit draft in @drafts {
    if draft.note.language == language {
      draft.is_staged_text_stale = not draft.is_first_staged_text
    }
  }
}

fn Model.remove(edit self) -> Text {
  if not @exists() { return "ERR missing" }
  @original = none
  @published.clear()
  @drop_next_edition()
  for _, edit draft in @drafts {
    draft.is_stale = not draft.is_first
    if draft.is_first { draft.is_live_text_stale = false }
  }

  "OK 0"
}

fn Model.spoil_drafts(edit self, role: Role, language: Spoken) {
  for _, edit draft in @drafts {
    if draft.note.language != language { continue }
    if role is :translation {
      draft.is_live_text_stale = true
    } else {
      draft.is_staged_text_stale = true
    }
  }
}

// ## Comparing

// The reply to STATUS or PENDING, as `progress` gives it.
fn progress_of(original: Note?, revision: Int, texts: Map<Spoken, Saved>, current: Str) -> Text {
  note = original else return "OK 0"
  var reply = "OK 1\nnote {note.language.name} {revision}"
  for language in Spoken.all {
    saved = texts.get(language) else continue
    reply.add(" {language.name}:{if saved.is_current { current } else { "outdated" }}")
  }

  reply
}

fn Model.check_progress(self) {
  expect progress("STATUS") == progress_of(@original, @revision, @published, "live")
  expect progress("PENDING") == progress_of(@next_original, @next_revision, @staged, "ready")
}

// Checks each text's words, revision and editor, by SHOW or PENDING.
fn check_texts(command: Str, texts: Map<Spoken, Saved>, current: Str) {
  for language, saved in texts {
    status = if saved.is_current { current } else { "outdated" }
    details = "{language.name} {saved.revision} {status} {saved.staff.name}"
    expect send("asha", "{command} note {language.name}")
      == "OK 1 {details}\n{saved.note.template()}"
  }
}

fn Model.reply_for(self, preferred: [Spoken]) -> Text {
  for language in preferred {
    if @published.get(language) is some(published) and published.is_current {
      return published.note.reply()
    }
  }

  "ERR missing there's no message note in tax"
}

fn Model.check_readers(self) {
  fee = if @original?.has_fee() == true { " fee=1000" } else { "" }
  for preferred in [[Spoken.ta, :hi, :en], [:hi, :en, :ta], [:en, :ta, :hi]] {
    _ = send("reader", "PREFER {preferred.map(language => language.name).join(",")}")
    expect send("reader", "MESSAGE note n=0 who=\{n}{fee}") == @reply_for(preferred)
  }
}

const due_in_english = Note { language: :en, phrase: :due }
const due_in_hindi = Note { language: :hi, phrase: :due }
const paid_in_english = Note { language: :en, phrase: :paid }
const paid_in_hindi = Note { language: :hi, phrase: :paid }

// Publishes an original in English, and then takes the steps on both the server and the model.
fn compare_with_model(steps: [Step]) {
  with_server(() => {
    for staff in Staff.all { sign_in(staff.name) }

    var model = Model {}
    model.run(:publish_at_once(:asha, :original, due_in_english))
    expect send("reader", "SECTION tax") == "OK 0 tax"
    for step in steps {
      model.run(step)
      model.check_readers()
      model.check_progress()
    }

    check_texts("SHOW", model.published, "live")
    check_texts("PENDING", model.staged, "ready")
  })
}

// ## Runs

test "whatever editors do, they and their readers get the model's replies" (steps: List<Step>) {
  compare_with_model(steps + [Step.publish_draft(:asha), :publish_draft(:binu)])
}

const changes_by_asha: List<Step> = [
  :publish_at_once(:asha, :translation, due_in_hindi),
  :publish_at_once(:asha, :translation, paid_in_hindi),
  :publish_at_once(:asha, :translation, Note { language: :ta, phrase: :due }),
  :publish_at_once(:asha, :original, due_in_english),
  :publish_at_once(:asha, :original, due_in_hindi),
  :outdate(:hi),
  :remove,
]

// Drawn runs seldom leave a draft waiting while the same thing changes twice.
test "a draft gets the model's reply after any one change before it and any two since" {
  set_time_limit(120s)
  draft = each(
    Step.draft(:binu, :translation, paid_in_hindi),
    Step.draft(:binu, :original, paid_in_english),
    Step.draft(:binu, :original, paid_in_hindi),
  )
  compare_with_model([
    each(changes_by_asha),
    draft,
    each(changes_by_asha),
    each(changes_by_asha),
    :publish_draft(:binu),
  ])
}

const changes_to_either_edition: List<Step> = [
  :stage_at_once(:asha, :original, paid_in_english),
  :stage_at_once(:asha, :original, due_in_hindi),
  :stage_at_once(:asha, :next_translation, paid_in_hindi),
  :publish_at_once(:asha, :original, paid_in_english),
  :publish_at_once(:asha, :translation, paid_in_hindi),
  :carry,
  :release([]),
  :release([:en, :hi]),
  :discard,
  :remove,
]

test "with an edition pending, a draft gets the model's replies after any two changes" {
  set_time_limit(120s)
  draft = each(
    Step.draft(:binu, :original, paid_in_english),
    Step.draft(:binu, :original, paid_in_hindi),
    Step.draft(:binu, :translation, paid_in_hindi),
    Step.draft(:binu, :next_translation, paid_in_hindi),
  )
  (first, second) = each(
    (Step.stage_draft(:binu), Step.publish_draft(:binu)),
    (Step.publish_draft(:binu), Step.stage_draft(:binu)),
  )
  compare_with_model([
    :publish_at_once(:asha, :translation, due_in_hindi),
    :stage_at_once(:asha, :original, paid_in_english),
    draft,
    each(changes_to_either_edition),
    each(changes_to_either_edition),
    first,
    second,
    :release([]),
  ])
}

test "CARRY and a release get the model's replies, whatever changes before them and in between" {
  set_time_limit(120s)
  compare_with_model([
    :publish_at_once(:binu, :translation, due_in_hindi),
    each(changes_by_asha),
    :stage_at_once(:asha, :original, paid_in_english),
    each(changes_to_either_edition),
    :carry,
    each(changes_to_either_edition),
    :release([:en, :hi]),
  ])
}

const changes_around_a_copy: List<Step> = [
  :publish_at_once(:asha, :translation, due_in_hindi),
  :publish_at_once(:asha, :translation, paid_in_hindi),
  :publish_at_once(:asha, :original, paid_in_hindi),
  :stage_at_once(:asha, :original, due_in_english),
  :stage_at_once(:asha, :next_translation, due_in_hindi),
  :outdate(:hi),
  :carry,
]

test "a copy, and a draft sent before or after it, get the model's replies after any three changes" {
  set_time_limit(120s)
  draft = Step.draft(:binu, each(Role.next_translation, :original), paid_in_hindi)
  (first, second) = each((draft, Step.carry), (Step.carry, draft))
  compare_with_model([
    :publish_at_once(:asha, :translation, due_in_hindi),
    :stage_at_once(:asha, :original, paid_in_english),
    first,
    second,
    each(changes_around_a_copy),
    each(changes_around_a_copy),
    each(changes_around_a_copy),
    :stage_draft(:binu),
    :release([:en, :hi]),
  ])
}

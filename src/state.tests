import tasks
import ./helpers { language }
import ./template { Template }

const key: MessageKey = ("tax", "bills")

// A message in English, with a translation into Hindi if `is_translated`.
fn saying(text: Str, revision: Revision, is_translated: Bool = false) -> Message {
  var message = Message(revision, language("en"), [], Template.parse(text), "asha")
  if is_translated {
    message.translate(revision, language("hi"), Template.parse("बाकी"), "ravi")
  }

  message
}

// Replaces revision 2 of a live or a pending edition that says "Due", and returns whether each rule
// is kept.
fn verdicts(message: Message, last_revision: Revision) -> (Bool, Bool) {
  var before = State { last_revision: 2 }
  before.messages.put(key, saying("Due", 2))
  before.pending.put(key, saying("Due", 2))
  var after = copy before
  if each(true, false) { after.messages.put(key, message) } else { after.pending.put(key, message) }
  after.last_revision = last_revision
  (keeps_revisions(before, after), retires_translations(before, after))
}

test "the rules allow a translation, and a new original by itself" {
  expect verdicts(saying("Due", 2, is_translated: true), 2) == (true, true)
  expect verdicts(saying("Paid", 3), 3) == (true, true)
}

test "the rules refuse a revision that has been used, or could be again" {
  expect verdicts(saying("Paid", each(1, 2, 3)), 2) == (false, true)
  expect verdicts(saying("Due", 1), 2) == (false, true)
  expect verdicts(saying("Due", 2), 1) == (false, true)
}

test "the rules refuse a new original that keeps a translation live" {
  expect verdicts(saying("Paid", 3, is_translated: true), 3) == (true, false)
}

test "listing a message takes far less memory than its templates do" {
  var state = State { last_revision: 1 }
  state.messages.put(key, saying(`\\`.repeat(8000), 1))
  listing = tasks.isolated(limits: tasks.Limits { memory: 128 << 10 }, () => state.listing("tax"))
  expect listing == ["bills"]
}

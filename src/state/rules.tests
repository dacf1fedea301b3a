import ../helpers { language }

// Replaces revision 2 of a live or a pending edition that says "Due", and returns whether each rule
// is kept.
fn verdicts(edition: Edition, last_revision: Revision) -> (Bool, Bool) {
  var before = State { last_revision: 2 }
  before.messages.put(key, saying("Due", 2))
  before.pending.put(key, saying("Due", 2))
  var after = copy before
  if each(true, false) { after.messages.put(key, edition) } else { after.pending.put(key, edition) }
  after.last_revision = last_revision
  (keeps_revisions(before, after), retires_translations(before, after))
}

test "the rules allow a translation, and a new original by itself" {
  expect verdicts(saying("Due", 2, is_translated: true), 2) == (true, true)
  expect verdicts(saying("Paid", 3), 3) == (true, true)
}

test "the rules refuse a revision that has been used, or could be again" {
  expect verdicts(saying("Paid", each(1, 2, 3)), 2) == (false, true)
  expect verdicts(saying("Due", 1), 2) == (false, true)
  expect verdicts(saying("Due", 2), 1) == (false, true)
}

test "the rules refuse a new original that keeps a translation live" {
  expect verdicts(saying("Paid", 3, is_translated: true), 3) == (true, false)
}

// Makes `message` live while revision 3, which says "Paid", is pending.
fn release_verdicts(
  edition: Edition,
  is_translated: Bool,
  live_revision: Revision = 2,
  stays_pending: Bool = false,
) -> (Bool, Bool) {
  var before = State { last_revision: 4 }
  before.messages.put(key, saying("Due", live_revision))
  before.pending.put(key, saying("Paid", 3, is_translated))
  var after = copy before
  after.messages.put(key, edition)
  if not stays_pending { after.pending.remove(key) }
  (keeps_revisions(before, after), retires_translations(before, after))
}

test "the rules allow a release only of the whole pending edition, if it isn't overtaken" {
  whole = saying("Paid", 3, is_translated: true)
  expect release_verdicts(whole, is_translated: true) == (true, true)
  expect release_verdicts(whole, is_translated: false) == (false, false)
  expect release_verdicts(whole, is_translated: true, live_revision: 4) == (false, false)
  expect release_verdicts(whole, is_translated: true, stays_pending: true) == (false, false)
  expect release_verdicts(saying("Paid", 3), is_translated: true) == (false, true)
  expect release_verdicts(saying("Lost", 3, true), is_translated: true) == (false, false)
}

test "the rules let a release drop a pending text only for the live edition's newer one" {
  (live_revision, kept_revision, is_allowed) = each((3, 3, true), (1, 1, false), (1, 3, false))
  var staged = saying("Paid", 2, is_translated: true)
  var released = saying("Paid", kept_revision, is_translated: true)
  staged.revise(4, language("en"), [], Template.parse("Paid!"), "asha")
  released.revise(4, language("en"), [], Template.parse("Paid!"), "asha")

  var before = State { last_revision: 4 }
  before.messages.put(key, saying("Due", live_revision, is_translated: true))
  before.pending.put(key, staged)
  var after = copy before
  after.messages.put(key, released)
  after.pending.remove(key)
  expect keeps_revisions(before, after) == is_allowed
}

import tasks
import ./helpers { language }
import ./listings
import ./template { Template }

const key: MessageKey = ("tax", "bills")

// A message in English, with a translation into Hindi if `is_translated`.
fn saying(text: Str, revision: Revision, is_translated: Bool = false) -> Edition {
  var edition = Edition(revision, language("en"), [], Template.parse(text), "asha")
  if is_translated {
    edition.translate(revision, language("hi"), Template.parse("बाकी"), "ravi")
  }

  edition
}

test "listing a message takes far less memory than its templates do" {
  var state = State { last_revision: 1 }
  state.messages.put(key, saying(`\\`.repeat(8000), 1))
  listing = tasks.isolated(
    limits: tasks.Limits { memory: 128 << 10 },
    () => listings.message_lines(state, "tax"),
  )
  expect listing == ["bills"]
}

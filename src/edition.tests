import ./helpers { language }
import ./plurals { PluralRules }
import ./refusal { Refusal }

const count: List<Placeholder> = [Placeholder { name: "n", kind: :count }]

fn counting(word: Str) -> Template { Template.parse(`{n} {n, plural, one {} other {}}` + word) }

// Revision 1, in English and Hindi.
fn translated() -> Edition {
  var edition = Edition(1, language("en"), count, counting("bills"), "asha")
  edition.translate(1, language("hi"), counting("बिल"), "ravi")
  edition
}

fn statuses(edition: Edition) -> Text {
  ["en", "hi", "ta"].map(tag => edition.status(language(tag)).name).join(" ")
}

test "a new original puts the translations out of date, until each is sent again" {
  var edition = translated()
  expect statuses(edition) == "usable usable missing"

  edition.revise(2, language("en"), count, counting("fines"), "asha")
  expect statuses(edition) == "usable outdated missing"
  expect edition.translate(1, language("hi"), counting("बिल"), "ravi") fails Refusal {
    code: :changed,
    ..,
  }

  edition.translate(2, language("hi"), counting("जुर्माने"), "ravi")
  expect statuses(edition) == "usable usable missing"
}

test "the original may move to another language" {
  var edition = translated()
  edition.revise(2, language("ta"), [], Template.parse("வணக்கம்"), "asha")
  expect statuses(edition) == "outdated outdated usable"
}

test "a translation can be marked out of date, but the original can't be marked or translated" {
  var edition = translated()
  edition.mark_outdated("hi")
  expect edition.mark_outdated("en") fails Refusal { code: :bad, .. }
  expect edition.mark_outdated("ta") fails Refusal { code: :missing, .. }
  expect edition.translate(1, language("en"), counting("x"), "ravi") fails Refusal {
    code: :bad,
    ..,
  }

  expect statuses(edition) == "usable outdated missing"
}

test "a translation that lacks something isn't accepted" {
  var edition = translated()
  expect edition.translate(1, language("ta"), Template.parse("வணக்கம்"), "ravi") fails Refusal {
    code: :incomplete,
    explanation: `{n} isn't always shown; the count n needs a plural`,
  }

  expect statuses(edition) == "usable usable missing"
}

test "a translation stops being usable if its language gains a plural form" {
  plurals = PluralRules.parse(Map.of_pairs([("one", "n = 1"), ("two", "n = 2")]))
  expect translated().status(Language { ..language("hi"), plurals }) == :incomplete
}

fn reply_to(edition: Edition, tags: [Str]) -> Text {
  values: Values = Map.of_pairs([("n", :count(1000))])
  reply = edition.reply(tags.map(tag => language(tag)), values) else return "none"
  "{reply.tag}: {reply.text}"
}

test "a reply skips what's missing or out of date, and its numerals follow its words" {
  var edition = translated()
  expect reply_to(edition, ["ta", "hi", "en"]) == "hi: १,००० बिल"

  edition.mark_outdated("hi")
  expect reply_to(edition, ["ta", "hi", "en"]) == "en: 1,000 bills"
  expect reply_to(edition, ["ta", "hi"]) == "none"
}

// The two messages that scenes share, and the states that they start from.
import ./steps { ask_afresh, publish, send, sign_in_both, stage, with_server }

// ## "bills", which has a name, a count and an amount

pub const bills_in_english =
  `Dear {who},` + "\n" + `{n, plural, one {{n} bill} other {{n} bills}}: ₹{fee}`

pub const bills_source = "SOURCE bills en who:name n:count fee:amount\n{bills_in_english}\n."
pub const ask_for_bills = `MESSAGE bills who="Meera Iyer" n=0 fee=1234567.50`
pub const bills_reply_in_english = "OK 2 en\nDear Meera Iyer,\n0 bills: ₹12,34,567.50"
pub const bills_in_hindi = `{who}, {n, plural, one {{n} बिल बाकी है} other {{n} बिल बाकी हैं}}: ₹{fee}`
pub const hindi_translation = "TRANSLATE bills hi 1\n{bills_in_hindi}\n."
pub const bills_reply_in_hindi = "OK 1 hi\nMeera Iyer, ० बिल बाकी है: ₹१२,३४,५६७.५०"

pub const revised_source =
  "SOURCE bills en who:name n:count fee:amount\nOverdue!\n{bills_in_english}\n."

pub const revised_reply = "OK 3 en\nOverdue!\nDear Meera Iyer,\n0 bills: ₹12,34,567.50"
pub const other_languages = ["bn", "mr", "te", "ta", "gu", "ur", "kn", "or", "ml", "pa"]

// Signs in both editors, publishes the message "bills" in English, and selects its section for the
// connection "reader".
pub fn with_bills(scenario: fn()) {
  with_server(() => {
    sign_in_both()
    expect publish("asha", bills_source) == "OK 0 1"
    expect send("reader", "SECTION tax") == "OK 0 tax"
    scenario()
  })
}

// Like `with_bills`, but the message is in Hindi too, which the reader prefers.
pub fn with_hindi(scenario: fn()) {
  with_bills(() => {
    expect publish("binu", hindi_translation) == "OK 0 1"
    expect send("reader", "PREFER hi").starts_with("OK 0 hi en")
    expect send("reader", ask_for_bills) == bills_reply_in_hindi
    scenario()
  })
}

// ## "due", which goes from one edition to the next

pub table Due | march: Str                   | april: Str {
  en          | `Pay ₹{fee} by March`        | `Pay ₹{fee} by April`
  hi          | `मार्च तक ₹{fee} भरें`          | `अप्रैल तक ₹{fee} भरें`
  ta          | `மார்ச்சுக்குள் ₹{fee} செலுத்துக` | `ஏப்ரலுக்குள் ₹{fee} செலுத்துக`
}

pub const march_with_comma = `Pay ₹{fee}, by March`
pub const hindi_with_comma = `मार्च तक, ₹{fee} भरें`
pub const hindi_for_may = `मई तक ₹{fee} भरें`  // This is a mistake, for scenes that correct it.
pub const bengali = `₹{fee} দিন`
pub const march_reply = "OK 1 hi\nमार्च तक ₹१,५०,००० भरें"
pub const april_reply = "OK 1 hi\nअप्रैल तक ₹१,५०,००० भरें"
pub const may_reply = "OK 1 hi\nमई तक ₹१,५०,००० भरें"
pub const all_ready = "OK 1\ndue en 2 en:ready hi:ready ta:ready"
pub const all_but_hindi_ready = "OK 1\ndue en 2 en:ready ta:ready"

pub fn due_source(template: Str) -> Text { "SOURCE due en fee:amount\n{template}\n." }

pub fn due_translation(tag: Str, revision: Int, template: Str) -> Text {
  "TRANSLATE due {tag} {revision}\n{template}\n."
}

// Has asha publish March's English as the message "due", and binu its Tamil and this Hindi.
pub fn publish_march(hindi: Str) {
  expect publish("asha", due_source(Due.en.march)) == "OK 0 1"
  expect publish("binu", due_translation("ta", 1, Due.ta.march)) == "OK 0 1"
  expect publish("binu", due_translation("hi", 1, hindi)) == "OK 0 1"
}

// Signs in both editors, and publishes March.
pub fn with_due(hindi: Str = Due.hi.march, scenario: fn()) {
  with_server(() => {
    sign_in_both()
    publish_march(hindi)
    scenario()
  })
}

// Has asha stage April's English as revision 2, and then these translations of it.
pub fn stage_april(translations: [Due]) {
  expect stage("asha", due_source(Due.en.april)) == "OK 0 2"
  for due in translations {
    expect stage("asha", due_translation(due.name, 2, due.april)) == "OK 0 2"
  }
}

// Has asha stage March's English with a comma, as revision 2.
pub fn stage_the_comma() {
  expect stage("asha", due_source(march_with_comma)) == "OK 0 2"
}

pub fn carry_the_comma() {
  stage_the_comma()
  expect send("asha", "CARRY due 2") == "OK 0 hi ta"
}

pub fn ask_for_due(preferred: Str = "hi") -> Text {
  ask_afresh("MESSAGE due fee=150000", preferred)
}

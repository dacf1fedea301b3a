// The readers' commands.
import server/scenarios
import ./notices { ask_for_bills, bills_reply_in_english, with_bills, with_hindi }
import ./steps { publish, send, with_server }

with scenarios

// ## Messages

test "a reader lists a section, and gets a message filled in" {
  with_bills(() => {
    expect send("reader", "LIST") == "OK 1\nbills who:name n:count fee:amount"
    expect send("reader", ask_for_bills) == bills_reply_in_english
    expect send("reader", "MESSAGE fines") == "ERR missing there's no message fines in tax"
    expect send("reader", "MESSAGE bills who=a n=1") == "ERR bad the message needs fee:amount"
    expect send("reader", "LIST tax") == "ERR bad LIST takes no arguments"
  })
}

test "a name is shown as it is, and can't add a line" {
  with_bills(() => {
    expect send("reader", `MESSAGE bills who="{fee} \"1000\" {n, plural, other {x}}" n=1 fee=5`)
      == "OK 2 en\n" + `Dear {fee} "1000" {n, plural, other {x}},` + "\n1 bill: ₹5"
    expect send("reader", "MESSAGE bills who=\"a\rOK 0\" n=1 fee=5")
      .starts_with("ERR bad who has to")
  })
}

test "sections keep their messages apart, and a SECTION that fails leaves none selected" {
  with_bills(() => {
    expect send("asha", "SECTION taxi") == "OK 0 taxi"
    expect publish("asha", "SOURCE bills en\nFares\n\n.") == "OK 0 2"
    expect send("reader", ask_for_bills) == bills_reply_in_english
    expect send("reader", "SECTION taxi\nLIST\nMESSAGE bills")
      == "OK 0 taxi\nOK 1\nbills\nOK 2 en\nFares\n"

    expect send("reader", "SECTION {each("rail", "Tax")}").starts_with("ERR ")
    expect send("reader", "MESSAGE bills") == "ERR mode send SECTION first"
  })
}

// ## PREFER

test "PREFER replies with the order that languages will be tried in" {
  with_server(() => {
    expect send("reader", "PREFER ta-IN, hi;q=0.8") == "OK 0 ta hi en bn mr te gu ur kn or ml pa"
    expect send("reader", "PREFER ur, *;q=0") == "OK 0 ur"
    expect send("reader", "PREFER fr, *;q=0") == "ERR bad that refuses every language"
    expect send("reader", "PREFER ta hi") == "ERR bad write a list such as ta-IN, hi;q=0.8, *;q=0"
  })
}

test "a reader gets another language's words and numerals, unless they refuse it" {
  with_bills(() => {
    expect send("reader", "PREFER ta").starts_with("OK 0 ta en")
    expect send("reader", ask_for_bills) == bills_reply_in_english
    expect send("reader", "PREFER ta, *;q=0") == "OK 0 ta"
    expect send("reader", ask_for_bills)
      == "ERR unavailable bills isn't ready in any language that you accept"
  })
}

test "a PREFER that refuses every language leaves none to reply in" {
  with_hindi(() => {
    expect send("reader", "PREFER hi;q=0, *;q=0") == "ERR bad that refuses every language"
    expect send("reader", ask_for_bills)
      == "ERR unavailable bills isn't ready in any language that you accept"
  })
}

test "a PREFER that can't be read doesn't leave the previous reader's languages in force" {
  with_hindi(() => {
    expect send("reader", "PREFER en_IN") == "ERR bad write a list such as ta-IN, hi;q=0.8, *;q=0"
    expect send("reader", ask_for_bills) == bills_reply_in_english
  })
}

// ## ISOLATE

const owed_source = "SOURCE owed en who:name n:count fee:amount\n"
  + `{who}: {fee}, {n, plural, =0 {no bills} one {{n} bill} other {{n} bills}}`
  + "\n."

// Returns the reply with brackets in place of its marks.
fn owed(connection: Str, count: Int) -> Text {
  send(connection, "MESSAGE owed who=علی n={count} fee=-123456.50")
    .replace("\u{2068}", "⟦")
    .replace("\u{2069}", "⟧")
}

const plain_owed = "OK 1 en\nعلی: -1,23,456.50, 2 bills"
const isolated_owed = "OK 1 en\n⟦علی⟧: ⟦-1,23,456.50⟧, ⟦2⟧ bills"

fn with_owed(scenario: fn()) {
  with_bills(() => {
    expect publish("asha", owed_source) == "OK 0 2"
    scenario()
  })
}

test "ISOLATE puts marks around each inserted value, on that connection alone" {
  with_owed(() => {
    expect send("reader", "ISOLATE on") == "OK 0 on"
    expect owed("reader", 2) == isolated_owed
    expect owed("reader", 0) == "OK 1 en\n⟦علی⟧: ⟦-1,23,456.50⟧, no bills"

    expect send("second", "SECTION tax") == "OK 0 tax"
    expect owed("second", 2) == plain_owed

    expect send("reader", "ISOLATE off") == "OK 0 off"
    expect owed("reader", 2) == plain_owed
  })
}

test "neither an ISOLATE that's refused nor another command turns the marks on or off" {
  with_owed(() => {
    (setting, expected) = each(("on", isolated_owed), ("off", plain_owed))
    expect send("asha", "ISOLATE {setting}") == "OK 0 {setting}"
    for request in ["ISOLATE", "ISOLATE yes", "ISOLATE ON", "ISOLATE on off"] {
      expect send("asha", request) == "ERR bad write ISOLATE on or ISOLATE off"
      expect owed("asha", 2) == expected
    }

    for request in ["PREFER en", "DONE", "SECTION tax", "EDIT token-of-editor-asha"] {
      expect send("asha", request).starts_with("OK 0")
      expect owed("asha", 2) == expected
    }
  })
}

test "PREVIEW, SHOW and the listings ignore ISOLATE" {
  with_owed(() => {
    requests = "{owed_source}\nPREVIEW\nSHOW owed\nLANGUAGES\nLIST\nSTATUS"
    expect send("asha", "ISOLATE on") == "OK 0 on"
    expect send("asha", requests) == send("binu", requests)
  })
}

test "a name can't end its own isolation" {
  with_owed(() => {
    expect send("reader", "MESSAGE owed who=a{each("\u{2068}", "\u{2069}")} n=1 fee=5")
      .starts_with("ERR bad who has to")
  })
}

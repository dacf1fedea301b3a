// Publishing, finding work, and withdrawing.
import server/scenarios
import ./notices {
  ask_for_bills, bills_in_english, bills_in_hindi, bills_reply_in_english, bills_reply_in_hindi,
  bills_source, hindi_for_may, hindi_translation, other_languages, revised_reply, revised_source,
  with_bills, with_due, with_hindi,
}
import ./steps { prepare, publish, send, sign_in, translation_changed, with_server }

with scenarios

// ## PUBLISH

test "an original gets a new revision only if it's different" {
  with_server(() => {
    sign_in("asha")
    expect publish("asha", "SOURCE a en\nFirst\n.") == "OK 0 1"
    expect publish("asha", "SOURCE a en\nFirst\n.") == "OK 0 1"
    expect publish("asha", "SOURCE a en\nSecond\n.") == "OK 0 2"
    expect publish("asha", "SOURCE a hi\nSecond\n.") == "OK 0 3"
  })
}

test "an original is different if its placeholders are in another order" {
  with_due(hindi: hindi_for_may, () => {
    expect publish("asha", "SOURCE pair en a:name b:name\n\{a} \{b}\n.") == "OK 0 2"
    expect publish("asha", "TRANSLATE pair hi 2\n\{b} \{a}\n.") == "OK 0 2"
    expect publish("asha", "SOURCE pair en b:name a:name\n\{a} \{b}\n.") == "OK 0 3"
    expect send("asha", "SHOW pair hi") == "OK 1 hi 2 outdated asha\n\{b} \{a}"
    expect send("asha", "LIST") == "OK 2\ndue fee:amount\npair b:name a:name"
  })
}

test "a translation reaches readers once it's published, with its own plurals and numerals" {
  with_bills(() => {
    expect send("reader", "PREFER ta, hi;q=0.5").starts_with("OK 0 ta hi en")
    expect send("binu", "{hindi_translation}\nPUBLISH") == "OK 0\nERR mode send PREVIEW first"
    expect send("binu", "PREVIEW").starts_with("""
      OK 10 hi
      EXAMPLE who=[who] n=0 fee=32345678.50
        [who], ० बिल बाकी है: ₹३,२३,४५,६७८.५०
      """)
    expect send("reader", ask_for_bills) == bills_reply_in_english

    expect send("binu", "PUBLISH") == "OK 0 1"
    expect send("reader", ask_for_bills) == bills_reply_in_hindi
  })
}

test "a new original puts the translations out of date, and also those that are being drafted" {
  with_hindi(() => {
    expect publish("asha", bills_source) == "OK 0 1"
    expect send("reader", ask_for_bills) == bills_reply_in_hindi

    prepare("binu", hindi_translation)
    expect publish("asha", revised_source) == "OK 0 2"
    expect send("binu", "PUBLISH") == "ERR changed the original is now revision 2"
    expect send("reader", ask_for_bills) == revised_reply

    expect publish("binu", "TRANSLATE bills hi 2\n{bills_in_hindi}\n.") == "OK 0 2"
    expect send("reader", ask_for_bills) == bills_reply_in_hindi
  })
}

// ## STATUS and SHOW

test "STATUS tells an editor what's live, missing and out of date" {
  with_hindi(() => {
    others = other_languages.map(tag => "{tag}:missing").join(" ")
    expect send("binu", "STATUS") == "OK 1\nbills en 1 en:live hi:live {others}"
    expect publish("asha", revised_source) == "OK 0 2"
    expect send("binu", "STATUS") == "OK 1\nbills en 2 en:live hi:outdated {others}"
    expect send("binu", "SECTION rail\nSTATUS") == "OK 0 rail\nOK 0"
  })
}

test "SHOW gives a template as it was written, even if it's out of date" {
  with_hindi(() => {
    expect publish("asha", revised_source) == "OK 0 2"
    expect send("binu", "SHOW bills") == "OK 3 en 2 live asha\nOverdue!\n{bills_in_english}"
    expect send("binu", "SHOW bills hi") == "OK 1 hi 1 outdated binu\n{bills_in_hindi}"
    expect send("binu", "SHOW bills ta") == "ERR missing there's no translation into ta"
    expect send("binu", "SHOW fines") == "ERR missing there's no message fines in tax"
  })
}

// ## OUTDATE and REMOVE

test "a translation that's marked out of date is skipped until it's published again" {
  with_hindi(() => {
    prepare("binu", hindi_translation)
    expect send("asha", "OUTDATE bills hi") == "OK 0"
    expect send("reader", ask_for_bills) == bills_reply_in_english
    expect send("binu", "PUBLISH") == translation_changed

    expect publish("binu", hindi_translation) == "OK 0 1"
    expect send("reader", ask_for_bills) == bills_reply_in_hindi
  })
}

test "only a translation that's there can be marked" {
  with_hindi(() => {
    expect send("asha", "OUTDATE bills en") == "ERR bad en is the original, and not a translation"
    expect send("asha", "OUTDATE bills ta") == "ERR missing there's no translation into ta"
    expect send("asha", "OUTDATE fines hi") == "ERR missing there's no message fines in tax"
    expect send("asha", "OUTDATE bills") == "ERR bad write OUTDATE message language"
  })
}

test "nothing of a removed message carries over to a new one with its name" {
  with_hindi(() => {
    prepare("binu", "TRANSLATE bills ta 1\n{bills_in_hindi}\n.")
    expect send("asha", "REMOVE bills") == "OK 0"
    expect send("asha", "REMOVE bills") == "ERR missing there's no message bills in tax"
    expect send("reader", "SECTIONS") == "OK 0"
    expect send("reader", ask_for_bills) == "ERR missing there's no message bills in tax"
    expect send("binu", "PUBLISH") == "ERR missing there's no message bills in tax"

    expect publish("asha", revised_source) == "OK 0 2"
    expect send("binu", "PUBLISH") == "ERR changed the original is now revision 2"
    expect send("reader", ask_for_bills) == revised_reply
  })
}

// Carrying translations into a pending edition, and dropping the copies.
import server/scenarios
import ./notices {
  all_but_hindi_ready, ask_for_due, bengali, carry_the_comma, Due, due_source, due_translation,
  hindi_for_may, hindi_with_comma, march_reply, march_with_comma, may_reply, stage_the_comma,
  with_due,
}
import ./steps { outcome, overtaken, prepare, progress, publish, restart_after, send, stage }

with scenarios

// ## CARRY

test "translations are carried over a comma, survive a kill, and never leave the portal" {
  with_due(() => {
    stage_the_comma()
    status = send("asha", "STATUS")
    expect ask_for_due() == march_reply
    expect send("asha", "CARRY due 2") == "OK 0 hi ta"
    expect send("asha", "CARRY due 2") == "OK 0"
    expect send("asha", "STATUS") == status
    expect ask_for_due() == march_reply

    restart_after(:kill)
    expect send("asha", "PENDING due hi") == "OK 1 hi 2 ready binu\n{Due.hi.march}"
    expect ask_for_due() == march_reply

    expect send("asha", "RELEASE due 2") == "OK 0 2"
    expect send("asha", "SHOW due ta") == "OK 1 ta 2 live binu\n{Due.ta.march}"
    expect ask_for_due() == march_reply
    expect ask_for_due("en") == "OK 1 en\nPay ₹1,50,000, by March"
  })
}

test "CARRY leaves a pending text alone, even if it's out of date" {
  with_due(() => {
    stage_the_comma()
    expect stage("asha", due_translation("hi", 2, hindi_with_comma)) == "OK 0 2"
    expect stage("asha", due_source("{march_with_comma}!")) == "OK 0 3"
    expect send("asha", "CARRY due 3") == "OK 0 ta"
    expect send("asha", "PENDING due hi") == "OK 1 hi 2 outdated asha\n{hindi_with_comma}"
    expect send("asha", "RELEASE due 3") == "ERR incomplete not ready: hi"
  })
}

test "CARRY needs an editor, and the revision of a pending edition that isn't overtaken" {
  with_due(() => {
    expect send("asha", "CARRY due 1") == "ERR missing there's no pending edition of due in tax"
    stage_the_comma()
    for (arguments, refusal) in [
      ("due", "bad write CARRY message revision"),
      ("due 2 hi", "bad write CARRY message revision"),
      ("due hi", "bad a revision is a whole number"),
      ("due 1", "changed the pending edition is now revision 2"),
    ] {
      expect send("asha", "CARRY {arguments}") == "ERR {refusal}"
    }

    expect send("reader", "SECTION tax\nCARRY due 2") == "OK 0 tax\nERR mode send EDIT first"

    expect stage("asha", "SOURCE card en\nCollect your card\n.") == "OK 0 3"
    expect send("asha", "CARRY card 3") == "OK 0"
    expect publish("asha", "SOURCE card en\nCollect your card today\n.") == "OK 0 4"
    expect send("asha", "CARRY card 3") == overtaken
    expect progress("PENDING") == "OK 2\ncard en 3 en:outdated\ndue en 2 en:ready"
  })
}

test "CARRY keeps its sender's draft, and takes what's published afterwards when it's sent again" {
  with_due(() => {
    stage_the_comma()
    prepare("asha", due_translation("bn", 1, bengali))
    expect send("asha", "CARRY due 2") == "OK 0 hi ta"
    expect send("asha", "PUBLISH") == "OK 0 1"
    expect publish("asha", due_translation("hi", 1, `₹{fee} भरें`)) == "OK 0 1"
    expect send("asha", "RELEASE due 2") == "ERR incomplete not ready: hi bn"
    expect send("asha", "CARRY due 2") == "OK 0 hi bn"
    expect send("asha", "PENDING due hi") == "OK 1 hi 2 ready asha\n" + `₹{fee} भरें`

    expect send("asha", "RELEASE due 2") == "OK 0 2"
    expect ask_for_due() == "OK 1 hi\n₹१,५०,००० भरें"
  })
}

test "the live original isn't carried, even if the pending one has another language" {
  with_due(() => {
    expect stage("asha", "SOURCE due hi fee:amount\n{Due.hi.march}\n.") == "OK 0 2"
    expect send("asha", "CARRY due 2") == "OK 0 ta"
    expect send("asha", "PENDING").starts_with("OK 1\ndue hi 2 en:missing hi:ready")
    expect send("asha", "RELEASE due 2") == "ERR incomplete not ready: en"
  })
}

test "CARRY doesn't bring back a translation that's marked, or is of an older original" {
  with_due(() => {
    expect publish("asha", due_source(Due.en.april)) == "OK 0 2"
    for tag in ["pa", "hi", "bn"] {
      expect publish("asha", due_translation(tag, 2, Due.hi.april)) == "OK 0 2"
    }

    expect send("asha", "OUTDATE due hi") == "OK 0"
    expect stage("asha", due_source("{Due.en.april}!")) == "OK 0 3"
    expect send("asha", "CARRY due 3") == "OK 0 bn pa"
    expect progress("PENDING") == "OK 1\ndue en 3 en:ready bn:ready pa:ready"
    expect send("asha", "RELEASE due 3") == "OK 0 3"
    for tag in ["hi", "ta"] {
      expect ask_for_due(tag) == "OK 1 en\nPay ₹1,50,000 by April!"
    }
  })
}

test "nothing is carried while the two originals have different placeholders" {
  with_due(() => {
    (placeholders, template) = each(
      ("who:name fee:amount", `{who}, pay ₹{fee}`),
      ("sum:amount", `Pay ₹{sum}`),
      ("", "Pay"),
      ("fee:count", `Pay {fee, plural, one {{fee} rupee} other {{fee} rupees}}`),
    )
    expect stage("asha", "SOURCE due en {placeholders}\n{template}\n.") == "OK 0 2"
    expect send("asha", "CARRY due 2") == "OK 0"
    expect progress("PENDING") == "OK 1\ndue en 2 en:ready"
    expect send("asha", "RELEASE due 2") == "ERR incomplete not ready: hi ta"

    expect stage("asha", due_source(Due.en.march)) == "OK 0 3"
    expect send("asha", "CARRY due 3") == "OK 0 hi ta"
  })
}

test "a translation isn't carried if a placeholder's kind differs, though their order may" {
  with_due(hindi: hindi_for_may, () => {
    expect stage("asha", "SOURCE due en fee:name\nPay ₹\{fee}\n.") == "OK 0 2"
    expect send("asha", "CARRY due 2") == "OK 0"
    expect send("asha", "RELEASE due 2") == "ERR incomplete not ready: hi ta"

    expect publish("asha", "SOURCE pair en a:name b:name\n\{a} \{b}\n.") == "OK 0 3"
    expect publish("asha", "TRANSLATE pair hi 3\n\{b} \{a}\n.") == "OK 0 3"
    expect stage("asha", "SOURCE pair en b:name a:name\n\{a}, \{b}\n.") == "OK 0 4"
    expect send("asha", "CARRY pair 4") == "OK 0 hi"

    expect stage("asha", "SOURCE pair en a:name b:amount\n\{a}, \{b}\n.") == "OK 0 5"
    expect send("asha", "CARRY pair 5") == "OK 0"
  })
}

// ## Dropping copies

test "a translation that's withdrawn after it was carried doesn't come back with the release" {
  with_due(hindi: hindi_for_may, () => {
    carry_the_comma()
    expect send("binu", "OUTDATE due hi") == "OK 0"
    restart_after(:kill)
    expect progress("PENDING") == all_but_hindi_ready
    expect outcome("asha", "PENDING due hi") == "ERR missing"
    expect send("asha", "CARRY due 2") == "OK 0"

    expect send("asha", each("RELEASE due 2", "RELEASE due 2 hi")) == "OK 0 2"
    expect ask_for_due() == "OK 1 en\nPay ₹1,50,000, by March"
    expect send("asha", "SHOW due hi") == "OK 1 hi 1 outdated binu\n{hindi_for_may}"
  })
}

test "a correction to a carried translation holds up the release, until it's carried too" {
  with_due(hindi: hindi_for_may, () => {
    carry_the_comma()
    restart_after(:kill)
    expect publish("asha", due_translation("ta", 1, Due.ta.march)) == "OK 0 1"
    expect publish("binu", due_translation("hi", 1, Due.hi.march)) == "OK 0 1"
    expect progress("PENDING") == all_but_hindi_ready
    expect send("asha", "RELEASE due 2") == "ERR incomplete not ready: hi"

    expect send("asha", "CARRY due 2") == "OK 0 hi"
    expect send("asha", "RELEASE due 2") == "OK 0 2"
    expect ask_for_due() == march_reply
  })
}

test "publishing an original drops no copy, and an overtaken one is dropped only by other words" {
  with_due(hindi: hindi_for_may, () => {
    carry_the_comma()
    expect publish("asha", "SOURCE due hi fee:amount\n{Due.hi.march}\n.") == "OK 0 3"
    expect publish("asha", due_source(`Pay ₹{fee} by 15 March`)) == "OK 0 4"
    expect publish("binu", due_translation("hi", 4, hindi_for_may)) == "OK 0 4"
    expect send("asha", "PENDING due hi") == "OK 1 hi 2 outdated binu\n{hindi_for_may}"

    expect publish("binu", due_translation("hi", 4, Due.hi.march)) == "OK 0 4"
    expect progress("PENDING") == "OK 1\ndue en 2 en:outdated ta:outdated"
  })
}

test "translations are carried again over a second small change, and a staged text is kept" {
  with_due(hindi: hindi_for_may, () => {
    carry_the_comma()
    expect stage("binu", due_translation("bn", 2, bengali)) == "OK 0 2"
    expect stage("asha", due_source(march_with_comma)) == "OK 0 2"
    expect progress("PENDING") == "OK 1\ndue en 2 en:ready hi:ready bn:ready ta:ready"

    expect stage("asha", due_source("{march_with_comma}!")) == "OK 0 3"
    expect send("asha", "PENDING").starts_with("OK 1\ndue en 3 en:ready hi:missing bn:outdated")
    expect send("asha", "CARRY due 3") == "OK 0 hi ta"
    expect send("asha", "PENDING due bn") == "OK 1 bn 2 outdated binu\n{bengali}"
    expect send("asha", "RELEASE due 3") == "OK 0 3"
    expect ask_for_due() == may_reply
  })
}

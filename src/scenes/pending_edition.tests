// Staging a pending edition, and releasing it.
import server/scenarios
import ./notices {
  april_reply, ask_for_due, bengali, Due, due_source, due_translation, march_reply, other_languages,
  stage_april, with_due,
}
import ./steps {
  outcome, overtaken, prepare, progress, publish, restart_after, send, sign_in, stage, with_server,
}

with scenarios

// ## STAGE and PENDING

test "a staged original is shown by PENDING, and the live edition stays as it was" {
  with_due(() => {
    status = send("asha", "STATUS")
    expect send("asha", "PENDING") == "OK 0"
    expect send("asha", "PENDING due") == "ERR missing there's no pending edition of due in tax"

    expect send("asha", "{due_source(Due.en.april)}\nSTAGE") == "OK 0\nERR mode send PREVIEW first"
    expect send("asha", "PREVIEW\nSTAGE now").ends_with("\nERR bad STAGE takes no arguments")
    expect send("asha", "STAGE\nSTAGE") == "OK 0 2\nERR mode there's no draft"

    others = other_languages.map(tag => "{tag}:missing").join(" ")
    expect send("binu", "PENDING") == "OK 1\ndue en 2 en:ready hi:missing {others}"
    expect send("binu", "PENDING due") == "OK 1 en 2 ready asha\n{Due.en.april}"
    expect send("binu", "PENDING due hi") == "ERR missing there's no translation into hi"
    expect send("binu", "SECTION rail\nPENDING") == "OK 0 rail\nOK 0"
    expect send("asha", "STATUS") == status
    expect ask_for_due() == march_reply
  })
}

test "a staged original takes a new revision, unless it's the one that's staged already" {
  with_due(() => {
    expect stage("asha", due_source(Due.en.march)) == "OK 0 2"
    expect stage("binu", due_source(Due.en.march)) == "OK 0 2"
    expect send("asha", "PENDING due") == "OK 1 en 2 ready asha\n{Due.en.march}"
    expect stage("binu", "SOURCE due hi\nभरें\n.") == "OK 0 3"
    expect progress("PENDING") == "OK 1\ndue hi 3 en:outdated hi:ready"
  })
}

test "a translation is checked against the edition that it names, and needs that one's command" {
  with_due(() => {
    source = "SOURCE due en who:name fee:amount\n" + `{who}, pay ₹{fee}` + "\n."
    expect stage("asha", source) == "OK 0 2"
    expect outcome("asha", due_translation("hi", 2, Due.hi.april)) == "ERR incomplete"
    expect send("asha", due_translation("hi", 2, `{who}, ₹{fee} भरें`)) == "OK 0"
    expect send("asha", "STAGE") == "ERR mode send PREVIEW first"
    expect send("asha", "PREVIEW").starts_with("OK 2 hi")
    expect send("asha", "PUBLISH") == "ERR mode this translates the pending edition, so send STAGE"
    expect send("asha", "STAGE") == "OK 0 2"

    expect stage("asha", due_translation("bn", 1, bengali))
      == "ERR mode this translates the live edition, so send PUBLISH"
    expect send("asha", "PUBLISH") == "OK 0 1"
    expect send("asha", "OUTDATE due ta") == "OK 0"
    expect progress("STATUS") == "OK 1\ndue en 1 en:live hi:live bn:live ta:outdated"
    expect progress("PENDING") == "OK 1\ndue en 2 en:ready hi:ready"

    expect send("asha", "RELEASE due 2") == "ERR incomplete not ready: bn"
    expect send("asha", "LIST") == "OK 1\ndue fee:amount"
    expect send("asha", "RELEASE due 2 bn") == "OK 0 2"
    expect send("asha", "LIST") == "OK 1\ndue who:name fee:amount"
  })
}

test "a different pending original outdates its translations, and those that are being drafted" {
  with_due(() => {
    stage_april([:hi])
    expect stage("asha", due_source(Due.en.april)) == "OK 0 2"
    expect progress("PENDING") == "OK 1\ndue en 2 en:ready hi:ready"

    prepare("binu", due_translation("ta", 2, Due.ta.april))
    expect stage("asha", due_source(`Pay ₹{fee} by May`)) == "OK 0 3"
    expect progress("PENDING") == "OK 1\ndue en 3 en:ready hi:outdated"
    for request in ["STAGE", "PUBLISH", due_translation("ta", 2, Due.ta.april)] {
      expect send("binu", request) == "ERR changed the original is now revision 3"
    }

    expect send("asha", "RELEASE due 3") == "ERR incomplete not ready: hi ta"
    expect send("asha", "RELEASE due 3 hi ta") == "OK 0 3"
    expect send("asha", "SHOW due hi") == "OK 1 hi 2 outdated asha\n{Due.hi.april}"
    expect ask_for_due() == "OK 1 en\nPay ₹1,50,000 by May"
  })
}

test "the live original's language may be a translation in the pending edition" {
  with_due(() => {
    expect stage("asha", "SOURCE due hi fee:amount\n{Due.hi.april}\n.") == "OK 0 2"
    expect outcome("asha", due_translation("hi", 2, Due.hi.april)) == "ERR bad"
    expect stage("asha", due_translation("en", 2, Due.en.april)) == "OK 0 2"
    expect progress("PENDING") == "OK 1\ndue hi 2 en:ready hi:ready"
    expect send("asha", "RELEASE due 2 ta") == "OK 0 2"
    expect progress("STATUS") == "OK 1\ndue hi 2 en:live hi:live ta:outdated"
  })
}

test "STATUS, SHOW and OUTDATE don't know a message that's only staged, but REMOVE does" {
  with_server(() => {
    sign_in("asha")
    expect stage("asha", due_source(Due.en.april)) == "OK 0 1"
    expect stage("asha", due_translation("hi", 1, Due.hi.april)) == "OK 0 1"
    expect send("asha", "STATUS\nLIST\nSECTIONS") == "OK 0\nOK 0\nOK 0"
    for request in ["SHOW due", "OUTDATE due hi", "MESSAGE due fee=1"] {
      expect send("asha", request) == "ERR missing there's no message due in tax"
    }

    expect send("asha", "REMOVE due\nPENDING") == "OK 0\nOK 0"
  })
}

test "a new message that's staged counts toward its section's limit, and readers don't see it" {
  set_time_limit(120s)
  with_due(() => {
    expect send("asha", "SECTION ration") == "OK 0 ration"
    expect stage("asha", "SOURCE card en\nCollect your card\n.") == "OK 0 2"
    expect send("asha", "STATUS") == "OK 0"
    expect send("reader", "SECTIONS") == "OK 1\ntax 1"
    expect outcome("reader", "SECTION ration") == "ERR missing"
    expect outcome("reader", "PENDING") == "ERR mode"

    // The first has both editions, and counts once.
    expect stage("asha", "SOURCE m0 en\nSoon\n.") == "OK 0 3"
    requests = List.filled_by(999, at => "SOURCE m{at} en\nText\n.\nPREVIEW\nPUBLISH")
    expect send("asha", requests.join("\n")).ends_with("\nOK 0 1002")
    prepare("asha", "SOURCE extra en\nText\n.")
    for command in ["STAGE", "PUBLISH"] {
      expect send("asha", command) == "ERR full a section may have at most 1000 messages"
    }

    expect stage("asha", "SOURCE m1 en\nSoon\n.") == "OK 0 1003"
    if each(true, false) {
      expect send("asha", "RELEASE card 2") == "OK 0 2"
    } else {
      expect publish("asha", "SOURCE card en\nCollect it now\n.") == "OK 0 1004"
    }

    expect send("second", "SECTIONS") == "OK 2\nration 1000\ntax 1"
  })
}

// ## Overtaking

test "an urgent correction goes out at once, and overtakes the pending edition" {
  with_due(() => {
    stage_april([:hi, :ta])
    prepare("binu", due_translation("bn", 2, bengali))
    expect publish("asha", due_source(`Pay ₹{fee} by 15 March`)) == "OK 0 3"
    expect ask_for_due() == "OK 1 en\nPay ₹1,50,000 by 15 March"
    expect progress("PENDING") == "OK 1\ndue en 2 en:outdated hi:outdated ta:outdated"
    expect send("asha", "PENDING due hi") == "OK 1 hi 2 outdated asha\n{Due.hi.april}"
    expect send("asha", due_translation("hi", 2, Due.hi.april)) == overtaken
    expect send("binu", "STAGE") == overtaken
    expect send("asha", "RELEASE due 2 hi ta") == overtaken

    expect stage("asha", due_source(Due.en.april)) == "OK 0 4"
    expect progress("PENDING") == "OK 1\ndue en 4 en:ready hi:outdated ta:outdated"
    expect send("asha", "RELEASE due 4") == "OK 0 4"
  })
}

test "a first original overtakes too, and the live edition can then be translated" {
  with_server(() => {
    sign_in("asha")
    expect stage("asha", due_source(Due.en.april)) == "OK 0 1"
    expect publish("asha", due_source(Due.en.april)) == "OK 0 2"
    expect publish("asha", due_translation("hi", 2, Due.hi.april)) == "OK 0 2"
    expect progress("PENDING") == "OK 1\ndue en 1 en:outdated"
    expect send("asha", "DISCARD due 1") == "OK 0"
  })
}

test "no other change to the live edition overtakes the pending one" {
  with_due(() => {
    stage_april([:hi])
    expect publish("asha", due_source(Due.en.march)) == "OK 0 1"
    expect publish("asha", due_translation("hi", 1, `₹{fee} भरें`)) == "OK 0 1"
    expect send("asha", "OUTDATE due hi") == "OK 0"
    expect progress("PENDING") == "OK 1\ndue en 2 en:ready hi:ready"
  })
}

// ## RELEASE

test "an edition is prepared in every language, survives a kill, and is released at once" {
  with_due(() => {
    status = send("asha", "STATUS")
    stage_april([])
    for due in [Due.hi, :ta] {
      expect stage("binu", due_translation(due.name, 2, due.april)) == "OK 0 2"
    }

    expect send("asha", "STATUS") == status
    expect ask_for_due() == march_reply

    restart_after(:kill)
    expect send("asha", "PENDING due hi") == "OK 1 hi 2 ready binu\n{Due.hi.april}"
    expect send("asha", "RELEASE due 2") == "OK 0 2"
    expect ask_for_due() == april_reply
    expect send("asha", "SHOW due hi") == "OK 1 hi 2 live binu\n{Due.hi.april}"
    expect send("asha", "PENDING") == "OK 0"
    expect outcome("asha", "PENDING due") == "ERR missing"
  })
}

test "a release takes a language off the portal only if it's named" {
  with_due(() => {
    stage_april([:hi])
    tamil = due_translation("ta", 2, Due.ta.april)
    prepare("binu", tamil)
    for (arguments, refusal) in [
      ("due", "bad write RELEASE message revision languages"),
      ("due ta", "bad a revision is a whole number"),
      ("fine 2", "missing there's no pending edition of fine in tax"),
      ("due 1 fr", "missing that language isn't in LANGUAGES"),
      ("due 2 fr", "missing that language isn't in LANGUAGES"),
      ("due 1", "changed the pending edition is now revision 2"),
      ("due 2", "incomplete not ready: ta"),
      ("due 2 bn", "incomplete not ready: ta"),
    ] {
      expect send("asha", "RELEASE {arguments}") == "ERR {refusal}"
      expect ask_for_due() == march_reply
    }

    expect send("asha", "RELEASE due 2 {each("ta", "hi ta en bn ta")}") == "OK 0 2"
    expect progress("STATUS") == "OK 1\ndue en 2 en:live hi:live ta:outdated"
    expect send("asha", "SHOW due ta") == "OK 1 ta 1 outdated binu\n{Due.ta.march}"
    expect ask_for_due("ta") == "OK 1 en\nPay ₹1,50,000 by April"

    for command in ["STAGE", "PUBLISH"] { expect outcome("binu", command) == "ERR changed" }
    expect publish("binu", tamil) == "OK 0 2"
  })
}

test "where both editions have a language, a release keeps the text with the greater revision" {
  with_due(() => {
    corrected = `१५ मार्च तक ₹{fee} भरें`
    stage_april([:hi, :ta])
    expect publish("asha", due_source(`Pay ₹{fee} by 15 March`)) == "OK 0 3"
    expect publish("binu", due_translation("hi", 3, corrected)) == "OK 0 3"
    expect stage("asha", due_source(`Pay ₹{fee} by 15 April`)) == "OK 0 4"

    expect send("asha", "RELEASE due 4") == "ERR incomplete not ready: hi"
    expect send("asha", "RELEASE due 4 hi") == "OK 0 4"
    expect send("asha", "SHOW due hi") == "OK 1 hi 3 outdated binu\n{corrected}"
    expect send("asha", "SHOW due ta") == "OK 1 ta 2 outdated asha\n{Due.ta.april}"
    expect ask_for_due() == "OK 1 en\nPay ₹1,50,000 by 15 April"
  })
}

// These tests run the real main on a simulated network, disk and clock.
import server/scenarios { checkpoint, close, run_command, send_sigterm, start }
import ./languages
import ./scenes/notices {
  all_but_hindi_ready, april_reply, ask_for_bills, ask_for_due, bengali, bills_in_english,
  bills_in_hindi, bills_reply_in_english, bills_reply_in_hindi, carry_the_comma, Due, due_source,
  due_translation, hindi_for_may, hindi_with_comma, march_reply, march_with_comma, may_reply,
  other_languages, stage_april, stage_the_comma, with_due, with_hindi,
}
import ./scenes/steps {
  ask_afresh, closes_with, languages_with_new_form, languages_without, outcome, overtaken, prepare,
  progress, publish, restart_after, restart_with_languages, send, sign_in, stage, with_server,
}

with scenarios

// ## Connections

test "a new server has no sections" {
  with_server(() => {
    expect send("reader", "SECTIONS") == "OK 0"
    expect closes_with("reader", "QUIT\r\nSECTIONS\n", "OK 0")
  })
}

test "the operator's languages replace the ones that are built in" {
  file = `[{"tag": "as", "name": "অসমীয়া", "numerals": "০১২৩৪৫৬৭৮৯", `
    + `"grouping": {"last": 3, "others": 3}, "plurals": {}}]`
  scenarios.run(
    main,
    settings: ["--listen", "127.0.0.1:8090", "--languages", "own.json"],
    files: [("own.json", file)],
    () => {
      expect send("reader", "LANGUAGES") == "OK 1\nas other ১,২৩৪,৫৬৭.৮৯ অসমীয়া"
    },
  )
}

test "the server doesn't start if the file of languages is missing or wrong" {
  scenarios.run(main, autostart: false, files: [("empty.json", "[]")], () => {
    file = each("missing.json", "empty.json")
    expect run_command("--listen 127.0.0.1:8090 --languages {file}").exit_code == 2
  })
}

test "the server starts only if each language's numerals are one set of digits" {
  mixed = languages.built_in.replace("0123456789", "0123৪56789")
  ascii = languages.built_in.replace("௦௧௨௩௪௫௬௭௮௯", "0123456789")
  scenarios.run(
    main,
    autostart: false,
    files: [("mixed.json", mixed), ("ascii.json", ascii)],
    () => {
      refused = run_command("--listen 127.0.0.1:8090 --languages mixed.json")
      expect refused.exit_code == 2 and refused.stderr.contains("en: its numerals")

      start(["--listen", "127.0.0.1:8090", "--languages", "ascii.json"])
      expect send("reader", "LANGUAGES").contains("\nta one,other 12,34,567.89 ")
    },
  )
}

test "a shutdown doesn't wait for an idle client" {
  with_server(() => {
    expect send("reader", each("SECTIONS", "SECTIONS\n")) == "OK 0"
    since = checkpoint()
    send_sigterm()
    expect since.exit_codes() == [0]
    expect checkpoint().at - since.at < 1000
  })
}

// ## Failures and restarts

test "if the operator gives a language a new plural form, a translation without it is skipped" {
  with_hindi(() => {
    restart_with_languages(languages_with_new_form())
    expect ask_afresh(ask_for_bills) == bills_reply_in_english
    expect send("asha", "STATUS").contains("en:live hi:incomplete")
  })
}

test "a language that the operator drops isn't shown, and its translations come back with it" {
  with_hindi(() => {
    restart_with_languages(languages_without("hi"))
    close("reader")
    expect send("reader", "SECTION tax\nPREFER hi").starts_with("OK 0 tax\nOK 0 en ne")
    expect send("reader", ask_for_bills) == bills_reply_in_english

    restart_with_languages(languages.built_in)
    expect ask_afresh(ask_for_bills) == bills_reply_in_hindi
  })
}

// ## Pending editions

test "a staged original is shown by PENDING, and the live edition stays as it was" {
  with_due(() => {
    status = send("asha", "STATUS")
    expect send("asha", "PENDING") == "OK 0"
    expect send("asha", "PENDING due") == "ERR missing there's no pending edition of due in tax"

    expect send("asha", "{due_source(Due.en.april)}\nSTAGE") == "OK 0\nERR mode send PREVIEW first"
    expect send("asha", "PREVIEW\nSTAGE now").ends_with("\nERR bad STAGE takes no arguments")
    expect send("asha", "STAGE\nSTAGE") == "OK 0 2\nERR mode there's no draft"

    others = other_languages.map(tag => "{tag}:missing").join(" ")
    expect send("binu", "PENDING") == "OK 1\ndue en 2 en:ready hi:missing {others}"
    expect send("binu", "PENDING due") == "OK 1 en 2 ready asha\n{Due.en.april}"
    expect send("binu", "PENDING due hi") == "ERR missing there's no translation into hi"
    expect send("binu", "SECTION rail\nPENDING") == "OK 0 rail\nOK 0"
    expect send("asha", "STATUS") == status
    expect ask_for_due() == march_reply
  })
}

test "a staged original takes a new revision, unless it's the one that's staged already" {
  with_due(() => {
    expect stage("asha", due_source(Due.en.march)) == "OK 0 2"
    expect stage("binu", due_source(Due.en.march)) == "OK 0 2"
    expect send("asha", "PENDING due") == "OK 1 en 2 ready asha\n{Due.en.march}"
    expect stage("binu", "SOURCE due hi\nभरें\n.") == "OK 0 3"
    expect progress("PENDING") == "OK 1\ndue hi 3 en:outdated hi:ready"
  })
}

test "a translation is checked against the edition that it names, and needs that one's command" {
  with_due(() => {
    source = "SOURCE due en who:name fee:amount\n" + `{who}, pay ₹{fee}` + "\n."
    expect stage("asha", source) == "OK 0 2"
    expect outcome("asha", due_translation("hi", 2, Due.hi.april)) == "ERR incomplete"
    expect send("asha", due_translation("hi", 2, `{who}, ₹{fee} भरें`)) == "OK 0"
    expect send("asha", "STAGE") == "ERR mode send PREVIEW first"
    expect send("asha", "PREVIEW").starts_with("OK 2 hi")
    expect send("asha", "PUBLISH") == "ERR mode this translates the pending edition, so send STAGE"
    expect send("asha", "STAGE") == "OK 0 2"

    expect stage("asha", due_translation("bn", 1, bengali))
      == "ERR mode this translates the live edition, so send PUBLISH"
    expect send("asha", "PUBLISH") == "OK 0 1"
    expect send("asha", "OUTDATE due ta") == "OK 0"
    expect progress("STATUS") == "OK 1\ndue en 1 en:live hi:live bn:live ta:outdated"
    expect progress("PENDING") == "OK 1\ndue en 2 en:ready hi:ready"

    expect send("asha", "RELEASE due 2") == "ERR incomplete not ready: bn"
    expect send("asha", "LIST") == "OK 1\ndue fee:amount"
    expect send("asha", "RELEASE due 2 bn") == "OK 0 2"
    expect send("asha", "LIST") == "OK 1\ndue who:name fee:amount"
  })
}

test "a different pending original outdates its translations, and those that are being drafted" {
  with_due(() => {
    stage_april([:hi])
    expect stage("asha", due_source(Due.en.april)) == "OK 0 2"
    expect progress("PENDING") == "OK 1\ndue en 2 en:ready hi:ready"

    prepare("binu", due_translation("ta", 2, Due.ta.april))
    expect stage("asha", due_source(`Pay ₹{fee} by May`)) == "OK 0 3"
    expect progress("PENDING") == "OK 1\ndue en 3 en:ready hi:outdated"
    for request in ["STAGE", "PUBLISH", due_translation("ta", 2, Due.ta.april)] {
      expect send("binu", request) == "ERR changed the original is now revision 3"
    }

    expect send("asha", "RELEASE due 3") == "ERR incomplete not ready: hi ta"
    expect send("asha", "RELEASE due 3 hi ta") == "OK 0 3"
    expect send("asha", "SHOW due hi") == "OK 1 hi 2 outdated asha\n{Due.hi.april}"
    expect ask_for_due() == "OK 1 en\nPay ₹1,50,000 by May"
  })
}

test "the live original's language may be a translation in the pending edition" {
  with_due(() => {
    expect stage("asha", "SOURCE due hi fee:amount\n{Due.hi.april}\n.") == "OK 0 2"
    expect outcome("asha", due_translation("hi", 2, Due.hi.april)) == "ERR bad"
    expect stage("asha", due_translation("en", 2, Due.en.april)) == "OK 0 2"
    expect progress("PENDING") == "OK 1\ndue hi 2 en:ready hi:ready"
    expect send("asha", "RELEASE due 2 ta") == "OK 0 2"
    expect progress("STATUS") == "OK 1\ndue hi 2 en:live hi:live ta:outdated"
  })
}

test "STATUS, SHOW and OUTDATE don't know a message that's only staged, but REMOVE does" {
  with_server(() => {
    sign_in("asha")
    expect stage("asha", due_source(Due.en.april)) == "OK 0 1"
    expect stage("asha", due_translation("hi", 1, Due.hi.april)) == "OK 0 1"
    expect send("asha", "STATUS\nLIST\nSECTIONS") == "OK 0\nOK 0\nOK 0"
    for request in ["SHOW due", "OUTDATE due hi", "MESSAGE due fee=1"] {
      expect send("asha", request) == "ERR missing there's no message due in tax"
    }

    expect send("asha", "REMOVE due\nPENDING") == "OK 0\nOK 0"
  })
}

test "an urgent correction goes out at once, and overtakes the pending edition" {
  with_due(() => {
    stage_april([:hi, :ta])
    prepare("binu", due_translation("bn", 2, bengali))
    expect publish("asha", due_source(`Pay ₹{fee} by 15 March`)) == "OK 0 3"
    expect ask_for_due() == "OK 1 en\nPay ₹1,50,000 by 15 March"
    expect progress("PENDING") == "OK 1\ndue en 2 en:outdated hi:outdated ta:outdated"
    expect send("asha", "PENDING due hi") == "OK 1 hi 2 outdated asha\n{Due.hi.april}"
    expect send("asha", due_translation("hi", 2, Due.hi.april)) == overtaken
    expect send("binu", "STAGE") == overtaken
    expect send("asha", "RELEASE due 2 hi ta") == overtaken

    expect stage("asha", due_source(Due.en.april)) == "OK 0 4"
    expect progress("PENDING") == "OK 1\ndue en 4 en:ready hi:outdated ta:outdated"
    expect send("asha", "RELEASE due 4") == "OK 0 4"
  })
}

test "a first original overtakes too, and the live edition can then be translated" {
  with_server(() => {
    sign_in("asha")
    expect stage("asha", due_source(Due.en.april)) == "OK 0 1"
    expect publish("asha", due_source(Due.en.april)) == "OK 0 2"
    expect publish("asha", due_translation("hi", 2, Due.hi.april)) == "OK 0 2"
    expect progress("PENDING") == "OK 1\ndue en 1 en:outdated"
    expect send("asha", "DISCARD due 1") == "OK 0"
  })
}

test "no other change to the live edition overtakes the pending one" {
  with_due(() => {
    stage_april([:hi])
    expect publish("asha", due_source(Due.en.march)) == "OK 0 1"
    expect publish("asha", due_translation("hi", 1, `₹{fee} भरें`)) == "OK 0 1"
    expect send("asha", "OUTDATE due hi") == "OK 0"
    expect progress("PENDING") == "OK 1\ndue en 2 en:ready hi:ready"
  })
}

// ## Releases

test "an edition is prepared in every language, survives a kill, and is released at once" {
  with_due(() => {
    status = send("asha", "STATUS")
    stage_april([])
    for due in [Due.hi, :ta] {
      expect stage("binu", due_translation(due.name, 2, due.april)) == "OK 0 2"
    }

    expect send("asha", "STATUS") == status
    expect ask_for_due() == march_reply

    restart_after(:kill)
    expect send("asha", "PENDING due hi") == "OK 1 hi 2 ready binu\n{Due.hi.april}"
    expect send("asha", "RELEASE due 2") == "OK 0 2"
    expect ask_for_due() == april_reply
    expect send("asha", "SHOW due hi") == "OK 1 hi 2 live binu\n{Due.hi.april}"
    expect send("asha", "PENDING") == "OK 0"
    expect outcome("asha", "PENDING due") == "ERR missing"
  })
}

test "a release takes a language off the portal only if it's named" {
  with_due(() => {
    stage_april([:hi])
    tamil = due_translation("ta", 2, Due.ta.april)
    prepare("binu", tamil)
    for (arguments, refusal) in [
      ("due", "bad write RELEASE message revision languages"),
      ("due ta", "bad a revision is a whole number"),
      ("fine 2", "missing there's no pending edition of fine in tax"),
      ("due 1 fr", "missing that language isn't in LANGUAGES"),
      ("due 2 fr", "missing that language isn't in LANGUAGES"),
      ("due 1", "changed the pending edition is now revision 2"),
      ("due 2", "incomplete not ready: ta"),
      ("due 2 bn", "incomplete not ready: ta"),
    ] {
      expect send("asha", "RELEASE {arguments}") == "ERR {refusal}"
      expect ask_for_due() == march_reply
    }

    expect send("asha", "RELEASE due 2 {each("ta", "hi ta en bn ta")}") == "OK 0 2"
    expect progress("STATUS") == "OK 1\ndue en 2 en:live hi:live ta:outdated"
    expect send("asha", "SHOW due ta") == "OK 1 ta 1 outdated binu\n{Due.ta.march}"
    expect ask_for_due("ta") == "OK 1 en\nPay ₹1,50,000 by April"

    for command in ["STAGE", "PUBLISH"] { expect outcome("binu", command) == "ERR changed" }
    expect publish("binu", tamil) == "OK 0 2"
  })
}

test "where both editions have a language, a release keeps the text with the greater revision" {
  with_due(() => {
    corrected = `१५ मार्च तक ₹{fee} भरें`
    stage_april([:hi, :ta])
    expect publish("asha", due_source(`Pay ₹{fee} by 15 March`)) == "OK 0 3"
    expect publish("binu", due_translation("hi", 3, corrected)) == "OK 0 3"
    expect stage("asha", due_source(`Pay ₹{fee} by 15 April`)) == "OK 0 4"

    expect send("asha", "RELEASE due 4") == "ERR incomplete not ready: hi"
    expect send("asha", "RELEASE due 4 hi") == "OK 0 4"
    expect send("asha", "SHOW due hi") == "OK 1 hi 3 outdated binu\n{corrected}"
    expect send("asha", "SHOW due ta") == "OK 1 ta 2 outdated asha\n{Due.ta.april}"
    expect ask_for_due() == "OK 1 en\nPay ₹1,50,000 by 15 April"
  })
}

test "a release goes by the languages and the plural forms that the operator has now" {
  with_due(() => {
    counting = `{n, plural, one {{n}} other {{n}}}`
    expect stage("asha", "SOURCE due hi n:count\n{counting}\n.") == "OK 0 2"
    expect stage("asha", due_translation("en", 2, counting)) == "OK 0 2"
    (file, reply) = each(
      (languages_without("hi"), "ERR incomplete not ready: hi ta"),
      (languages_with_new_form(), "ERR incomplete not ready: hi ta"),
      (languages_without("ta"), "OK 0 2"),
    )
    restart_with_languages(file)
    if file == languages_with_new_form() {
      expect progress("PENDING") == "OK 1\ndue hi 2 en:ready hi:incomplete"
      expect send("asha", "RELEASE due 2 hi ta") == "ERR incomplete not ready: hi"
    }

    expect send("asha", "RELEASE due 2") == reply
  })
}

test "a new message that's staged counts toward its section's limit, and readers don't see it" {
  set_time_limit(120s)
  with_due(() => {
    expect send("asha", "SECTION ration") == "OK 0 ration"
    expect stage("asha", "SOURCE card en\nCollect your card\n.") == "OK 0 2"
    expect send("asha", "STATUS") == "OK 0"
    expect send("reader", "SECTIONS") == "OK 1\ntax 1"
    expect outcome("reader", "SECTION ration") == "ERR missing"
    expect outcome("reader", "PENDING") == "ERR mode"

    // The first has both editions, and counts once.
    expect stage("asha", "SOURCE m0 en\nSoon\n.") == "OK 0 3"
    requests = List.filled_by(999, at => "SOURCE m{at} en\nText\n.\nPREVIEW\nPUBLISH")
    expect send("asha", requests.join("\n")).ends_with("\nOK 0 1002")
    prepare("asha", "SOURCE extra en\nText\n.")
    for command in ["STAGE", "PUBLISH"] {
      expect send("asha", command) == "ERR full a section may have at most 1000 messages"
    }

    expect stage("asha", "SOURCE m1 en\nSoon\n.") == "OK 0 1003"
    if each(true, false) {
      expect send("asha", "RELEASE card 2") == "OK 0 2"
    } else {
      expect publish("asha", "SOURCE card en\nCollect it now\n.") == "OK 0 1004"
    }

    expect send("second", "SECTIONS") == "OK 2\nration 1000\ntax 1"
  })
}

// ## Carrying translations

test "translations are carried over a comma, survive a kill, and never leave the portal" {
  with_due(() => {
    stage_the_comma()
    status = send("asha", "STATUS")
    expect ask_for_due() == march_reply
    expect send("asha", "CARRY due 2") == "OK 0 hi ta"
    expect send("asha", "CARRY due 2") == "OK 0"
    expect send("asha", "STATUS") == status
    expect ask_for_due() == march_reply

    restart_after(:kill)
    expect send("asha", "PENDING due hi") == "OK 1 hi 2 ready binu\n{Due.hi.march}"
    expect ask_for_due() == march_reply

    expect send("asha", "RELEASE due 2") == "OK 0 2"
    expect send("asha", "SHOW due ta") == "OK 1 ta 2 live binu\n{Due.ta.march}"
    expect ask_for_due() == march_reply
    expect ask_for_due("en") == "OK 1 en\nPay ₹1,50,000, by March"
  })
}

test "CARRY leaves a pending text alone, even if it's out of date" {
  with_due(() => {
    stage_the_comma()
    expect stage("asha", due_translation("hi", 2, hindi_with_comma)) == "OK 0 2"
    expect stage("asha", due_source("{march_with_comma}!")) == "OK 0 3"
    expect send("asha", "CARRY due 3") == "OK 0 ta"
    expect send("asha", "PENDING due hi") == "OK 1 hi 2 outdated asha\n{hindi_with_comma}"
    expect send("asha", "RELEASE due 3") == "ERR incomplete not ready: hi"
  })
}

test "CARRY needs an editor, and the revision of a pending edition that isn't overtaken" {
  with_due(() => {
    expect send("asha", "CARRY due 1") == "ERR missing there's no pending edition of due in tax"
    stage_the_comma()
    for (arguments, refusal) in [
      ("due", "bad write CARRY message revision"),
      ("due 2 hi", "bad write CARRY message revision"),
      ("due hi", "bad a revision is a whole number"),
      ("due 1", "changed the pending edition is now revision 2"),
    ] {
      expect send("asha", "CARRY {arguments}") == "ERR {refusal}"
    }

    expect send("reader", "SECTION tax\nCARRY due 2") == "OK 0 tax\nERR mode send EDIT first"

    expect stage("asha", "SOURCE card en\nCollect your card\n.") == "OK 0 3"
    expect send("asha", "CARRY card 3") == "OK 0"
    expect publish("asha", "SOURCE card en\nCollect your card today\n.") == "OK 0 4"
    expect send("asha", "CARRY card 3") == overtaken
    expect progress("PENDING") == "OK 2\ncard en 3 en:outdated\ndue en 2 en:ready"
  })
}

test "CARRY keeps its sender's draft, and takes what's published afterwards when it's sent again" {
  with_due(() => {
    stage_the_comma()
    prepare("asha", due_translation("bn", 1, bengali))
    expect send("asha", "CARRY due 2") == "OK 0 hi ta"
    expect send("asha", "PUBLISH") == "OK 0 1"
    expect publish("asha", due_translation("hi", 1, `₹{fee} भरें`)) == "OK 0 1"
    expect send("asha", "RELEASE due 2") == "ERR incomplete not ready: hi bn"
    expect send("asha", "CARRY due 2") == "OK 0 hi bn"
    expect send("asha", "PENDING due hi") == "OK 1 hi 2 ready asha\n" + `₹{fee} भरें`

    expect send("asha", "RELEASE due 2") == "OK 0 2"
    expect ask_for_due() == "OK 1 hi\n₹१,५०,००० भरें"
  })
}

test "the live original isn't carried, even if the pending one has another language" {
  with_due(() => {
    expect stage("asha", "SOURCE due hi fee:amount\n{Due.hi.march}\n.") == "OK 0 2"
    expect send("asha", "CARRY due 2") == "OK 0 ta"
    expect send("asha", "PENDING").starts_with("OK 1\ndue hi 2 en:missing hi:ready")
    expect send("asha", "RELEASE due 2") == "ERR incomplete not ready: en"
  })
}

test "CARRY doesn't bring back a translation that's marked, or is of an older original" {
  with_due(() => {
    expect publish("asha", due_source(Due.en.april)) == "OK 0 2"
    for tag in ["pa", "hi", "bn"] {
      expect publish("asha", due_translation(tag, 2, Due.hi.april)) == "OK 0 2"
    }

    expect send("asha", "OUTDATE due hi") == "OK 0"
    expect stage("asha", due_source("{Due.en.april}!")) == "OK 0 3"
    expect send("asha", "CARRY due 3") == "OK 0 bn pa"
    expect progress("PENDING") == "OK 1\ndue en 3 en:ready bn:ready pa:ready"
    expect send("asha", "RELEASE due 3") == "OK 0 3"
    for tag in ["hi", "ta"] {
      expect ask_for_due(tag) == "OK 1 en\nPay ₹1,50,000 by April!"
    }
  })
}

test "a translation is carried only if it's complete for the pending original's placeholders" {
  with_due(() => {
    (placeholders, template) = each(
      ("who:name fee:amount", `{who}, pay ₹{fee}`),
      ("sum:amount", `Pay ₹{sum}`),
      ("", "Pay"),
      ("fee:count", `Pay {fee, plural, one {{fee} rupee} other {{fee} rupees}}`),
    )
    expect stage("asha", "SOURCE due en {placeholders}\n{template}\n.") == "OK 0 2"
    expect send("asha", "CARRY due 2") == "OK 0"
    expect progress("PENDING") == "OK 1\ndue en 2 en:ready"
    expect send("asha", "RELEASE due 2") == "ERR incomplete not ready: hi ta"

    expect stage("asha", due_source(Due.en.march)) == "OK 0 3"
    expect send("asha", "CARRY due 3") == "OK 0 hi ta"
  })
}

test "a translation isn't carried if a placeholder's kind differs, though their order may" {
  with_due(hindi: hindi_for_may, () => {
    expect stage("asha", "SOURCE due en fee:name\nPay ₹\{fee}\n.") == "OK 0 2"
    expect send("asha", "CARRY due 2") == "OK 0"
    expect send("asha", "RELEASE due 2") == "ERR incomplete not ready: hi ta"

    expect publish("asha", "SOURCE pair en a:name b:name\n\{a} \{b}\n.") == "OK 0 3"
    expect publish("asha", "TRANSLATE pair hi 3\n\{b} \{a}\n.") == "OK 0 3"
    expect stage("asha", "SOURCE pair en b:name a:name\n\{a}, \{b}\n.") == "OK 0 4"
    expect send("asha", "CARRY pair 4") == "OK 0 hi"

    expect stage("asha", "SOURCE pair en a:name b:amount\n\{a}, \{b}\n.") == "OK 0 5"
    expect send("asha", "CARRY pair 5") == "OK 0"
  })
}

test "CARRY goes by the languages and the plural forms that the operator has now" {
  with_hindi(() => {
    expect publish("binu", "TRANSLATE bills ta 1\n{bills_in_hindi}\n.") == "OK 0 1"
    reordered = "SOURCE bills en fee:amount n:count who:name\n{bills_in_english}\n."
    expect stage("asha", reordered) == "OK 0 2"
    restart_with_languages(each(languages_without("hi"), languages_with_new_form()))
    expect send("asha", "CARRY bills 2") == "OK 0 ta"

    restart_with_languages(languages.built_in)
    expect send("asha", "CARRY bills 2") == "OK 0 hi"
  })
}

// ## Dropping copies

test "a translation that's withdrawn after it was carried doesn't come back with the release" {
  with_due(hindi: hindi_for_may, () => {
    carry_the_comma()
    expect send("binu", "OUTDATE due hi") == "OK 0"
    restart_after(:kill)
    expect progress("PENDING") == all_but_hindi_ready
    expect outcome("asha", "PENDING due hi") == "ERR missing"
    expect send("asha", "CARRY due 2") == "OK 0"

    expect send("asha", each("RELEASE due 2", "RELEASE due 2 hi")) == "OK 0 2"
    expect ask_for_due() == "OK 1 en\nPay ₹1,50,000, by March"
    expect send("asha", "SHOW due hi") == "OK 1 hi 1 outdated binu\n{hindi_for_may}"
  })
}

test "a correction to a carried translation holds up the release, until it's carried too" {
  with_due(hindi: hindi_for_may, () => {
    carry_the_comma()
    restart_after(:kill)
    expect publish("asha", due_translation("ta", 1, Due.ta.march)) == "OK 0 1"
    expect publish("binu", due_translation("hi", 1, Due.hi.march)) == "OK 0 1"
    expect progress("PENDING") == all_but_hindi_ready
    expect send("asha", "RELEASE due 2") == "ERR incomplete not ready: hi"

    expect send("asha", "CARRY due 2") == "OK 0 hi"
    expect send("asha", "RELEASE due 2") == "OK 0 2"
    expect ask_for_due() == march_reply
  })
}

test "translations are carried again over a second small change, and a staged text is kept" {
  with_due(hindi: hindi_for_may, () => {
    carry_the_comma()
    expect stage("binu", due_translation("bn", 2, bengali)) == "OK 0 2"
    expect stage("asha", due_source(march_with_comma)) == "OK 0 2"
    expect progress("PENDING") == "OK 1\ndue en 2 en:ready hi:ready bn:ready ta:ready"

    expect stage("asha", due_source("{march_with_comma}!")) == "OK 0 3"
    expect send("asha", "PENDING").starts_with("OK 1\ndue en 3 en:ready hi:missing bn:outdated")
    expect send("asha", "CARRY due 3") == "OK 0 hi ta"
    expect send("asha", "PENDING due bn") == "OK 1 bn 2 outdated binu\n{bengali}"
    expect send("asha", "RELEASE due 3") == "OK 0 3"
    expect ask_for_due() == may_reply
  })
}

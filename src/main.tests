// Starting and stopping the server, and the operator's settings. These run the real main, as do the
// scenes in scenes/, which has a file for each other subject.
import server/scenarios { checkpoint, close, run_command, send_sigterm, start }
import ./languages
import ./scenes/notices {
  ask_for_bills, bills_in_english, bills_in_hindi, bills_reply_in_english, bills_reply_in_hindi,
  due_translation, with_due, with_hindi,
}
import ./scenes/steps {
  ask_afresh, closes_with, languages_with_new_form, languages_without, progress, publish,
  restart_with_languages, send, stage, with_server,
}

with scenarios

test "a new server has no sections" {
  with_server(() => {
    expect send("reader", "SECTIONS") == "OK 0"
    expect closes_with("reader", "QUIT\r\nSECTIONS\n", "OK 0")
  })
}

test "a shutdown doesn't wait for an idle client" {
  with_server(() => {
    expect send("reader", each("SECTIONS", "SECTIONS\n")) == "OK 0"
    since = checkpoint()
    send_sigterm()
    expect since.exit_codes() == [0]
    expect checkpoint().at - since.at < 1000
  })
}

// ## The operator's languages

test "the operator's languages replace the ones that are built in" {
  file = `[{"tag": "as", "name": "অসমীয়া", "numerals": "০১২৩৪৫৬৭৮৯", `
    + `"grouping": {"last": 3, "others": 3}, "plurals": {}}]`
  scenarios.run(
    main,
    settings: ["--listen", "127.0.0.1:8090", "--languages", "own.json"],
    files: [("own.json", file)],
    () => {
      expect send("reader", "LANGUAGES") == "OK 1\nas other ১,২৩৪,৫৬৭.৮৯ অসমীয়া"
    },
  )
}

test "the server doesn't start if the file of languages is missing or wrong" {
  scenarios.run(main, autostart: false, files: [("empty.json", "[]")], () => {
    file = each("missing.json", "empty.json")
    expect run_command("--listen 127.0.0.1:8090 --languages {file}").exit_code == 2
  })
}

test "the server starts only if each language's numerals are one set of digits" {
  mixed = languages.built_in.replace("0123456789", "0123৪56789")
  ascii = languages.built_in.replace("௦௧௨௩௪௫௬௭௮௯", "0123456789")
  scenarios.run(
    main,
    autostart: false,
    files: [("mixed.json", mixed), ("ascii.json", ascii)],
    () => {
      refused = run_command("--listen 127.0.0.1:8090 --languages mixed.json")
      expect refused.exit_code == 2 and refused.stderr.contains("en: its numerals")

      start(["--listen", "127.0.0.1:8090", "--languages", "ascii.json"])
      expect send("reader", "LANGUAGES").contains("\nta one,other 12,34,567.89 ")
    },
  )
}

test "if the operator gives a language a new plural form, a translation without it is skipped" {
  with_hindi(() => {
    restart_with_languages(languages_with_new_form())
    expect ask_afresh(ask_for_bills) == bills_reply_in_english
    expect send("asha", "STATUS").contains("en:live hi:incomplete")
  })
}

test "a language that the operator drops isn't shown, and its translations come back with it" {
  with_hindi(() => {
    restart_with_languages(languages_without("hi"))
    close("reader")
    expect send("reader", "SECTION tax\nPREFER hi").starts_with("OK 0 tax\nOK 0 en ne")
    expect send("reader", ask_for_bills) == bills_reply_in_english

    restart_with_languages(languages.built_in)
    expect ask_afresh(ask_for_bills) == bills_reply_in_hindi
  })
}

test "a release goes by the languages and the plural forms that the operator has now" {
  with_due(() => {
    counting = `{n, plural, one {{n}} other {{n}}}`
    expect stage("asha", "SOURCE due hi n:count\n{counting}\n.") == "OK 0 2"
    expect stage("asha", due_translation("en", 2, counting)) == "OK 0 2"
    (file, reply) = each(
      (languages_without("hi"), "ERR incomplete not ready: hi ta"),
      (languages_with_new_form(), "ERR incomplete not ready: hi ta"),
      (languages_without("ta"), "OK 0 2"),
    )
    restart_with_languages(file)
    if file == languages_with_new_form() {
      expect progress("PENDING") == "OK 1\ndue hi 2 en:ready hi:incomplete"
      expect send("asha", "RELEASE due 2 hi ta") == "ERR incomplete not ready: hi"
    }

    expect send("asha", "RELEASE due 2") == reply
  })
}

test "CARRY goes by the languages and the plural forms that the operator has now" {
  with_hindi(() => {
    expect publish("binu", "TRANSLATE bills ta 1\n{bills_in_hindi}\n.") == "OK 0 1"
    reordered = "SOURCE bills en fee:amount n:count who:name\n{bills_in_english}\n."
    expect stage("asha", reordered) == "OK 0 2"
    restart_with_languages(each(languages_without("hi"), languages_with_new_form()))
    expect send("asha", "CARRY bills 2") == "OK 0 ta"

    restart_with_languages(languages.built_in)
    expect send("asha", "CARRY bills 2") == "OK 0 hi"
  })
}

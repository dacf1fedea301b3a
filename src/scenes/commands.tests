// What the editors' commands share: the order in which a request is checked, and the log.
import server/scenarios { checkpoint }
import ./notices {
  carry_the_comma, Due, due_source, hindi_for_may, march_with_comma, publish_march, with_due,
}
import ./steps { outcome, prepare, send, sign_in_both, stage, with_server }

with scenarios

test "a request is refused for the first thing that's wrong, and its sender keeps their draft" {
  with_due(hindi: hindi_for_may, () => {
    for request in ["CARRY Due x", "DISCARD Due x", "RELEASE Due x fr", "OUTDATE Due fr"] {
      expect send("asha", request).starts_with("ERR bad a name is")
    }

    expect send("asha", "RELEASE due x fr") == "ERR bad a revision is a whole number"
    expect send("asha", "DISCARD due 2 hi") == "ERR bad write DISCARD message revision"

    prepare("asha", due_source(march_with_comma))
    expect outcome("asha", "SECTION Tax") == "ERR bad"
    expect send("asha", "CARRY Due x") == "ERR mode send SECTION first"
    expect send("asha", "STAGE") == "OK 0 2"
  })
}

test "the log has a line for each change, with its editor" {
  with_server(() => {
    since = checkpoint()
    sign_in_both()
    publish_march(hindi_for_may)
    carry_the_comma()
    expect send("binu", "OUTDATE due hi") == "OK 0"
    expect send("asha", "RELEASE due 2") == "OK 0 2"
    expect stage("asha", due_source(march_with_comma)) == "OK 0 3"
    expect send("asha", "DISCARD due 3\nREMOVE due") == "OK 0\nOK 0"

    expect since.log_lines().filter(line => line.contains("tax due")).join("\n") == """
      "asha" published tax due in en
      "binu" published tax due in ta
      "binu" published tax due in hi
      "asha" staged tax due in en
      "asha" carried ["hi", "ta"] into revision 2 of tax due
      "binu" marked tax due in hi as out of date
      "asha" released revision 2 of tax due
      "asha" staged tax due in en
      "asha" discarded revision 3 of tax due
      "asha" removed tax due
      """
  })
}

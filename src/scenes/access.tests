// Who may edit, and what everyone else can learn.
import server/scenarios
import ../main
import ./notices {
  ask_for_bills, bills_reply_in_hindi, hindi_translation, revised_source, with_bills, with_hindi,
}
import ./steps { closes_with, prepare, publish, send, sign_in, with_server }

with scenarios

test "only an editor's token opens editing mode, and DONE closes it" {
  with_server(() => {
    request = each("EDIT", "EDIT asha", "EDIT token-of-editor-ash")
    expect closes_with("stranger", "{request}\nDONE\n", "ERR denied that isn't an editor's token")

    sign_in("asha")
    expect send("reader", "DONE") == "ERR mode send EDIT first"
    expect send("asha", "DONE\nDONE") == "OK 0\nERR mode send EDIT first"
    expect send("asha", "SECTION tax") == "ERR missing there's no section tax"
  })
}

test "nobody can edit if there are no tokens" {
  scenarios.run(main.main, settings: ["--listen", "127.0.0.1:8090"], () => {
    expect closes_with("stranger", "EDIT \n", "ERR denied that isn't an editor's token")
  })
}

test "a reader can use none of the editors' commands" {
  with_hindi(() => {
    for request in [
      "STATUS",
      "SHOW bills",
      revised_source,
      hindi_translation,
      "PREVIEW",
      "PUBLISH",
      "STAGE",
      "PENDING",
      "PENDING bills",
      "CARRY bills 2",
      "RELEASE bills 2",
      "DISCARD bills 2",
      "OUTDATE bills hi",
      "REMOVE bills",
      "DONE",
    ] {
      expect send("reader", request) == "ERR mode send EDIT first"
    }

    expect send("reader", ask_for_bills) == bills_reply_in_hindi
  })
}

// ## What a reader can tell

// The replies to every command, for a new client who wants Hindi and has no token.
fn strangers_view(connection: Str) -> List<Text> {
  requests: List<Str> = [
    "LANGUAGES",
    "SECTIONS",
    "SECTION rail",
    "SECTION tax",
    "LIST",
    "PREFER hi",
    ask_for_bills,
    "MESSAGE bills",
    "MESSAGE fines",
    "ISOLATE on",
    ask_for_bills,
    "PREFER hi, *;q=0",
    ask_for_bills,
    "STATUS",
    "SHOW bills hi",
    revised_source,
    hindi_translation,
    "PREVIEW",
    "PUBLISH",
    "STAGE",
    "PENDING",
    "CARRY bills 2",
    "RELEASE bills 2",
    "DISCARD bills 2",
    "OUTDATE bills hi",
    "REMOVE bills",
    "DONE",
    "EDIT token-of-editor-nobody",
  ]
  requests.map(request => send(connection, request))
}

test "a reader can't tell that there's a draft or a hidden translation, and is never sent a token" {
  with_bills(() => {
    before = strangers_view("first")
    expect not before.any(
      reply => reply.is_empty() or reply.contains("asha") or reply.contains("binu")
    )

    expect publish("binu", hindi_translation) == "OK 0 1"
    expect send("asha", "OUTDATE bills hi") == "OK 0"
    prepare("asha", revised_source)
    expect send("binu", "SECTION {each("tax", "rail")}").starts_with("OK 0 ")
    prepare("binu", "SOURCE fines en\nNot announced yet\n.")
    expect strangers_view("second") == before
  })
}

test "until it's released, a reader can't tell that anything was done to an edition" {
  with_hindi(() => {
    before = strangers_view("first")
    for at, (request, reply) in [
      ("SOURCE bills ta\nவணக்கம்\n.\nPREVIEW\nSTAGE", "OK 0 2"),
      ("TRANSLATE bills hi 2\nनमस्ते\n.\nPREVIEW\nSTAGE", "OK 0 2"),
      ("RELEASE bills 2", "ERR incomplete not ready: en"),
      ("DISCARD bills 2", "OK 0"),
      ("SOURCE fines en\nNot announced yet\n.\nPREVIEW\nSTAGE", "OK 0 3"),
      ("SECTION rail\nSOURCE fares en\nNot announced yet\n.\nPREVIEW\nSTAGE", "OK 0 4"),
      ("SECTION tax\n{revised_source}\nPREVIEW\nSTAGE", "OK 0 5"),
      ("CARRY bills 5", "OK 0 hi"),
    ] {
      expect send("asha", request).ends_with(reply)
      expect strangers_view("stranger-{at}") == before
    }
  })
}

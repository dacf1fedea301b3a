// These tests run the real main on a simulated network, disk and clock.
import server/scenarios { checkpoint, run_command, send_sigterm, wait, write_bytes }

with scenarios

const editors = "EDITORS=asha:token-of-editor-asha,ravi:token-of-editor-ravi"

fn with_server(scenario: fn()) {
  scenarios.run(main, settings: ["--listen", "127.0.0.1:8090", editors], scenario)
}

// Sends a request on the named connection, which stays open. Returns the reply without its last
// line ending, which is empty if there wasn't one.
fn send(connection: Str, request: Str) -> Text {
  write_bytes(connection, "{request}\n", 10s).bytes().utf8_lossy().trim_suffix("\n")
}

// Returns whether the request gets this reply, and the server then closes the connection.
fn closes_with(connection: Str, request: [u8], expected: Str) -> Bool {
  reply = write_bytes(connection, request, 10s)
  reply.bytes() == "{expected}\n" and reply.is_closed()
}

// Opens a connection with the editor's name, in editing mode and in the section "tax".
fn sign_in(editor: Str) {
  expect send(editor, "EDIT token-of-editor-{editor}\nSECTION tax") == "OK 0 {editor}\nOK 0 tax"
}

// ## Connections

test "a new server has no sections" {
  with_server(() => {
    expect send("reader", "SECTIONS") == "OK 0"
    expect closes_with("reader", "QUIT\r\nSECTIONS\n", "OK 0")
  })
}

test "the operator's languages replace the ones that are built in" {
  file = `[{"tag": "as", "name": "অসমীয়া", "numerals": "০১২৩৪৫৬৭৮৯", `
    + `"grouping": {"last": 3, "others": 3}, "plurals": {}}]`
  scenarios.run(
    main,
    settings: ["--listen", "127.0.0.1:8090", "--languages", "own.json"],
    files: [("own.json", file)],
    () => {
      expect send("reader", "LANGUAGES") == "OK 1\nas other ১,২৩৪,৫৬৭.৮৯ অসমীয়া"
    },
  )
}

test "the server doesn't start if the file of languages is missing or wrong" {
  scenarios.run(main, autostart: false, files: [("empty.json", "[]")], () => {
    file = each("missing.json", "empty.json")
    expect run_command("--listen 127.0.0.1:8090 --languages {file}").exit_code == 2
  })
}

test "PREFER replies with the order that languages will be tried in" {
  with_server(() => {
    expect send("reader", "PREFER ta-IN, hi;q=0.8") == "OK 0 ta hi en bn mr te gu ur kn or ml pa"
    expect send("reader", "PREFER ur, *;q=0") == "OK 0 ur"
    expect send("reader", "PREFER fr, *;q=0") == "ERR bad that refuses every language"
    expect send("reader", "PREFER ta hi") == "ERR bad write a list such as ta-IN, hi;q=0.8, *;q=0"
  })
}

test "a line that isn't a command closes the connection, and the lines after it aren't run" {
  with_server(() => {
    expect closes_with("a", "HELLO\nSECTIONS\n", "ERR unknown there's no such command")
    expect closes_with("b", [0xff, '\n'], "ERR unknown a request has to be UTF-8")
    expect closes_with("c", "x".repeat(20_000), "ERR too_long a line may have at most 16384 bytes")
  })
}

test "a shutdown doesn't wait for an idle client" {
  with_server(() => {
    expect send("reader", "SECTIONS") == "OK 0"
    since = checkpoint()
    send_sigterm()
    expect since.exit_codes() == [0]
    expect checkpoint().at - since.at < 1000
  })
}

// ## Editing mode

test "only an editor's token opens editing mode, and DONE closes it" {
  with_server(() => {
    request = each("EDIT", "EDIT asha", "EDIT token-of-editor-ash")
    expect closes_with("stranger", "{request}\nDONE\n", "ERR denied that isn't an editor's token")

    sign_in("asha")
    expect send("reader", "DONE") == "ERR mode send EDIT first"
    expect send("asha", "DONE\nDONE") == "OK 0\nERR mode send EDIT first"
    expect send("asha", "SECTION tax") == "ERR missing there's no section tax"
  })
}

test "nobody can edit if there are no tokens" {
  scenarios.run(main, settings: ["--listen", "127.0.0.1:8090"], () => {
    expect closes_with("stranger", "EDIT \n", "ERR denied that isn't an editor's token")
  })
}

test "an editor may be silent for longer than a reader" {
  with_server(() => {
    sign_in("asha")
    expect send("reader", "SECTIONS") == "OK 0"
    wait(30m)
    expect write_bytes("reader", "", 1s).is_closed()
    expect send("asha", "SECTIONS") == "OK 0"
  })
}

// The steps that scenes share. A scene runs the real main on a simulated network, disk and clock.
import server/scenarios { close, kill, power_loss, send_sigterm, start, write_bytes, write_file }
import ../languages
import ../main

// ## Running the server

const settings: [Str; 3] = [
  "--listen",
  "127.0.0.1:8090",
  "EDITORS=asha:token-of-editor-asha,binu:token-of-editor-binu",
]

pub fn with_server(scenario: fn()) { scenarios.run(main.main, settings: settings, scenario) }

// Starts the server on a folder of data that was saved earlier, and signs in both editors.
pub fn with_saved_data(files: [(Str, [u8])], scenario: fn()) {
  scenarios.run(main.main, autostart: false, settings: settings, () => {
    for (name, contents) in files { write_file("data/{name}", contents) }
    start([])
    sign_in_both()
    scenario()
  })
}

pub type Stop = sigterm | kill | power_failure

// Stops the server, starts it as it was last started, and reconnects the editors.
pub fn restart_after(stop: Stop) {
  match stop {
    :sigterm => send_sigterm()
    :kill => kill()
    :power_failure => power_loss()
  }

  start([])
  reconnect_editors()
}

// Restarts the server with this file of languages, and reconnects the editors.
pub fn restart_with_languages(file: [u8]) {
  write_file("own.json", file)
  start(["--listen", "127.0.0.1:8090", "--languages", "own.json"])
  reconnect_editors()
}

// The languages that are built in, with Nepali's tag in place of this one.
pub fn languages_without(tag: Str) -> List<u8> { languages.built_in.replace("\"{tag}\"", `"ne"`) }

// The languages that are built in, where Hindi and those with its rule gain the plural form `two`.
pub fn languages_with_new_form() -> List<u8> {
  languages.built_in.replace(`"one": "n = 0..1"`, `"one": "n = 0..1", "two": "n = 2"`)
}

// ## Requests

// Sends a request on the named connection, which stays open. Returns the reply without its last
// line ending, which is empty if there wasn't one.
pub fn send(connection: Str, request: Str) -> Text {
  write_bytes(connection, "{request}\n", 10s).bytes().utf8_lossy().trim_suffix("\n")
}

// Sends a request, and returns the reply without a refusal's explanation.
pub fn outcome(connection: Str, request: Str) -> Text {
  reply = send(connection, request)
  if reply.starts_with("ERR ") { reply.words().list()[..2].join(" ") } else { reply }
}

// Returns whether the request gets this reply, and the server then closes the connection.
pub fn closes_with(connection: Str, request: [u8], expected: Str) -> Bool {
  reply = write_bytes(connection, request, 10s)
  reply.bytes() == "{expected}\n" and reply.is_closed()
}

// Sends a request in the section "tax", as a new reader who prefers that language.
pub fn ask_afresh(request: Str, preferred: Str = "hi") -> Text {
  second = if preferred == "en" { "hi" } else { "en" }
  expect send("newcomer", "SECTION tax\nPREFER {preferred}")
    .starts_with("OK 0 tax\nOK 0 {preferred} {second}")
  reply = send("newcomer", request)
  close("newcomer")
  reply
}

// ## Editors

pub const original_changed = "ERR changed the original has changed since you sent this draft"
pub const translation_changed = "ERR changed the translation has changed since you sent this draft"

pub const overtaken =
  "ERR changed an original has been published since, so stage the original again"

// Opens a connection with the editor's name, in editing mode and in the section "tax".
pub fn sign_in(editor: Str) {
  expect send(editor, "EDIT token-of-editor-{editor}\nSECTION tax") == "OK 0 {editor}\nOK 0 tax"
}

pub fn sign_in_both() {
  for editor in ["asha", "binu"] { sign_in(editor) }
}

pub fn reconnect_editors() {
  for editor in ["asha", "binu"] { close(editor) }
  sign_in_both()
}

// Sends a draft and asks for its examples.
pub fn prepare(editor: Str, draft: Str) {
  expect send(editor, draft) == "OK 0"
  expect send(editor, "PREVIEW").starts_with("OK ")
}

// Returns the reply to PUBLISH.
pub fn publish(editor: Str, draft: Str) -> Text {
  prepare(editor, draft)
  send(editor, "PUBLISH")
}

// Returns the reply to STAGE.
pub fn stage(editor: Str, draft: Str) -> Text {
  prepare(editor, draft)
  send(editor, "STAGE")
}

// Returns the reply to STATUS or PENDING, without the languages that are missing.
pub fn progress(command: Str) -> Text {
  reply = send("asha", command)
  lines = reply.lines().map(line => {
    line.split(' ').filter(word => not word.ends_with(":missing")).join(" ")
  })

  lines.join("\n")
}

// How requests and templates are read from a connection, and when it closes.
import server/scenarios { close, wait, write_bytes }
import ./steps { closes_with, send, sign_in, with_server }

with scenarios

test "a line that isn't a command closes the connection, and the lines after it aren't run" {
  with_server(() => {
    expect closes_with("a", "HELLO\nSECTIONS\n", "ERR unknown there's no such command")
    expect closes_with("b", [0xff, '\n'], "ERR unknown a request has to be UTF-8")
    expect closes_with("c", "x".repeat(20_000), "ERR too_long a line may have at most 16384 bytes")

    line = each(" SECTIONS", ".", "\u{c}", "\u{a0}", "\r\r")
    expect closes_with("d", "\n{line}\n", "ERR unknown there's no such command")
  })
}

test "a template's lines never run as commands, and one that's cut off is dropped" {
  with_server(() => {
    expect send("reader", "SOURCE a en\nQUIT\n.\nSECTIONS") == "ERR mode send EDIT first\nOK 0"

    sign_in("asha")
    expect send("asha", "SOURCE a en\r\nQUIT\r\n..\n\n...x\n.\r\nPREVIEW")
      == "OK 0\nOK 5 en\nEXAMPLE\n  QUIT\n  .\n  \n  ..x"
    expect send("asha", "SOURCE a en\nPUBLISH") == ""
    close("asha")
    expect send("reader", "SECTIONS") == "OK 0"
  })
}

test "a template may have 16 KB" {
  with_server(() => {
    sign_in("asha")
    lines = "x\n".repeat(8191)
    expect send("asha", "SOURCE a en\n{lines}xx\n.") == "OK 0"
    expect closes_with(
      "asha",
      "SOURCE a en\n{lines}xxx\n.\n",
      "ERR too_long a template may have at most 16384 bytes",
    )
  })
}

// ## Blank lines

test "blank lines after a template are skipped, and one inside it is kept" {
  with_server(() => {
    sign_in("asha")
    expect send("asha", "SOURCE hello en\nHello\n\nthere\n.\n\n  ") == "OK 0"
    expect send("asha", "PREVIEW\nPUBLISH").ends_with("\nOK 0 1")
    expect send("asha", "MESSAGE hello") == "OK 3 en\nHello\n\nthere"
    expect closes_with("asha", "preview\n", "ERR unknown there's no such command")
  })
}

table BlankLine | text: Str {
  empty         | "\n"
  crlf          | "\r\n"
  spaces        | "  \n"
  tab           | "\t\n"
  mixed         | " \t \r\n"
}

const dialogue: [(Str, Str); 8] = [
  ("SECTIONS", "OK 0"),
  ("LIST", "ERR mode send SECTION first"),
  ("EDIT token-of-editor-asha", "OK 0 asha"),
  ("SECTION tax", "OK 0 tax"),
  ("SOURCE a en\n \t\nHello\n\n.", "OK 0"),
  ("PREVIEW", "OK 4 en\nEXAMPLE\n   \t\n  Hello\n  "),
  ("PUBLISH", "OK 0 1"),
  ("MESSAGE a", "OK 3 en\n \t\nHello\n"),
]

test "blank lines around requests neither change a reply nor hold it back" (
  blanks: [(List<BlankLine>, List<BlankLine>); 8],
) {
  with_server(() => {
    for at, (request, reply) in dialogue {
      leading = blanks[at].0.map(line => line.text).join("")
      trailing = blanks[at].1.map(line => line.text).join("")
      expect write_bytes("asha", "{leading}{request}\n{trailing}", 1s).bytes() == "{reply}\n"
    }
  })
}

// ## Silence

test "an editor may be silent for longer than a reader" {
  with_server(() => {
    sign_in("asha")
    expect send("reader", "SECTIONS") == "OK 0"
    wait(30m)
    expect write_bytes("reader", "", 1s).is_closed()
    expect send("asha", "SECTIONS") == "OK 0"
  })
}

test "an editor may pause for a long time in the middle of a template" {
  with_server(() => {
    sign_in("asha")
    expect send("asha", "SOURCE a en\nFirst") == ""
    wait(30m)
    expect send("asha", "Second\n.") == "OK 0"
  })
}

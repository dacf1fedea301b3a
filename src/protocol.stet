// Parses requests and frames replies. README.md describes the protocol.
import ./refusal { refuse }

pub type Request = languages | sections | quit

pub fn parse(line: [u8]) -> Request {
  text = line.utf8() else fail refuse(:unknown, "a request has to be UTF-8")
  match text.words().list()[..] {
    ["LANGUAGES"] => :languages
    ["SECTIONS"] => :sections
    ["QUIT"] => :quit
    else => fail refuse(:unknown, "there's no such command")
  }
}

// The header counts the lines that follow, so no line of a message can pass for another reply.
pub fn ok(details: Str = "", lines: [Text] = []) -> Text {
  var reply = if details.is_empty() { "OK {lines.size}\n" } else { "OK {lines.size} {details}\n" }
  for line in lines { reply.add("{line}\n") }

  reply
}

expect ok() == "OK 0\n"
expect ok("hi", ["OK 0", ""]) == "OK 2 hi\nOK 0\n\n"

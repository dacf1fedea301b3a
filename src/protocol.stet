// Parses requests and frames replies. README.md describes the protocol.
import ./preferences { Preferences }
import ./refusal { refuse }

pub type Request = languages | prefer(Preferences) | sections | quit

pub fn parse(line: [u8]) -> Request {
  text = line.utf8() else fail refuse(:unknown, "a request has to be UTF-8")
  (command, after_command) = text.cut(' ')
  rest = after_command else ""
  match command {
    "LANGUAGES" => alone(:languages, rest)
    "PREFER" => :prefer(
      Preferences.parse(rest) else fail refuse(:bad, "write a list such as ta-IN, hi;q=0.8, *;q=0")
    )
    "SECTIONS" => alone(:sections, rest)
    "QUIT" => alone(:quit, rest)
    else => fail refuse(:unknown, "there's no such command")
  }
}

fn alone(take request: Request, rest: Str) -> Request {
  if not rest.is_blank() { fail refuse(:bad, "that command takes no arguments") }
  request
}

// The header counts the lines that follow, so no line of a message can pass for another reply.
pub fn ok(details: Str = "", lines: [Text] = []) -> Text {
  var reply = if details.is_empty() { "OK {lines.size}\n" } else { "OK {lines.size} {details}\n" }
  for line in lines { reply.add("{line}\n") }

  reply
}

expect ok() == "OK 0\n"
expect ok("hi", ["OK 0", ""]) == "OK 2 hi\nOK 0\n\n"

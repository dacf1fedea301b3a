// Parses requests and frames replies. README.md describes the protocol.
import ./names { Name, name_rule }
import ./refusal { refuse }

pub type ReaderCommand = languages | prefer | sections | section | start_editing | quit
pub type EditorCommand = done
pub type Command = reading(ReaderCommand) | editing(EditorCommand)

table command_named(word: Str) -> Command? {
  "LANGUAGES" => :reading(:languages)
  "PREFER"    => :reading(:prefer)
  "SECTIONS"  => :reading(:sections)
  "SECTION"   => :reading(:section)
  "EDIT"      => :reading(:start_editing)
  "QUIT"      => :reading(:quit)
  "DONE"      => :editing(:done)
  else        => none
}

// Each command reads its own arguments.
pub data Request { command: Command, arguments: Text }

pub fn parse(line: [u8]) -> Request {
  text = line.utf8() else fail refuse(:unknown, "a request has to be UTF-8")
  (word, rest) = text.cut(' ')
  command = command_named(word) else fail refuse(:unknown, "there's no such command")
  Request { command, arguments: (rest else "").trim() }
}

pub fn Request.check_no_arguments(self) {
  if not @arguments.is_empty() { fail refuse(:bad, "that command takes no arguments") }
}

pub fn parse_name(word: Str) -> Name {
  Name.of(word) else fail refuse(:bad, "a name is {name_rule}")
}

// The header counts the lines that follow, so no line of a message can pass for another reply.
pub fn ok(details: Str = "", lines: [Text] = []) -> Text {
  var reply = if details.is_empty() { "OK {lines.size}\n" } else { "OK {lines.size} {details}\n" }
  for line in lines { reply.add("{line}\n") }

  reply
}

expect ok() == "OK 0\n"
expect ok("hi", ["OK 0", ""]) == "OK 2 hi\nOK 0\n\n"

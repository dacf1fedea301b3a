// Parses requests and frames replies. README.md describes the protocol.
import ./completeness { Kind, Placeholder }
import ./edition { Revision }
import ./names { Name, name_rule }
import ./refusal { refuse }
import ./template { Template }

const max_placeholders = 32

pub type ReaderCommand =
  | languages
  | prefer
  | isolate
  | sections
  | section
  | list
  | message
  | start_editing
  | quit

pub type EditorCommand =
  | status
  | show
  | source
  | translate
  | preview
  | publish
  | stage
  | pending
  | carry
  | release
  | discard
  | outdate
  | remove
  | done

pub type Command = reading(ReaderCommand) | editing(EditorCommand)

table command_named(word: Str) -> Command? {
  "LANGUAGES" => :reading(:languages)
  "PREFER"    => :reading(:prefer)
  "ISOLATE"   => :reading(:isolate)
  "SECTIONS"  => :reading(:sections)
  "SECTION"   => :reading(:section)
  "LIST"      => :reading(:list)
  "MESSAGE"   => :reading(:message)
  "EDIT"      => :reading(:start_editing)
  "QUIT"      => :reading(:quit)
  "STATUS"    => :editing(:status)
  "SHOW"      => :editing(:show)
  "SOURCE"    => :editing(:source)
  "TRANSLATE" => :editing(:translate)
  "PREVIEW"   => :editing(:preview)
  "PUBLISH"   => :editing(:publish)
  "STAGE"     => :editing(:stage)
  "PENDING"   => :editing(:pending)
  "CARRY"     => :editing(:carry)
  "RELEASE"   => :editing(:release)
  "DISCARD"   => :editing(:discard)
  "OUTDATE"   => :editing(:outdate)
  "REMOVE"    => :editing(:remove)
  "DONE"      => :editing(:done)
  else        => none
}

pub fn Command.has_body(self) -> Bool { self is :editing(:source | :translate) }

fn Command.stands_alone(self) -> Bool {
  self is :reading(:languages | :sections | :list | :quit)
    | :editing(:status | :preview | :publish | :stage | :done)
}

// Each command reads its own arguments. The body is the lines that follow some commands.
pub data Request { command: Command, arguments: Text, body: List<u8> = [] }

// Such a line is skipped between requests.
pub fn is_blank_line(line: [u8]) -> Bool { line.all(c => c is ' ' | '\t') }

pub fn parse(line: [u8]) -> Request {
  text = line.utf8() else fail refuse(:unknown, "a request has to be UTF-8")
  (word, rest) = text.cut(' ')
  command = command_named(word) else fail refuse(:unknown, "there's no such command")
  arguments = (rest else "").trim()
  if command.stands_alone() and not arguments.is_empty() {
    fail refuse(:bad, "{word} takes no arguments")
  }

  Request { command, arguments }
}

pub fn parse_name(word: Str) -> Name {
  Name.of(word) else fail refuse(:bad, "a name is {name_rule}")
}

pub fn parse_revision(word: Str) -> Revision {
  word.parse_digits(10) else fail refuse(:bad, "a revision is a whole number")
}

// Reads words such as "fee:amount".
pub fn parse_placeholders(words: [Str]) -> List<Placeholder> {
  if words.size > max_placeholders {
    fail refuse(:bad, "a message may have at most {max_placeholders} placeholders")
  }

  var placeholders = List<Placeholder>()
  for word in words {
    (before_colon, after_colon) = word.cut(':')
    name = parse_name(before_colon)
    kind = Kind.from_name(after_colon else "")
      else fail refuse(:bad, "write {name}:name, {name}:count or {name}:amount")
    if placeholders.any(earlier => earlier.name == name) { fail refuse(:bad, "{name} comes twice") }
    placeholders.push(Placeholder { name, kind })
  }

  placeholders
}

pub fn Request.template(self) -> Template {
  text = @body.utf8() else fail refuse(:syntax, "a template has to be UTF-8")
  Template.parse(text) catch e {
    fail refuse(:syntax, "line {e.line}, column {e.column}: {e.message}")
  }
}

// Each text begins a line, and may have several. The header counts them all, so no line of a
// message can pass for another reply.
pub fn ok(details: Str = "", texts: [Text] = []) -> Text {
  var body = ""
  for text in texts { body.add("{text}\n") }

  count = body.count("\n")
  if details.is_empty() { "OK {count}\n{body}" } else { "OK {count} {details}\n{body}" }
}

expect ok() == "OK 0\n"
expect ok("hi", ["OK 0", ""]) == "OK 2 hi\nOK 0\n\n"
expect ok("hi", ["a\nb\n", "c"]) == "OK 4 hi\na\nb\n\nc\n"

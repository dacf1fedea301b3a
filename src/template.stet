// A template is a message's text in one language, with gaps for the caller's values:
//
//     Dear {name}, {n, plural, =0 {nothing is} one {{n} bill is} other {{n} bills are}} due.
import scan { Scanner }
import server/store
import ./names { Name, name_rule }
import ./plurals { Count, Form, parse_count }
import ./white_space { looks_blank }

// This bounds the size of a reply, and the number of a template's examples.
const max_opening_braces = 200

pub type Piece = text(Text) | slot(Name)
pub type Selector = exactly(Count) | form(Form)
pub data Case { selector: Selector, pieces: List<Piece> }
pub data Plural { count: Name, cases: List<Case> }
pub type Part = piece(Piece) | plural(Plural)

pub type Template {
  pub readonly text: Text,  // As the editor wrote it.
  pub readonly parts: List<Part>,
}

pub Template is store.Row

pub fn Selector.text(self) -> Text {
  match self {
    :exactly(count) => "={count}"
    :form(form) => form.name
  }
}

// Returns the template as if this count had no cases such as =0. It's only for filling in, since
// its `text` still has them.
pub fn Template.without_exact_cases(self, count: Name) -> Template {
  claim result.parts.size == @parts.size
  claim every at, part in @parts {
    if part is :plural(plural) and plural.count == count {
      result.parts[at] is :plural(kept) and kept.count == count and every case: Case {
        kept.cases.has(case) == (plural.cases.has(case) and case.selector is not :exactly(_))
      }
    } else {
      result.parts[at] == part
    }
  }

  Template { text: @text, parts: @parts.map(part => part.without_exact_cases(count)) }
}

pub fn Part.without_exact_cases(self, count: Name) -> Part {
  if self is :plural(plural) and plural.count == count {
    :plural(Plural { count, cases: plural.cases.filter(case => case.selector is :form(_)) })
  } else {
    self
  }
}

const special = ascii_set(`{}\`)
const word_bytes = ascii_set_where(c => c.is_letter() or c.is_digit() or c is '_' | '-' | '.' | '=')

pub fn Template.parse(text: Str) -> Template fails scan.ParseError {
  var scanner = scan.new(text), parts = List<Part>()
  check_characters(scanner)
  while not scanner.is_at_end() { parts.push(read_part(edit scanner)) }

  Template { text, parts }
}

fn check_characters(take scanner: Scanner) {
  if looks_blank(scanner.text) { fail scanner.error("the template is empty") }
  if scanner.text.count("\{") > max_opening_braces {
    fail scanner.error("a template may have at most {max_opening_braces} opening braces")
  }

  _ = scanner.eat_chars_while(c => not is_forbidden(c))
  if not scanner.is_at_end() { fail scanner.error("that control character isn't allowed") }
}

// Urdu needs the marks that set the direction of text, so only the two overrides are forbidden.
// Those could show a number's digits backward.
fn is_forbidden(c: Char) -> Bool {
  Int(c) is 0..=8 | 0x0b..=0x1f | 0x7f..=0x9f | 0x2028 | 0x2029 | 0x202d | 0x202e
}

fn read_part(edit scanner: Scanner) -> Part {
  if not scanner.eat("\{") { return :piece(:text(read_text(edit scanner))) }

  name = read_name(edit scanner)
  if scanner.eat_token(",") {
    return :plural(Plural { count: name, cases: read_cases(edit scanner) })
  }

  scanner.expect_token("}")
  :piece(:slot(name))
}

// Reads an escaped character, or else all the text up to the next special one.
fn read_text(edit scanner: Scanner) -> Text {
  if scanner.eat(`\`) {
    for escaped in ["\{", "}", `\`] {
      if scanner.eat(escaped) { return escaped }
    }

    fail scanner.error(`a backslash has to be followed by {, } or \`)
  }

  if scanner.peek_byte() == '}' { fail scanner.error(`this } closes nothing, so write \}`) }
  scanner.eat_until_one_of(special)
}

fn read_name(edit scanner: Scanner) -> Name {
  start = scanner.offset()
  Name.of(scanner.eat_word(word_bytes))
    else fail scanner.error_at(start, "a placeholder's name is {name_rule}")
}

// Reads from the word "plural" through the plural's closing brace.
fn read_cases(edit scanner: Scanner) -> List<Case> {
  scanner.expect_token("plural")
  scanner.expect_token(",")

  var cases = List<Case>()
  while not scanner.eat_token("}") {
    start = scanner.offset()
    selector = parse_selector(scanner.eat_word(word_bytes))
      else fail scanner.error_at(start, "expected }, or a case such as one, other or =0")
    if cases.any(earlier => earlier.selector == selector) {
      fail scanner.error_at(start, "the case {selector.text()} comes twice")
    }

    cases.push(Case { selector, pieces: read_case_body(edit scanner) })
  }

  cases
}

fn parse_selector(word: Str) -> Selector? {
  if word.strip_prefix("=") is some(digits) { return :exactly(try parse_count(digits)) }
  :form(try Form.from_name(word))
}

fn read_case_body(edit scanner: Scanner) -> List<Piece> {
  scanner.expect_token("\{")

  var pieces = List<Piece>()
  while not scanner.eat("}") {
    if scanner.is_at_end() { fail scanner.error("a case isn't closed") }
    if scanner.eat("\{") {
      pieces.push(:slot(read_name(edit scanner)))
      if scanner.eat_token(",") { fail scanner.error("a plural can't be inside another") }
      scanner.expect_token("}")
    } else {
      pieces.push(:text(read_text(edit scanner)))
    }
  }

  pieces
}

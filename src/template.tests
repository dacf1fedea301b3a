fn fault_in(text: Str) -> Text {
  _ = Template.parse(text) catch e { return "{e.line}:{e.column} {e.message}" }
  "none"
}

test "text and placeholders are told apart" {
  expect Template.parse("प्रिय \{name},\n\{ fee }").parts
    == [:piece(:text("प्रिय ")), :piece(:slot("name")), :piece(:text(",\n")), :piece(:slot("fee"))]
}

test "a plural's cases may be on lines of their own" {
  cases: List<Case> = [
    Case { selector: :exactly(0), pieces: [] },
    Case { selector: :form(:other), pieces: [:text(" "), :slot("n"), :text(" bills")] },
  ]
  expect Template.parse("\{n, plural,\n  =0 \{}\n  other \{ \{n} bills}\n}").parts
    == [:plural(Plural { count: "n", cases })]
}

test "a backslash makes a brace or a backslash plain text" {
  expect Template.parse(`\{a\}\\`).parts
    == [:piece(:text(`{`)), :piece(:text("a")), :piece(:text("}")), :piece(:text(`\`))]
}

test "a mistake is reported with its line and column" {
  expect fault_in(" \n") == "1:1 the template is empty"
  expect fault_in("a\nbc}") == `2:3 this } closes nothing, so write \}`
  expect fault_in(`a\n`) == `1:3 a backslash has to be followed by {, } or \`
  expect fault_in(`{Name}`) == "1:2 a placeholder's name is {name_rule}"
  expect fault_in(`{n, plural, ones {a}}`) == "1:13 expected }, or a case such as one, other or =0"
  expect fault_in(`{n, plural, =1 {a} =01 {b}}`) == "1:20 the case =1 comes twice"
  expect fault_in(`{n, plural, one {a`) == "1:19 a case isn't closed"
  expect fault_in(`{n, plural, one {{m, plural, }}}`) == "1:21 a plural can't be inside another"
  expect fault_in(each(`{`, `{a`, `{a b}`, `{n, select, }`, `{n, plural, one {a}`)) != "none"
}

test "control characters are refused, but joiners and marks of direction aren't" {
  expect fault_in("a{each("\r", "\u{1b}", "\u{85}", "\u{2028}", "\u{202e}")}")
    == "1:2 that control character isn't allowed"
  expect fault_in("a\t\u{200c}\u{200d}\u{200f}\u{2068}\u{2069}") == "none"
}

test "a template may have 200 opening braces" {
  expect fault_in(`{a}`.repeat(200)) == "none"
  expect fault_in(`{a}`.repeat(201)) == "1:1 a template may have at most 200 opening braces"
}

table Token | text: Str {
  open      | `{`
  close     | `}`
  plural    | `{n, plural,`
  case      | ` one {`
  backslash | `\`
  name      | "n"
  hindi     | "क"
  newline   | "\n"
}

test "any text is either parsed or refused in one line" (tokens: List<Token>) {
  expect not fault_in(tokens.map(token => token.text).join("")).contains("\n")
}

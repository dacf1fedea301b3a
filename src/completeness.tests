const who = Placeholder { name: "who", kind: :name }
const n = Placeholder { name: "n", kind: :count }
const days = Placeholder { name: "days", kind: :count }

fn found_in(text: Str, placeholders: [Placeholder], forms: [Form] = [:one, :other]) -> Text {
  problems(Template.parse(text), placeholders, forms).map(problem => problem.text()).join("; ")
}

test "a placeholder may be outside a plural, or in each of its cases" {
  expect found_in(`{who}: {n} bill{n, plural, one {} other {s}}`, [who, n]) == ""
  expect found_in(`{n, plural, one {{who} has {n}} other {{n} for {who}}}`, [who, n]) == ""
}

test "a placeholder can't be left out, even in one case" {
  expect found_in("Hello", [who]) == `{who} isn't always shown`
  expect found_in(`Hello \{who\}`, [who]) == `{who} isn't always shown`
  expect found_in(`{n} {n, plural, one {{who}} other {}}`, [who, n]) == `{who} isn't always shown`
  expect found_in(`{n} {n, plural, =0 {} one {{who}} other {{who}}}`, [who, n])
    == `{who} isn't always shown`
}

test "a count may be put into words only in a case for that exact count" {
  expect found_in(`{n, plural, =1 {एक} one {{n}} other {{n}}}`, [n]) == ""
  expect found_in(`{n, plural, one {एक} other {{n}}}`, [n]) == `{n} isn't always shown`
}

test "a plural has just the language's forms" {
  expect found_in(`{n, plural, =1 {a} other {{n}}}`, [n]) == "the plural of n lacks the case one"
  expect found_in(`{n} {n, plural, one {} few {}}`, [n])
    == "the plural of n can't have the case few; the plural of n lacks the case other"
  expect found_in(`{n} {n, plural, one {} other {}} {n, plural, one {}}`, [n])
    == "the plural of n lacks the case other"
}

test "each count needs a plural, unless the language has only one form" {
  expect found_in(`{n} {n, plural, one {} other {}} {days}`, [n, days])
    == "the count days needs a plural"
  expect found_in(`{n} {days}`, [n, days], [:other]) == ""
}

test "a template can't use what the message doesn't have" {
  expect found_in(`{who} {whom}`, [who]) == "the message has no placeholder whom"
  expect found_in(`{n} {n, plural, one {{m}} other {}}`, [n]) == "the message has no placeholder m"
  expect found_in(`{who} {who, plural, one {} other {}}`, [who]) == "the message has no count who"
}

test "a template has to say something outside its plurals, or in every case of one" {
  silent = `{n, plural, =0 {} one {{n}} other {{n}}}`
  expect found_in(silent, [n]) == "the notice could be blank"
  expect found_in(silent + each(".", `\\`, `{n}`, `{n, plural, one {a} other {{n}}}`), [n]) == ""

  // One of these always has words, but neither does by itself.
  expect found_in(silent + `{n, plural, =0 {none} one {} other {}}`, [n])
    == "the notice could be blank"
}

test "white space says nothing, whether or not it's ASCII" {
  space = each(" ", "\t\n", "\u{a0}", "\u{3000}", "\u{200b}", "\u{ad}", "\u{200f}\u{2066}")
  text = `_{n, plural, =0 {_} one {{n}} other {{n}}}`.replace("_", space)
  expect found_in(text, [n]) == "the notice could be blank"
}

import ./helpers

const n = Placeholder { name: "n", kind: :count }

fn shown(text: Str, placeholders: [Placeholder], tag: Str) -> List<Text> {
  template = Template.parse(text)
  language = helpers.language(tag)
  completeness.check_complete(template, placeholders, language.plurals.forms())
  generate(template, placeholders, language)
    .flat_map(example => example.report().split('\n').map(line => "{line}"))
}

fn texts(text: Str, placeholders: [Placeholder], tag: Str) -> List<Text> {
  shown(text, placeholders, tag).filter_map(line => line.strip_prefix("  ").map(rest => "{rest}"))
}

test "a template with no placeholders has one example" {
  expect shown("Closed\ntoday", [], "en") == ["EXAMPLE", "  Closed", "  today"]
}

test "names and amounts get values that can be told apart" {
  placeholders: List<Placeholder> = [
    Placeholder { name: "paid", kind: :amount },
    Placeholder { name: "due", kind: :amount },
    Placeholder { name: "who", kind: :name },
  ]
  expect shown(`{who}: {paid} of {due}`, placeholders, "en") == [
    "EXAMPLE paid=12345678.50 due=22345678.50 who=[who]",
    "  [who]: 1,23,45,678.50 of 2,23,45,678.50",
  ]
}

test "each case is shown, with the counts that the language's rules send to it" {
  text = `{n, plural, one {{n} a} other {{n} b} =5000 {c}}`
  expect texts(text, [n], "en") == ["1 a", "0 b", "2 b", "c", "1,23,456 b"]
  expect texts(text, [n], "hi") == ["० a", "१ a", "२ b", "३ b", "c", "१,२३,४५६ b"]
}

test "a form's examples avoid the counts that have cases of their own" {
  text = `{n, plural, =0 {none} =1 {one} one {{n} a} other {{n} b}}`
  expect texts(text, [n], "en") == ["none", "one", "2 b", "3 b", "1,23,456 b"]
}

test "two counts are varied one at a time, and no example comes twice" {
  text = `{n}{n, plural, one {a} other {b}}{n, plural, one {} other {}} {m}{m, plural, one {c} other {d}}`
  expect texts(text, [n, Placeholder { name: "m", kind: :count }], "en") == [
    "1a 2,23,456d",
    "0b 2,23,456d",
    "2b 2,23,456d",
    "1,23,456b 1c",
    "1,23,456b 0d",
    "1,23,456b 2d",
    "1,23,456b 2,23,456d",
  ]
}

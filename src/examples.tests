import ./helpers
import ./sketches { Few }

const n = Placeholder { name: "n", kind: :count }
const m = Placeholder { name: "m", kind: :count }

fn shown(text: Str, placeholders: [Placeholder], tag: Str) -> List<Text> {
  shown_in(text, placeholders, helpers.language(tag))
}

fn shown_in(text: Str, placeholders: [Placeholder], language: Language) -> List<Text> {
  template = Template.parse(text)
  completeness.check_complete(template, placeholders, language.plurals.forms())
  generate(template, placeholders, language)
    .flat_map(example => example.report().split('\n').map(line => "{line}"))
}

fn texts(text: Str, placeholders: [Placeholder], tag: Str) -> List<Text> {
  shown(text, placeholders, tag).filter_map(line => line.strip_prefix("  ").map(rest => "{rest}"))
}

test "a template with no placeholders has one example" {
  expect shown("Closed\ntoday", [], "en") == ["EXAMPLE", "  Closed", "  today"]
}

test "names and amounts get values that can be told apart" {
  placeholders: List<Placeholder> = [
    Placeholder { name: "paid", kind: :amount },
    Placeholder { name: "due", kind: :amount },
    Placeholder { name: "who", kind: :name },
  ]
  expect shown(`{who}: {paid} of {due}`, placeholders, "en") == [
    "EXAMPLE paid=12345678.50 due=22345678.50 who=[who]",
    "  [who]: 1,23,45,678.50 of 2,23,45,678.50",
  ]
}

test "each case is shown, with the counts that the language's rules send to it" {
  text = `{n, plural, one {{n} a} other {{n} b} =5000 {c}}`
  expect texts(text, [n], "en") == ["1 a", "0 b", "2 b", "c", "1,23,456 b"]
  expect texts(text, [n], "hi") == ["० a", "१ a", "२ b", "३ b", "c", "१,२३,४५६ b"]
}

test "a form's examples avoid the counts that have cases of their own" {
  text = `{n, plural, =0 {none} =1 {one} one {{n} a} other {{n} b}}`
  expect texts(text, [n], "en") == ["none", "one", "2 b", "3 b", "1,23,456 b", "1 a"]
}

test "two counts are varied one at a time, and no example comes twice" {
  text = `{n}{n, plural, one {a} other {b}}{n, plural, one {} other {}} {m}{m, plural, one {c} other {d}}`
  expect texts(text, [n, m], "en") == [
    "1a 2,23,456d",
    "0b 2,23,456d",
    "2b 2,23,456d",
    "1,23,456b 1c",
    "1,23,456b 0d",
    "1,23,456b 2d",
    "1,23,456b 2,23,456d",
  ]
}

fn unused_in(text: Str, placeholders: [Placeholder], language: Language) -> List<Text> {
  lines = shown_in(text, placeholders, language)
  copy lines[(lines.find_where(line => line.starts_with("UNUSED")) else lines.size)..]
}

test "an unused case sets aside its own count's exact cases in every plural, and no other's" {
  text = `{n}{n, plural, =1 {x} one {a} other {b}}{n, plural, =1 {y} one {c} other {d}} `
    + `{m, plural, =223456 {exact} one {{m}} other {{m}}}`
  expect unused_in(text, [n, m], helpers.language("en")) == ["UNUSED n=1 m=223456", "  1ac exact"]
}

test "a case is unused even if its form is reached in another plural" {
  text = `{n}{n, plural, one {a} other {b}}{n, plural, =1 {x} one {c} other {d}}`
  expect unused_in(text, [n], helpers.language("en")) == ["UNUSED n=1", "  1ac"]
}

// ## An operator's own rules

fn with_rule(condition: Str) -> Language {
  plurals = PluralRules.parse(Map.of_pairs([("one", condition)]))
  Language { ..helpers.language("en"), plurals }
}

test "a case is shown even if only a rare count reaches it" {
  for (condition, taken, expected) in [
    ("n = 999..1001", `=999 {x} =1000 {x}`, "  1,001 rare"),
    ("n = 1,1500", `=1 {x}`, "  1,500 rare"),
    ("n % 1000 = 7", `=7 {x} =1007 {x}`, "  2,007 rare"),
    ("n % 10 = 1 and n % 1000 = 0..5", `=1 {x} =1001 {x}`, "  2,001 rare"),
    ("n % 7 = 1 and n % 1000 = 1", `=1 {x}`, "  7,001 rare"),
    ("n = 1,9223372036854775807", `=1 {x}`, "  92,23,37,20,36,85,47,75,807 rare"),
  ] {
    text = `{n, plural, one {{n} rare} other {{n}} ` + taken + "}"
    expect shown_in(text, [n], with_rule(condition)).has(expected)
  }
}

test "unused cases come in the order of the placeholders, and then of the forms" {
  plurals = PluralRules.parse(Map.of_pairs([("many", "n != 0,5"), ("one", "n = 5")]))
  cases = `plural, other {c} many {b} one {a} =0 {} =5 {}}`
  text = `{m}{m, ` + cases + ` {n}{n, ` + cases
  expect unused_in(text, [n, m], Language { ..helpers.language("en"), plurals }) == [
    "UNUSED n=5 m=223456",
    "  2,23,456b 5a",
    "UNUSED n=0 m=223456",
    "  2,23,456b 0c",
    "UNUSED n=123456 m=5",
    "  5a 1,23,456b",
    "UNUSED n=123456 m=0",
    "  0c 1,23,456b",
  ]
}

test "an unused case has its form's least count, even if that's rare" {
  text = `{n, plural, =10000 {a} =1500 {b} one {{n} rare} other {{n}}}`
  expect unused_in(text, [n], with_rule("n = 10000,1500")) == ["UNUSED n=1500", "  1,500 rare"]
}

table Operand | text: Str {
  whole       | "n"
  tens        | "n % 10"
  thousands   | "n % 1000"
}

// These lie on both sides of the last small count that's a sample.
table Listed | text: Str {
  zero       | "0"
  one        | "1"
  few        | "2..4"
  most       | "2..999"
  across     | "999..1001"
  beyond     | "1500"
}

data Clause { operand: Operand, is_negated: Bool, first: Listed, second: Listed }

fn Clause.text(self) -> Text {
  "{@operand.text} {if @is_negated { "!=" } else { "=" }} {@first.text},{@second.text}"
}

// Returns the selectors of a plural in which the first `taken` counts of each form have cases of
// their own, and whether any count reaches each. It tries far more counts than the rules name.
fn selectors(rules: PluralRules, taken: Few) -> Map<Text, Bool> {
  var is_reached: Map<Text, Bool> = Map.of_pairs([("one", false), ("other", false)])
  var seen = Map<Text, Int>()
  for count in 0..6000 {
    form = rules.form_of(count).name
    seen.increment(form)
    is_reached[if seen[form] <= taken { "={count}" } else { "{form}" }] = true
  }

  is_reached
}

test "every case is shown, and is in an example just if a count can reach it" (
  first: Clause,
  second: Clause,
  is_either: Bool,
  drawn: [(Bool, Few); 3],
) {
  joiner = if is_either { "or" } else { "and" }
  language = with_rule("{first.text()} {joiner} {second.text()}") catch plurals.RuleError(e) {
    expect e.explanation.starts_with("no count has the form")
    return
  }

  // Each case has a label of its own, so the examples' text says which were reached.
  var text = "", is_reached = Map<Text, Bool>(), placeholders = List<Placeholder>()
  for at, (is_by_m, taken) in drawn {
    name: Name = if is_by_m { "m" } else { "n" }
    placeholders.push_unique(Placeholder { name, kind: :count })
    text.add("\{{name}}\{{name}, plural,")
    for selector, reached in selectors(language.plurals, taken) {
      label = "<{at} {selector}>"
      is_reached[label] = reached
      text.add(" {selector} \{{label}}")
    }

    text.add("}")
  }

  report = shown_in(text, placeholders, language).join("\n")
  (examples, _) = report.cut_text("\nUNUSED")
  for label, reached in is_reached {
    expect report.contains(label)
    expect examples.contains(label) == reached
  }
}

type SmallDivisor = Int where 1 <= it <= 10
type LargeDivisor = Int where 1 <= it <= 2000

test "whatever the divisors, a rule is accepted and its case is shown" (
  small: [SmallDivisor; 2],
  large: LargeDivisor,
  alike: u16,
  skipped: u16,
  taken: Few,
) {
  divisors: List<Int> = [small[0], large, small[1]]
  relations = divisors.map(divisor => "n % {divisor} = {alike % divisor}")
  language = with_rule("n != 0..{skipped} and {relations.join(" and ")}")

  var counts = List<Int>(), count = Int(skipped)
  while counts.size < taken {
    count += 1
    if divisors.all(divisor => count % divisor == alike % divisor) { counts.push(count) }
  }

  own_cases = counts.map(each => " ={each} \{x}").join("")
  text = `{n, plural, one {{n} rare} other {{n}}` + own_cases + "}"
  expect shown_in(text, [n], language).any(line => line.ends_with(" rare"))
  expect unused_in(text, [n], language) == []
  if counts.first() is some(least) { expect language.plurals.least_count(:one) == least }
}

import scan
import ./helpers
import ./sketches { Few, Given, Stroke, Tongue }

fn rendered(text: Str, tag: Str, given: [(Name, Value)], is_isolated: Bool = false) -> Text {
  language = helpers.language(tag)
  template = Template.parse(text)
  placeholders = given.map(((name, value)) => Placeholder { name, kind: kind_of(value) })
  expect completeness.problems(template, placeholders, language.plurals.forms()) == []
  render(template, placeholders, language, Map.of_pairs(given), is_isolated)
}

fn kind_of(value: Value) -> completeness.Kind {
  match value {
    :name(_) => :name
    :count(_) => :count
    :amount(_) => :amount
  }
}

const bills = `{n, plural, one {{n} bill} other {{n} bills} =2 {a pair}}`

test "the language's own rules choose the case" {
  expect rendered(bills, "en", [("n", :count(0))]) == "0 bills"
  expect rendered(bills, "hi", [("n", :count(0))]) == "० bill"
  expect rendered(bills, "mr", [("n", :count(0))]) == "० bills"
  expect rendered(bills, "en", [("n", :count(1))]) == "1 bill"
  expect rendered(bills, "bn", [("n", :count(100_000))]) == "১,০০,০০০ bills"
}

test "a case for the exact count wins, wherever it's written" {
  expect rendered(bills, "en", [("n", :count(2))]) == "a pair"
}

test "each plural follows its own count" {
  text = `{bills} in {days} day{days, plural, one {} other {s}}`.replace(`{bills}`, bills)
  expect rendered(text, "en", [("n", :count(5)), ("days", :count(1))]) == "5 bills in 1 day"
}

test "only values that are numbers get the language's numerals" {
  expect rendered(`Form 16: {who} ₹{fee}`, "gu", [
    ("who", :name("1000")),
    ("fee", :amount("1000.50")),
  ]) == "Form 16: 1000 ₹૧,૦૦૦.૫૦"
}

test "a name that looks like a template is shown as it is" {
  name = each(`{fee}`, `{who}`, `\{`, `}`, bills)
  expect rendered(`{who} {fee}`, "en", [("who", :name(name)), ("fee", :amount("5"))]) == "{name} 5"
}

test "the largest count is shown exactly" {
  expect rendered(bills, "en", [("n", :count(Int.max_value()))])
    == "92,23,37,20,36,85,47,75,807 bills"
}

test "what's written in a drawn template is what's shown" (
  opening: List<Stroke>,
  ending: List<Stroke>,
  tongue: Tongue,
  few: Few,
  many: u32,
  rupees: u32,
  is_isolated: Bool,
) {
  strokes = opening + sketches.essentials() + ending
  text = sketches.written(strokes)
  if text.count("\{") > 200 {
    expect Template.parse(text) fails scan.ParseError {
      message: "a template may have at most 200 opening braces",
      ..,
    }

    return
  }

  who = `{fee} \{ 1000`
  for (n, m) in [(u32(few), many), (many, u32(few))] {
    given: List<(Name, Value)> = [
      ("who", :name(who)),
      ("n", :count(n)),
      ("m", :count(m)),
      ("fee", :amount("-{rupees}.50")),
    ]
    expect rendered(text, tongue.name, given, is_isolated)
      == Given { tongue, who, n, m, rupees }.shown(strokes, is_isolated)
  }
}

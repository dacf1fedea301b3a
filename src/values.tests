const placeholders: List<Placeholder> = [
  Placeholder { name: "who", kind: :name },
  Placeholder { name: "n", kind: :count },
  Placeholder { name: "fee", kind: :amount },
]

fn arguments_with(name: Name, text: Str) -> Map<Name, Text> {
  var arguments = Map<Name, Text>()
  for placeholder in placeholders { arguments[placeholder.name] = "1" }

  arguments[name] = text
  arguments
}

fn fault_in(arguments: Map<Name, Text>) -> Text {
  _ = bind(placeholders, arguments) catch e { return e.explanation }
  "none"
}

test "an argument is read as its placeholder's kind" {
  expect bind(placeholders, arguments_with("fee", "-0.50")).values()
    == [:name("1"), :count(1), :amount("-0.50")]
}

test "an argument goes to the placeholder with its name, whatever their order" {
  arguments: Map<Name, Text> = Map.of_pairs([("fee", "1"), ("who", "2"), ("n", "003")])
  expect bind(placeholders, arguments).values() == [:name("2"), :count(3), :amount("1")]
}

test "the arguments have to be just the message's" {
  expect fault_in(Map()) == "the message needs who:name"
  expect fault_in(arguments_with("fees", "1")) == "the message has no placeholder fees"
}

test "a count that's negative, fractional or too large is refused" {
  expect fault_in(arguments_with("n", "9223372036854775807")) == "none"
  expect fault_in(arguments_with("n", each("", "-1", "1.0", "9223372036854775808")))
    == "n has to be a whole number from 0 to 9223372036854775807"
}

expect fault_in(arguments_with("fee", "1,000")).starts_with("fee has to be a number")

test "a name may have joiners, but nothing that breaks a line or turns text around" {
  expect fault_in(arguments_with("who", each("", "अक्\u{200d}षय", "a".repeat(1024)))) == "none"

  name = each("a\nb", "a\rb", "a\u{2028}", "a\u{202e}", "a\u{2067}", "a".repeat(1025))
  expect fault_in(arguments_with("who", name)).starts_with("who has to be at most 1024 bytes")
}
